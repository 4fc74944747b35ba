import json
import ./hand_me_downs
import ./helpers { plain_pot }
import ./pair { Side }
import ./point { Point }
import ./roots { Length, stem }
import ./sill { Resident, Sill }

fn as_offered(whole: Plant, name: Name = "New", degrees: F64 = 0.0) -> Potting {
  pots = Pair { old_plant: whole.bed.pot, new_plant: whole.bed.pot }
  Potting { halves: Halves(whole.ball, degrees.to_radians()), pots, name, seed: 99 }
}

// A cutting with this many main roots on each side, each of one length.
fn rooted(left: Int, right: Int) -> Resident {
  var resident = Resident("Old", :pilea, 1, plain_pot()), ball = Roots()
  for count in 0..left + right {
    ball.sprout(Length { parent: stem, end: Point { x: if count < left { -5.0 } else { 5.0 } } })
  }

  expect resident.plant.put_back(ball)
  resident
}

fn refusal_of(resident: Resident, copies: Int = 1) -> sill.Refusal? {
  var shelf = Sill { residents: List.filled(copies, resident) }
  (before, potting) = (copy shelf, as_offered(resident.plant))
  refusal = shelf.refusal(0, potting.halves)
  expect shelf.divide(0, potting) == (refusal is none)
  expect (shelf == before) == (refusal is not none)
  refusal
}

fn with_three_leaves(resident: Resident) -> Resident {
  leaves = resident.plant.foliage
  fewer = foliage.Foliage { ..leaves, leaves: leaves.leaves[1..] }
  text = json.encode(resident.plant).replace(json.encode(leaves), json.encode(fewer))
  Resident { ..resident, plant: json.decode<Plant>(text) }
}

test "dividing takes a place on the sill, four leaves, and 60 living lengths in each half" {
  expect refusal_of(rooted(60, 60), copies: 4) is none
  expect refusal_of(rooted(60, 60), copies: 5) == some(:sill_is_full)
  expect refusal_of(with_three_leaves(rooted(60, 60))) == some(:too_few_leaves)
  expect refusal_of(rooted(59, 200)) == some(:too_few_roots)
  expect refusal_of(rooted(200, 59)) == some(:too_few_roots)
  expect refusal_of(rooted(0, 0)) == some(:too_few_roots)
}

test "neither half is potted if one of them doesn't fit" {
  var shelf = hand_me_downs.first_sill()
  var potting = as_offered(shelf.residents[1].plant)
  potting.pots.of(each(Side.all)) = plain_pot()
  before = copy shelf
  expect not shelf.divide(1, potting) and shelf == before
}

test "each plant keeps its share of what the mix held, and the old saucer drains" {
  var shelf = Sill { residents: [rooted(60, 180)] }
  shelf.residents[0].plant.water(:below, 40)
  was = copy shelf.residents[0].plant.bed.water
  expect shelf.divide(0, as_offered(shelf.residents[0].plant))
  for index, quarters in [1, 3] {
    part = shelf.residents[index].plant.bed.water
    expect (part.held() - (was.held() - was.at(saucer)) * quarters / 4).abs() < grid.cell_count
    expect part.drained == was.at(saucer) * quarters / 4 and part.drained >= 10_000
  }
}

test "a plant can be divided again, and each has the past that it came from" {
  var shelf = hand_me_downs.first_sill()
  expect shelf.divide(1, as_offered(shelf.residents[1].plant, name: "Tuppence"))
  for _ in 0..2 { _ = shelf.pass_day() }
  expect shelf.divide(2, as_offered(shelf.residents[2].plant, name: "Farthing", degrees: 90.0))
  plants = shelf.residents.map(resident => resident.plant)
  expect plants.map(it => it.name) == ["Lily", "Old Penny", "Tuppence", "Farthing", "Monty"]
  expect plants.map(it => it.pots().size) == [1, 3, 4, 4, 1]
  from_penny = Division { day: 1, other: "Old Penny" }
  expect plants[1].divisions == [Division { day: 1, other: "Tuppence" }]
  expect plants[2].divisions == [from_penny, Division { day: 3, other: "Farthing" }]
  expect plants[3].divisions == [from_penny, Division { day: 3, other: "Tuppence" }]
}

test "a plant that has been given room says that it has none until its next leaf opens" {
  var shelf = hand_me_downs.first_sill()
  expect shelf.divide(1, as_offered(shelf.residents[1].plant))
  for (leaves, is_stunted) in [(6, true), (7, false)] {
    _ = shelf.pass_day()
    seen = shelf.residents[1].plant.foliage
    expect seen.leaves.size == leaves and seen.clues().has(:stunted) == is_stunted
  }
}

test "a save from before plants could be divided opens" {
  shelf = hand_me_downs.first_sill()
  text = json.encode(shelf).replace(`"divisions":[],`, "")
  expect not text.contains("divisions") and json.decode<Sill>(text) == shelf
}

fn grown_for(days: Int) -> Resident {
  var resident = Resident("Old", :pilea, 1, plain_pot(finish: :clay))
  resident.routine.is_on = true
  for _ in 0..days { resident.pass_day() }
  resident
}

const month_old = grown_for(30)

// A save is refused if its water doesn't add up, a root floats free, or one is outside its pot.
test "in any pots, the two plants add up to the one, and grow on and are saved whole" (
  pots: Pair<Pot>,
  degrees: i8,
  ml: u8,
) {
  set_time_limit(120s)
  var shelf = Sill { residents: [month_old] }
  shelf.residents[0].plant.water(:below, ml)
  whole = copy shelf.residents[0].plant
  var potting = Potting { ..as_offered(whole, degrees: F64(degrees) * 1.5), pots }
  balls = copy potting.halves.balls
  expect (balls.old_plant.ids() + balls.new_plant.ids()).sorted() == whole.ball.ids()
  for side in Side.all { potting.halves.trim_to_fit(side, pots.of(side)) }
  expect shelf.divide(0, potting)
  plants = shelf.residents.map(resident => resident.plant)
  expect plants.sum(it => it.bed.water.poured) == whole.bed.water.poured
  expect plants.flat_map(it => it.foliage.leaves).sorted_by(it => it.number) == whole.foliage.leaves
  _ = shelf.pass_day()
  expect json.decode<Sill>(json.encode(shelf)) == shelf
}
