import json
import ./grooming
import ./helpers { plain_pot }
import ./point

// Waters a new plant every few days, and empties its saucer of whatever has run through from above.
fn kept(kind: Species, pot: Pot, spout: Spout, ml: Int, every_days: Int, days: Int) -> Plant {
  var plant = Plant("Test", kind, 1, pot)
  for day in 0..days {
    if day % every_days == 0 { plant.water(spout, ml) }
    if spout != :below { plant.empty_saucer() }
    plant.pass_day()
  }

  plant
}

fn percent_of_roots(plant: Plant, is_there: fn(point.Point) -> Bool) -> Int {
  plant.ball.lengths.count((_, length) => is_there(length.end)) * 100 / plant.ball.lengths.size
}

test "a well kept plant thrives, and then asks to be repotted" {
  pot = plain_pot(finish: :clay)
  expect kept(:pilea, pot, :above(0), 140, 4, 40).foliage.clues() == [:content]
  expect kept(:pilea, pot, :above(0), 140, 4, 85).foliage.clues() == [:stunted]
}

test "a forgotten plant droops and scorches, and perks up when it's watered" {
  var plant = kept(:pilea, plain_pot(), :above(0), 200, 999, 28)
  expect plant.foliage.clues() == [:drooping, :scorched]
  plant.water(:above(0), 200)
  for _ in 0..3 { plant.pass_day() }
  expect plant.foliage.clues() == [:scorched]
}

test "a snake plant rots in wet soil, but not in bark" {
  drowned = kept(:snake_plant, plain_pot(), :above(0), 150, 7, 50)
  expect drowned.foliage.clues().has(:yellowing)
  expect drowned.ball.living_count() * 10 < drowned.ball.lengths.size * 9
  airy = kept(:snake_plant, plain_pot(medium: :bark), :above(0), 150, 7, 50)
  expect airy.ball.living_count() == airy.ball.lengths.size
}

test "fresh mix ends a drowning at once, and the yellow fades" {
  var plant = kept(:snake_plant, plain_pot(), :above(0), 150, 7, 50)
  expect plant.foliage.clues().has(:yellowing) and plant.airless_days.any(days => days > 0)
  expect plant.repot(copy plant.ball, plain_pot(medium: :bark, girth: :medium))
  expect plant.airless_days.all(days => days == 0)

  // The leaves go on noticing rot for a week.
  for _ in 0..7 { plant.pass_day() }
  before = copy plant.foliage.leaves[0]
  plant.pass_day()
  after = plant.foliage.leaves[0]
  expect after.number == before.number and after.yellow < before.yellow
}

test "sips from above build shallow roots, and the same from below build deep ones" {
  above = kept(:pilea, plain_pot(), :above(0), 40, 4, 45)
  below = kept(:pilea, plain_pot(), :below, 40, 4, 45)
  expect percent_of_roots(above, end => end.y < 42.5) > 80
  expect percent_of_roots(below, end => end.y < 42.5) < 50
}

test "watering at one rim builds lopsided roots" {
  plant = kept(:pilea, plain_pot(girth: :medium), :above(-100), 80, 4, 50)
  expect percent_of_roots(plant, end => end.x < 0.0) > 80
}

test "a pot that's too shallow is refused, and a larger one takes the ball and its water" {
  var plant = kept(:pilea, plain_pot(), :above(0), 150, 6, 50)
  ball = copy plant.ball
  expect not plant.repot(ball, plain_pot(shape: :bowl))
  held = plant.bed.water.held()
  expect plant.repot(ball, plain_pot(girth: :medium))
  expect plant.bed.water.held() == held and plant.pots().map(pot => pot.girth) == [:small, :medium]
}

test "old roots stay just where they grew, and the leaves soon show that there's room again" {
  var plant = kept(:pilea, plain_pot(finish: :clay), :above(0), 140, 4, 85)
  old_ball = copy plant.ball
  expect plant.repot(old_ball, plain_pot(shape: :jar, girth: :large))
  plant.water(:above(0), 700)
  for _ in 0..3 { plant.pass_day() }
  expect plant.foliage.clues() == [:content]
  for _ in 0..14 { plant.pass_day() }
  expect plant.ball.lengths.size > old_ball.lengths.size + 300
  for id, length in old_ball.lengths { expect plant.ball.lengths.get(id)?.end == some(length.end) }
}

test "each root is marked with the pot that the plant was in on the day that it grew" {
  var plant = kept(:pilea, plain_pot(), :above(0), 150, 6, 12)
  for girth in [pot.Girth.medium, :medium, :large] {
    expect plant.repot(copy plant.ball, plain_pot(girth: girth))
    plant.water(:above(0), 300)
    for _ in 0..12 { plant.pass_day() }
  }

  for _, length in plant.ball.lengths { expect length.pot_number == length.born / 12 }
  for pot_number in 0..4 {
    expect plant.moved_in(pot_number) == 12 * pot_number and plant.days_in(pot_number) == 12
    expect plant.ball.lengths.any(
      (_, length) => length.pot_number == pot_number and length.parent == roots.stem
    )
  }
}

type Care = pour(Spout, u8) | wait | drown | empty | pinch | loosen | slice | cut_rot | repot(Pot)
type Life = List<Care> where it.size <= 8

fn give(edit plant: Plant, care: Care) {
  var ball = copy plant.ball
  match care {
    :pour(spout, glasses) => return plant.water(spout, Int(glasses) * 10)
    :empty => return plant.empty_saucer()
    :pinch => return plant.pinch()
    :wait | :drown => {
      for _ in 0..7 {
        if care == :drown { plant.water(:above(0), 800) }
        plant.pass_day()
      }

      return
    }
    :repot(pot) => {
      grooming.trim_to_fit(edit ball, pot)
      expect plant.repot(ball, pot)
      return
    }
    :loosen => grooming.loosen(edit ball, plant.pot_number())
    :slice => grooming.trim(edit ball, grooming.lowest_fifth(ball))
    :cut_rot => grooming.trim(edit ball, grooming.rotten(ball))
  }

  grooming.trim_to_fit(edit ball, plant.bed.pot)
  expect plant.put_back(ball)
}

// A save is refused if it breaks a rule, so one that's refused would cost the player every plant.
fn expect_to_be_saved_whole(plant: Plant) { expect json.decode<Plant>(json.encode(plant)) == plant }

test "whatever is done to a plant, it's saved whole, and its roots know their pots" (
  kind: Species,
  pot: Pot,
  life: Life,
) {
  set_time_limit(120s)
  var plant = kept(kind, pot, :above(0), 150, 7, 7)
  for care in life { give(edit plant, care) }
  expect_to_be_saved_whole(plant)
  for _, length in plant.ball.lengths {
    expect 0 <= length.born - plant.moved_in(length.pot_number) < plant.days_in(length.pot_number)
  }
}

test "a plant that has been loosened, repotted and drowned is saved whole" {
  var plant = kept(:snake_plant, plain_pot(medium: :bark), :above(0), 150, 7, 20)
  for care in [Care.loosen, :repot(plain_pot(girth: :medium)), :wait, :drown, :drown] {
    give(edit plant, care)
  }

  expect plant.ball.lengths.any((_, length) => length.pot_number == 1 and not length.is_alive())
  expect plant.ball.lengths.any((_, length) => length.circles is not none)
  expect_to_be_saved_whole(plant)
}

test "a save with a root outside its pot is refused" {
  text = json.encode(kept(:pilea, plain_pot(), :above(0), 150, 6, 30))
  expect json.try_decode<Plant>(text) is not none
  expect json.try_decode<Plant>(text.replace(`"classic"`, `"bowl"`)) is none
}

test "a plant of any kind comes back from losing every root, and from months of neglect" {
  set_time_limit(120s)
  var plant = kept(each(Species.all), plain_pot(medium: :bark), :above(0), 150, 999, 20)
  expect plant.put_back(Roots())
  for _ in 0..120 { plant.pass_day() }
  for day in 0..40 {
    if day % 3 == 0 { plant.water(:above(0), 100) }
    plant.empty_saucer()
    plant.pass_day()
  }

  expect plant.ball.living_count() > 200 and not plant.foliage.is_drooping()
}

test "a plant of any kind comes back from being pinched down to two brown leaves" {
  set_time_limit(120s)
  var plant = kept(each(Species.all), plain_pot(medium: :bark), :above(0), 150, 999, 20)
  while plant.foliage.leaves.any(leaf => leaf.scorch < 15) { plant.pass_day() }
  expect plant.foliage.leaves.size > 2
  plant.pinch()
  expect plant.foliage.leaves.size == 2
  for day in 0..30 {
    if day % 3 == 0 { plant.water(:above(0), 100) }
    plant.empty_saucer()
    plant.pass_day()
  }

  // A snake plant is so slow to brown that it has filled its pot by now.
  plant.pinch()
  expect plant.foliage.leaves.size > 2
  expect plant.foliage.clues()
    == [if plant.bed.pot.is_filled_by(plant.ball.lengths.size) { :stunted } else { :content }]
}

test "pinched leaves drink nothing" {
  var plant = kept(:pilea, plain_pot(), :above(0), 200, 999, 26)
  plant.water(:above(0), 200)
  var pinched = copy plant
  pinched.pinch()
  (before, wanted) = (plant.bed.water.drunk, pinched.foliage.thirst(:pilea))
  plant.pass_day()
  pinched.pass_day()
  expect (pinched.bed.water.drunk - before - wanted).abs() < cell_count * bed.ticks_per_day
  expect plant.bed.water.drunk - pinched.bed.water.drunk > Species.pilea.thirst
}

// A cutting whose hundred lengths of root have two rotten ones, which is one too few for Rot.
fn nearly_rotten() -> Plant {
  var plant = Plant("Test", :pilea, 1, plain_pot()), ball = Roots()
  for count in 0..100 {
    end = point.Point { y: if count < 50 { 5.0 } else { 60.0 } }
    ball.sprout(roots.Length { parent: roots.stem, end })
  }

  ball.rot(Set.of(ball.ids()[..2]), 0)
  expect plant.put_back(ball) and plant.foliage == Foliage()
  plant
}

test "a trim of sound roots that leaves a plant with Rot turns its oldest leaf, and no other" {
  var plant = nearly_rotten(), ball = copy plant.ball, warned = Foliage()
  grooming.trim(edit ball, grooming.lowest_fifth(ball))
  expect if each(true, false) { plant.put_back(ball) } else { plant.repot(ball, plain_pot()) }
  warned.leaves[0].warning = 60
  expect plant.foliage == warned
}
