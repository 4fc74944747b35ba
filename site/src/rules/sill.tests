import ./grid
import ./helpers { plain_pot }

fn poured_after(days: Int, routine: Routine) -> Int {
  var resident = Resident { ..Resident("Test", :pilea, 1, plain_pot()), routine }
  for _ in 0..days { resident.pass_day() }
  resident.plant.bed.water.account().poured
}

test "a routine waters on its days, and only while it's on" {
  // The pot keeps 214 ml, so the cutting is watered in with 170.
  routine = Routine { is_on: true, days: 3, ml: 50 }
  expect poured_after(3, routine) == 170 and poured_after(4, routine) == 220
  expect poured_after(10, routine) == 320
  expect poured_after(10, Routine { ..routine, is_on: false }) == 170
}

test "a routine empties the saucer the next day, if it's asked to" (empties_saucer: Bool) {
  var resident = Resident("Test", :pilea, 1, plain_pot(medium: :grit))
  resident.routine = Routine { is_on: true, days: 9, ml: 50, empties_saucer }
  resident.plant.water(:above(0), 120)
  resident.pass_day()
  standing = resident.plant.bed.water.at(water.saucer)
  expect standing > 0 and resident.plant.bed.water.drained == 0
  resident.pass_day()
  expect resident.plant.bed.water.drained == (if empties_saucer { standing } else { 0 })
}

type Chore = wait | wait_three | pour | switch | repeat_every(Gap) | repot
type Gap = Int where 1 <= it <= 4
type Chores = List<Chore> where it.size <= 12

test "a routine agrees with a plain count of dry days" (chores: Chores) {
  var resident = Resident("Test", :pilea, 1, plain_pot())
  resident.routine = Routine { is_on: true, days: 2, ml: 30 }
  var is_on = true, gap = 2, dry_days = 0, poured = 170
  for chore in chores {
    match chore {
      :wait | :wait_three => for _ in 0..(if chore == :wait { 1 } else { 3 }) {
        resident.pass_day()
        if is_on and dry_days >= gap { (poured, dry_days) = (poured + 30, 0) }
        dry_days += 1
      }
      :pour => {
        resident.plant.water(:below, 7)
        (poured, dry_days) = (poured + 7, 0)
      }
      :switch => {
        is_on = not is_on
        resident.routine.is_on = is_on
      }
      :repeat_every(days) => {
        gap = days
        resident.routine.days = days
      }
      :repot => expect resident.plant.repot(copy resident.plant.ball, plain_pot())
    }

    expect resident.plant.bed.water.poured == poured * per_ml
    expect resident.plant.days_since_watering() == some(dry_days)
  }
}

test "a routine that's long overdue gives one dose, and doesn't catch up" {
  var resident = Resident("Test", :pilea, 1, plain_pot())
  for _ in 0..10 { resident.pass_day() }
  resident.routine = Routine { is_on: true, days: 3, ml: 50 }
  var poured = List<Int>()
  for _ in 0..4 {
    resident.pass_day()
    poured.push(resident.plant.bed.water.account().poured)
  }

  expect poured == [220, 220, 220, 270]
}

// Whether a routine's first dose dampens the top left, the top right and the floor.
fn wetted_by(place: Place) -> List<Bool> {
  routine = Routine { is_on: true, days: 5, ml: 50, place }
  var resident = Resident { plant: Plant("Test", :pilea, 1, plain_pot()), routine }
  resident.pass_day()
  climate = resident.plant.bed.climate()
  [grid.cell(1, 15), grid.cell(1, 12), grid.cell(11, 0)].map(cell => climate[cell].damp > 300)
}

test wetted_by {
  :middle => [true, true, false]
  :left   => [true, false, false]
  :right  => [false, true, false]
  :saucer => [false, false, true]
}
