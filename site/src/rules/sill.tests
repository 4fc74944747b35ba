import ./helpers { plain_pot }

fn poured_after(days: Int, routine: Routine) -> Int {
  var resident = Resident { ..Resident("Test", :pilea, 1, plain_pot()), routine }
  for _ in 0..days { resident.pass_day() }
  resident.plant.bed.water.account().poured
}

test "a routine waters on its days, and only while it's on" {
  // The pot keeps 214 ml, so the cutting is watered in with 170.
  routine = Routine { is_on: true, days: 3, ml: 50 }
  expect poured_after(3, routine) == 170 and poured_after(4, routine) == 220
  expect poured_after(10, routine) == 320
  expect poured_after(10, Routine { ..routine, is_on: false }) == 170
}

test "a routine empties the saucer the next day, if it's asked to" (empties_saucer: Bool) {
  var resident = Resident("Test", :pilea, 1, plain_pot(medium: :grit))
  resident.routine = Routine { is_on: true, days: 9, ml: 50, empties_saucer }
  resident.plant.water(:above(0), 120)
  resident.pass_day()
  standing = resident.plant.bed.water.at(water.saucer)
  expect standing > 0 and resident.plant.bed.water.drained == 0
  resident.pass_day()
  expect resident.plant.bed.water.drained == (if empties_saucer { standing } else { 0 })
}
