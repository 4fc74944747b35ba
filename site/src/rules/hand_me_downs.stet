// The plants that a new player inherits. They're grown by the same rules as any other, so each has
// a past to find.
import ./pot { Pot }
import ./sill { Resident, Routine, Sill }

pub fn first_sill() -> Sill { Sill { residents: [lily(), penny(), monty()] } }

// She has outgrown two pots.
fn penny() -> Resident {
  first = Pot {
    shape: :classic,
    girth: :small,
    finish: :clay,
    layers: [:soil, :soil, :soil, :bark],
  }

  second = Pot {
    shape: :jar,
    girth: :medium,
    finish: :glazed,
    layers: [:soil, :soil, :soil, :bark],
  }

  var resident = Resident("Old Penny", :pilea, 7, first)
  keep(edit resident, Routine { days: 4, ml: 150 }, 70)
  if not resident.plant.repot(copy resident.plant.ball, second) { panic("the jar is the larger") }
  keep(edit resident, Routine { days: 6, ml: 280 }, 77)
  resident
}

// He has only ever been watered from one side, and still is.
fn monty() -> Resident {
  pot = Pot {
    shape: :long_tom,
    girth: :medium,
    finish: :clay,
    layers: [:soil, :bark, :soil, :bark],
  }

  var resident = Resident("Monty", :monstera, 11, pot)
  keep(edit resident, Routine { days: 3, ml: 100, place: :left }, 75)
  resident.routine.is_on = true
  resident
}

// She's overdue for a drink.
fn lily() -> Resident {
  pot = Pot { shape: :bowl, girth: :small, finish: :glazed, layers: [:soil, :soil, :soil, :soil] }
  var resident = Resident("Lily", :peace_lily, 3, pot)
  keep(edit resident, Routine { days: 4, ml: 90, place: :saucer }, 40)
  for _ in 0..30 {
    if resident.plant.foliage.turgor > 65 { resident.pass_day() }
  }

  resident
}

// Follows a routine for some days, and then leaves it for the player to take up.
fn keep(edit resident: Resident, routine: Routine, days: Int) {
  resident.routine = Routine { ..routine, is_on: true }
  for _ in 0..days { resident.pass_day() }
  resident.routine.is_on = false
}

test "the first sill has a thirsty plant, a pot-bound one and a contented one" {
  plants = first_sill().residents.map(resident => resident.plant)
  expect plants.map(plant => plant.foliage.clues()) == [[:drooping], [:stunted], [:content]]
  expect plants.map(plant => plant.pots().size) == [1, 2, 1]
}
