// The windowsill: its plants, and the routines by which they're watered while time passes.
import json { Json }
import ./bed { Spout }
import ./foliage
import ./halves { Halves }
import ./pair { Pair }
import ./plant { Name, Plant, Potting }
import ./pot { Pot }
import ./species { Species }
import ./water { per_ml }

pub const most_plants = 5

pub table Place | label: Str  | spout: Spout {
  middle        | "Above"     | :above(0)
  left          | "Left rim"  | :above(-100)
  right         | "Right rim" | :above(100)
  saucer        | "Below"     | :below
}

pub type Interval = Int where 1 <= it <= 21
pub type Dose = Int where 10 <= it <= 800

pub data Routine {
  is_on: Bool = false,
  days: Interval,
  ml: Dose,
  place: Place = :middle,
  empties_saucer: Bool = true,
}

pub data Resident { plant: Plant, routine: Routine }

// A cutting comes watered in, and with a routine to start from.
pub fn Resident.new(name: Name, kind: Species, seed: u32, pot: Pot) -> Resident {
  var cutting = Plant(name, kind, seed, pot)
  cutting.water(:above(0), share_of_mix(pot, 80))
  Resident { plant: cutting, routine: Routine { days: 5, ml: share_of_mix(pot, 50) } }
}

// A percentage of the water that the pot's mix keeps, in round milliliters.
fn share_of_mix(pot: Pot, percent: Int) -> Dose {
  (pot.keeps() * percent / 100 / per_ml / 10 * 10).clamp(10, 800)
}

// A routine counts from the last watering, whoever gave it.
spec fn is_due(resident: Resident) -> Bool {
  resident.routine.is_on and not was_watered_within(resident.plant, resident.routine.days)
}

spec fn was_watered_within(plant: Plant, days: Int) -> Bool {
  plant.last_watered() is some(day) and plant.age - day < days
}

// A day has passed, with one dose if that was due and otherwise with none.
spec fn has_kept_routine(before: Resident, after: Resident) -> Bool {
  after.routine == before.routine
    and after.plant.age == before.plant.age + 1
    and after.plant.bed.water.poured - before.plant.bed.water.poured
      == (if is_due(before) { before.routine.ml * per_ml } else { 0 })
    and after.plant.last_watered()
      == (if is_due(before) { some(before.plant.age) } else { before.plant.last_watered() })
}

// The saucer is emptied a day after a watering, and before the next.
pub fn Resident.pass_day(edit self) {
  claim has_kept_routine(old self, self)
  claim before Plant.water(_, spout, _) { spout == old @routine.place.spout }
  claim (Plant.empty_saucer called)
    == (@routine.is_on and @routine.empties_saucer and not was_watered_within(old @plant, 1))

  // A dose is never tipped away on the day that it's given.
  claim before Plant.empty_saucer(_) { Plant.water never called }

  if @routine.is_on {
    days_dry = @plant.days_since_watering() else @routine.days
    if @routine.empties_saucer and days_dry >= 1 { @plant.empty_saucer() }
    if days_dry >= @routine.days { @plant.water(@routine.place.spout, @routine.ml) }
  }

  @plant.pass_day()
}

pub data Sill { day: Int = 1, residents: List<Resident> } where 1 <= residents.size <= most_plants
pub Sill is Json

spec fn needs_rescue(before: Resident, after: Resident) -> Bool {
  not before.routine.is_on
    and not before.plant.foliage.is_drooping()
    and after.plant.foliage.is_drooping()
}

// Returns the names of the plants that began to droop today, and have no routine to rescue them.
pub fn Sill.pass_day(edit self) -> List<Text> {
  claim @day == old @day + 1 and @residents.size == old @residents.size
  claim every index, resident in @residents { has_kept_routine((old @residents)[index], resident) }
  claim result.is_empty()
    == (every index, resident in @residents { not needs_rescue((old @residents)[index], resident) })

  var wilting = List<Text>()
  for edit resident in @residents {
    was_drooping = resident.plant.foliage.is_drooping()
    resident.pass_day()
    if resident.plant.foliage.is_drooping() and not was_drooping and not resident.routine.is_on {
      wilting.push(resident.plant.name)
    }
  }

  @day += 1
  wilting
}

pub fn Sill.pinch(edit self, index: Int) {
  require 0 <= index < @residents.size
  spec before = (old @residents)[index]
  claim foliage.is_pinched(before.plant.foliage, @residents[index].plant.foliage)

  // No time passes, and no root, water, routine or other plant changes.
  claim @day == old @day and @residents.size == old @residents.size
  claim @residents[index].routine == before.routine
  claim plant.differs_only_in_leaves(before.plant, @residents[index].plant)
  claim every at, other in old @residents { at == index or identical(@residents[at], other) }

  @residents[index].plant.pinch()
}

pub const fewest_lengths = 60

pub type Refusal = sill_is_full | too_few_leaves | too_few_roots

// Why the plant at `index` can't be divided into these halves, if it can't.
pub fn Sill.refusal(self, index: Int, halves: Halves) -> Refusal? {
  require 0 <= index < @residents.size
  spec is_full = @residents.size == 5
  spec lacks_leaves = @residents[index].plant.foliage.leaves.size < 4
  spec lacks_roots = halves.living.old_plant < 60 or halves.living.new_plant < 60
  claim match result {
    none => not (is_full or lacks_leaves or lacks_roots)
    some(:sill_is_full) => is_full
    some(:too_few_leaves) => lacks_leaves
    some(:too_few_roots) => lacks_roots
  }

  if @residents.size >= most_plants { return :sill_is_full }
  if @residents[index].plant.foliage.leaves.size < foliage.fewest_to_split {
    return :too_few_leaves
  }

  if halves.fewest_living() < fewest_lengths { return :too_few_roots }
  none
}

// The new plant stands just right of the old one.
pub fn Sill.divide(edit self, index: Int, potting: Potting) -> Bool {
  require 0 <= index < @residents.size
  spec whole = (old @residents)[index]
  claim result == ((old self).refusal(index, potting.halves) is none and potting.fits())

  // It happens whole or not at all, and no other plant is touched.
  claim if not result { identical(self, old self) }
  claim if result {
    (kept, given) = (@residents[index], @residents[index + 1])
    plants = Pair { old_plant: kept.plant, new_plant: given.plant }
    plant.are_made_from(plants, whole.plant, potting, @day)
      and (kept.routine, given.routine) == (whole.routine, whole.routine)
  }

  claim if result {
    @day == old @day
      and @residents.size == old @residents.size + 1
      and (every at, other in old @residents {
        at == index or identical(@residents[if at < index { at } else { at + 1 }], other)
      })
  }

  if @refusal(index, potting.halves) is not none { return false }
  plants = @residents[index].plant.divided(potting, @day) else return false
  @residents[index].plant = plants.old_plant
  @residents.insert(index + 1, Resident {
    plant: plants.new_plant,
    routine: @residents[index].routine,
  })

  true
}
