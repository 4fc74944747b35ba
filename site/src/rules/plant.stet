// One houseplant: its leaves, its roots, the bed that they're in, and the pots that it has left.
import json { Json }
import random
import unicode
import ./bed { Bed, Spout }
import ./drinking
import ./foliage { Foliage, Supply }
import ./grid { cell_count }
import ./growth { days_to_suffocate }
import ./halves { Halves }
import ./pair { Pair }
import ./pot { Pot }
import ./roots { Roots }
import ./species { Species }
import ./steering { Surroundings }
import ./survey
import ./water { Amount, Water, has_only_lost, per_ml, saucer }

part dividing

pub type Name = Text where 1 <= it.size <= 80, "must be 1 to 80 bytes"

// A plant that isn't given a name goes by its kind.
pub fn name_for(typed: Str, kind: Species) -> Name {
  Name.of(unicode.trim(typed)) else Name.of(kind.label) else panic("every kind has a short label")
}

// A pot that the plant has lived in, and its age in days when it left.
pub data Stay { pot: Pot, until: Int }

// The sill's day when a plant was divided, and the name of the other one that this made.
pub data Division { day: Int, other: Name }

pub type Plant {
  pub readonly name: Name,
  pub readonly kind: Species,
  pub readonly seed: u32,
  pub readonly age: Int = 0,
  pub readonly bed: Bed,
  pub readonly ball: Roots,
  pub readonly foliage: Foliage,
  pub readonly stays: List<Stay> = [],
  pub readonly divisions: List<Division> = [],
  watered_on: Int? = none,
  airless_days: List<Int>,
}
  // No root ever goes through the pot.
  claim @ball.fits(@bed.pot)
  claim @airless_days.size == cell_count
  // Only repotting changes the pot or the list of earlier ones.
  claim every method except [repot] { @bed.pot == old @bed.pot and @stays == old @stays }
  // Nothing that's done to a plant hides rot. Only one from an older save can be hiding any.
  claim every method {
    if hides_rot(self) { hides_rot(old self) and identical(@ball, old @ball) }
  }

pub Plant is Json

pub fn Plant.new(name: Name, kind: Species, seed: u32, pot: Pot) -> Plant {
  claim result.bed.water.poured == 0

  Plant {
    name,
    kind,
    seed,
    bed: Bed(pot),
    ball: Roots(),
    foliage: Foliage(),
    airless_days: List.filled(cell_count, 0),
  }
}

// The pots are numbered from 0, in the order that the plant lived in them.
pub fn Plant.pot_number(self) -> Int {
  claim result == @pots().size - 1 and @pots()[result] == @bed.pot

  @stays.size
}

pub fn Plant.pots(self) -> List<Pot> { @stays.map(stay => stay.pot) + [@bed.pot] }

// The plant's age when it moved into a pot, and how long it has spent there.
pub fn Plant.moved_in(self, pot_number: Int) -> Int {
  if pot_number == 0 { 0 } else { @stays[pot_number - 1].until }
}

pub fn Plant.days_in(self, pot_number: Int) -> Int {
  (@stays.get(pot_number)?.until else @age) - @moved_in(pot_number)
}

pub spec fn Plant.last_watered(self) -> Int? { @watered_on }
pub fn Plant.days_since_watering(self) -> Int? { @age - try @watered_on }

pub fn Plant.water(edit self, spout: Spout, ml: Amount) {
  claim @bed.water.poured == old @bed.water.poured + ml * per_ml
  claim before Bed.pour(_, aimed, _) { aimed == spout }
  claim identical(self, Plant { ..old self, bed: @bed, watered_on: @age })
  claim @bed.water.drunk == old @bed.water.drunk
  claim @bed.water.evaporated == old @bed.water.evaporated
  claim @bed.water.drained == old @bed.water.drained
    or @bed.water.at(saucer) == @bed.pot.saucer_volume()

  @bed.pour(spout, ml * per_ml)
  @watered_on = @age
}

pub fn Plant.empty_saucer(edit self) {
  claim has_only_lost(old @bed.water, @bed.water, :drained) and @bed.water.at(saucer) == 0
  claim @bed.water.drained == old @bed.water.drained + old @bed.water.at(saucer)
  claim identical(self, Plant { ..old self, bed: @bed })

  @bed.empty_saucer()
}

pub spec fn differs_only_in_leaves(before: Plant, after: Plant) -> Bool {
  identical(after, Plant { ..before, foliage: after.foliage })
}

pub fn Plant.pinch(edit self) {
  claim foliage.is_pinched(old @foliage, @foliage)
  claim differs_only_in_leaves(old self, self)

  @foliage.pinch()
}

// What the verdict would be, if the plant were tipped out now.
spec fn is_judged_rot(plant: Plant) -> Bool {
  survey.of(plant.ball, plant.bed.pot, plant.pot_number()).findings(plant.bed.pot).has(:rotting)
}

// This is what's meant wherever it's claimed that the leaves never hide rot.
spec fn hides_rot(plant: Plant) -> Bool {
  is_judged_rot(plant) and plant.foliage.leaves.size > 0 and not foliage.shows_rot(plant.foliage)
}

// All that the bench does to a plant's leaves is to give the warning, if it comes back with Rot.
spec fn has_leaves_from(plant: Plant, before: Foliage) -> Bool {
  if is_judged_rot(plant) {
    foliage.is_warned(before, plant.foliage)
  } else {
    plant.foliage == before
  }
}

// Puts the roots in a pot of fresh mix, unless they don't fit. No root is moved, which is how the
// ball keeps the shape of every pot that it has been in.
pub fn Plant.repot(edit self, ball: Roots, pot: Pot) -> Bool {
  claim result == ball.fits(pot)
  claim if result { identical(@ball, ball) and @bed.pot == pot } else { identical(self, old self) }
  claim if result {
    @stays == old @stays + [Stay { pot: old @bed.pot, until: @age }]
      and has_leaves_from(self, old @foliage)
  }

  claim has_only_lost(old @bed.water, @bed.water, :drained)
  claim never uses Water.lose except [Bed.move_to]

  if not ball.fits(pot) { return false }
  @stays.push(Stay { pot: @bed.pot, until: @age })
  @ball = ball
  @bed.move_to(pot)
  @airless_days.fill(0)
  if survey.has_rot(@ball) { @foliage.warn_of_rot() }
  true
}

// Slides the roots back into the pot and the mix that they came out of, unless they no longer fit.
pub fn Plant.put_back(edit self, ball: Roots) -> Bool {
  claim result == ball.fits(@bed.pot)
  claim identical(
    self,
    if result { Plant { ..old self, ball, foliage: @foliage } } else { old self },
  )
  claim if result { has_leaves_from(self, old @foliage) }

  if not ball.fits(@bed.pot) { return false }
  @ball = ball
  if survey.has_rot(@ball) { @foliage.warn_of_rot() }
  true
}

pub fn Plant.pass_day(edit self) {
  claim @age == old @age + 1 and @watered_on == old @watered_on

  // No water is poured, and none leaves but as time passes and the roots drink.
  claim @bed.water.poured == old @bed.water.poured
  claim never uses Water.lose except [Bed.tick, Bed.drink]

  // The roots keep their past, and grow, rot and fall away only as they may.
  claim roots.remembers(old @ball, @ball) and roots.stays_put(old @ball, @ball)
  claim roots.marks_new_lengths(old @ball, @ball, old @age, @pot_number())
  claim growth.avoids_grains(old @ball, @ball, @bed.pot)
  claim growth.keeps_the_living(old @ball, @ball)
  claim growth.has_shed_the_long_dead(old @ball, @ball, old @age)
  claim growth.rots_only_without_air(old @ball, @ball, @bed.pot, @airless_days, old @age)
  claim @ball.lengths.size <= max(old @ball.lengths.size, @bed.pot.girth.room)

  // No plant dies. The leaves are told of rot just when the verdict has it, and never hide it, even
  // if they did this morning.
  claim @foliage.leaves.size >= min(old @foliage.leaves.size, 2)
  claim every Foliage.pass_day(supply: told) returned _ { told.has_rot == is_judged_rot(self) }
  claim not hides_rot(self)

  // The tips sense today's mix, by this kind's need for air.
  claim never uses Roots.sprout except [growth.grow]
  claim every growth.grow(around: sensed) returned _ {
    sensed.pot == @bed.pot
      and sensed.climate == @bed.climate()
      and sensed.comfort == @kind.comfort()
      and sensed.crowds == growth.census(old @ball, @bed.pot)
  }

  crowds = growth.census(@ball, @bed.pot)
  quenched = drinking.drink_all_day(edit @bed, crowds, @foliage.thirst(@kind))
  climate = @bed.climate()
  for cell, edit days in @airless_days {
    days = if climate[cell].air < @kind.needs_air { days + 1 } else { 0 }
  }

  var rng = random.stream(@seed, @age)
  around = Surroundings { pot: @bed.pot, climate, crowds, comfort: @kind.comfort() }
  tips = (10 + crowds.sum() / 260 + @foliage.leaves.size) * (30 + @foliage.turgor) / 130
  growth.decay(edit @ball, @bed.pot, @airless_days, @age, edit rng)
  growth.grow(
    edit @ball,
    around,
    growth.Day { number: @age, pot_number: @stays.size, tips },
    edit rng,
  )
  supply = Supply {
    quenched,
    is_suffocating: @is_suffocating(crowds),
    has_rot: survey.has_rot(@ball),
    is_pot_bound: @bed.pot.is_filled_by(@ball.lengths.size),
    living_roots: crowds.sum(),
  }

  @foliage.pass_day(@kind, supply)
  @age += 1
}

// The leaves are harmed when a tenth of the roots are without air or dead.
fn Plant.is_suffocating(self, crowds: [Size]) -> Bool {
  var suffering =
    @ball.lengths.count((_, length) => length.rotted_on is some(day) and @age - day < 7)
  for cell, days in @airless_days {
    if days >= days_to_suffocate { suffering += crowds[cell] }
  }

  suffering * 10 > @ball.lengths.size
}
