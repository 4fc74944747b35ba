// How one plant becomes two. It's a part of plant.stet, since only that module can make a Plant.
part of plant

// The halves of a ball, and what's been chosen for them. The name and the seed are the new plant's.
pub data Potting { halves: Halves, pots: Pair<Pot>, name: Name, seed: u32 }

pub fn Potting.fits(self) -> Bool {
  @halves.balls.old_plant.fits(@pots.old_plant) and @halves.balls.new_plant.fits(@pots.new_plant)
}

// The plant has the past and the care of `whole`, and this ball in this pot.
spec fn carries_on(plant: Plant, whole: Plant, ball: Roots, pot: Pot, division: Division) -> Bool {
  identical(plant.ball, ball)
    and plant.bed.pot == pot
    and (plant.kind, plant.age, plant.watered_on) == (whole.kind, whole.age, whole.watered_on)
    and plant.stays == whole.stays + [Stay { pot: whole.bed.pot, until: whole.age }]
    and plant.divisions == whole.divisions + [division]
}

pub spec fn are_made_from(plants: Pair<Plant>, whole: Plant, potting: Potting, day: Int) -> Bool {
  (kept, given, balls, pots) =
    (plants.old_plant, plants.new_plant, potting.halves.balls, potting.pots)
  share = potting.halves.share() else return false
  if whole.foliage.leaves.size < foliage.fewest_to_split { return false }
  leaves = whole.foliage.split(share)
  (was, rest, part) = (whole.bed.water, kept.bed.water, given.bed.water)
  (kept.name, kept.seed, given.name, given.seed)
      == (whole.name, whole.seed, potting.name, potting.seed)
    and carries_on(kept, whole, balls.old_plant, pots.old_plant, Division {
      day,
      other: given.name,
    })
    and carries_on(given, whole, balls.new_plant, pots.new_plant, Division {
      day,
      other: kept.name,
    })
    and foliage.is_shared_out(whole.foliage, share, leaves)
    and (has_leaves_from(kept, leaves.old_plant) and has_leaves_from(given, leaves.new_plant))
    and rest.poured + part.poured == was.poured
    and water.is_near(part.poured, share.due(was.poured))
    and (part.drunk == share.due(was.drunk) and rest.drunk + part.drunk == was.drunk)
    and water.is_near(part.evaporated, share.due(was.evaporated))
    and rest.evaporated + part.evaporated == was.evaporated
    and (rest.at(saucer) == 0 and part.at(saucer) == 0)
}

// The two plants that this one becomes, unless a half doesn't fit its pot.
pub fn Plant.divided(self, potting: Potting, day: Int) -> Pair<Plant>? {
  require @foliage.leaves.size >= foliage.fewest_to_split and potting.halves.share() is not none
  claim (result is not none) == potting.fits()
  claim if result is some(plants) { are_made_from(plants, self, potting, day) }
  claim if result is some(plants) {
    not (hides_rot(plants.old_plant) or hides_rot(plants.new_plant))
  }

  // Water leaves the two only as it does in any repotting.
  claim never uses Water.lose except [Plant.repot]

  share = potting.halves.share() else panic("the ball has living roots")
  (beds, leaves) = (@bed.split(share), @foliage.split(share))
  var old_plant = Plant {
    ..self,
    bed: beds.old_plant,
    foliage: leaves.old_plant,
    divisions: @divisions + [Division { day, other: potting.name }],
  }

  var new_plant = Plant {
    ..self,
    name: potting.name,
    seed: potting.seed,
    bed: beds.new_plant,
    foliage: leaves.new_plant,
    divisions: @divisions + [Division { day, other: @name }],
  }

  if not old_plant.repot(potting.halves.balls.old_plant, potting.pots.old_plant) { return none }
  if not new_plant.repot(potting.halves.balls.new_plant, potting.pots.new_plant) { return none }
  Pair { old_plant, new_plant }
}
