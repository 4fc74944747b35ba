// A plant as it stands on the sill.
import ../rules/foliage { Foliage }
import ../rules/plant { Plant }
import ../rules/pot { Pot }
import ../rules/species { Species }
import ../rules/water
import ./leaves { Pose }
import ./pen { Pen }
import ./pottery

// All that can be seen of a plant that's in its pot. It has no roots and no dampness in it, so the
// drawing can't give them away.
pub data Outside { kind: Species, foliage: Foliage, pot: Pot, saucer_fullness: F64 }

pub fn outside_of(plant: Plant) -> Outside {
  pot = plant.bed.pot
  saucer_fullness = F64(plant.bed.water.at(water.saucer)) / F64(pot.saucer_volume())
  Outside { kind: plant.kind, foliage: plant.foliage, pot, saucer_fullness }
}

pub fn draw(pen: Pen, seen: Outside, pose: Pose) {
  pottery.draw_saucer_back(pen, seen.pot, seen.saucer_fullness)
  pottery.draw_back(pen, seen.pot)
  pottery.draw_surface(pen, seen.pot)
  pottery.draw_front(pen, seen.pot)
  pottery.draw_saucer_front(pen, seen.pot)
  leaves.draw(pen, seen.kind, seen.foliage, pose)
}
