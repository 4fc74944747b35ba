// The two halves of the ball that's on the bench.
import ../rules/foliage
import ../rules/halves { Halves }
import ./bench
import ./home

pub live halves = Halves(bench.ball, bench.degrees.to_radians())
pub live refusal = home.sill.refusal(home.chosen, @halves)

// A plant with too few leaves, or no living root, has no way to share them.
pub live leaves = if home.plant.foliage.leaves.size >= foliage.fewest_to_split
    and @halves.share() is some(share) {
  some(home.plant.foliage.split(share))
} else {
  none
}
