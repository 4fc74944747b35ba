// The two halves of the ball that's on the bench. The whole ball stays as it is until both are
// potted.
import widgets/toasts
import ../rules/foliage
import ../rules/grooming
import ../rules/halves { Halves }
import ../rules/pair { Pair, Side }
import ../rules/plant
import ../rules/pot { Pot }
import ./bench
import ./home
import ./undoing

// The halves follow the turn of the ball until they've been pulled apart.
var parted: Halves? = none
var parted_at = 0.0
pub live is_potting = @parted is not none
pub live halves = @parted else Halves(bench.ball, bench.degrees.to_radians())
pub live refusal = home.sill.refusal(home.chosen, @halves)

// A plant with too few leaves, or no living root, has no way to share them.
pub live leaves = if home.plant.foliage.leaves.size >= foliage.fewest_to_split
    and @halves.share() is some(share) {
  some(home.plant.foliage.split(share))
} else {
  none
}

// The half whose pot is being chosen.
pub var side = Side.old_plant

var picked = Pair<Pot?> { old_plant: none, new_plant: none }
pub live pots = @picked.map(pot => pot else home.plant.bed.pot)

pub live overhangs = Pair {
  old_plant: grooming.outside(@halves.balls.old_plant, @pots.old_plant),
  new_plant: grooming.outside(@halves.balls.new_plant, @pots.new_plant),
}

pub var typed_name = ""
pub live name = plant.name_for(@typed_name, home.plant.kind)

// Halves wait for their pots only while they could be potted.
tested claim if @is_potting { bench.is_out and bench.step == :divide and @refusal is none }

// They're made of the ball that's on the bench.
tested claim if @parted is some(apart) {
  every part in Side.all {
    every id, length in apart.balls.of(part).lengths {
      bench.ball.lengths.get(id) is some(whole) and whole.end == length.end
    }
  }
}

pub fn pull_apart() {
  if @refusal is not none { return }
  bench.interrupt()
  @parted = copy @halves
  @parted_at = bench.degrees
  undoing.start_on_halves()
}

pub fn call_off() {
  if not @is_potting { return }
  bench.interrupt()
  bench.turn_to(@parted_at)
  @parted = none
  @side = :old_plant
  @picked = Pair { old_plant: none, new_plant: none }
  @typed_name = ""
  undoing.return_to_ball()
}

pub fn give_up_for_lack_of_room() {
  if not @is_potting { return }
  call_off()
  toasts.show(
    "Another tab has filled the sill, so {home.plant.name} can't be divided. The ball is whole again.",
    kind: :warning,
    duration: 0s,
  )
}

pub fn choose(chosen: Side) { @side = chosen }
pub fn pick(pot: Pot) { @picked.of(@side) = pot }
pub fn type_name(typed: Str) { @typed_name = typed }

pub fn trim_to_fit() {
  bench.interrupt()
  undoing.checkpoint()
  (chosen, pot) = (@side, @pots.of(@side))
  if edit @parted is some(apart) { apart.trim_to_fit(chosen, pot) }
}

pub fn restore(take apart: Halves) { @parted = apart }

pub fn pot_both() {
  words = "{home.plant.name} and {@name} have new pots. Fresh mix is dry, so water them in."
  if not home.divide(@halves, @pots, @name) { return }
  bench.leave()
  toasts.show(words, kind: :success)
}
