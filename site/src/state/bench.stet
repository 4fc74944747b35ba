// The potting bench, where the chosen plant lies while it's out of its pot. Time stands still here.
import router
import widgets/toasts
import ../rules/grooming
import ../rules/point { Point }
import ../rules/pot { Pot }
import ../rules/roots { Id, Roots }
import ./can
import ./dividing
import ./home
import ./undoing

pub table Step | label: Str {
  look         | "Look"
  groom        | "Tease and trim"
  repot        | "New pot"
  divide       | "Divide"
}

pub table Lens | label: Str {
  roots        | "Roots"
  water        | "Water"
}

pub var is_out = false
pub var has_been_used = false
pub var step = Step.look
pub var lens = Lens.roots

// The work is done on a copy of the roots, which the plant takes when it's back in a pot.
pub var ball = Roots()
live has_work = @is_out and (dividing.is_potting or @ball != home.plant.ball)

// The pot that's being tried for size, and the roots that go through its wall.
var picked: Pot? = none
pub live new_pot = @picked else home.plant.bed.pot.next_size_up()
pub live overhang = grooming.outside(@ball, @new_pot)

// This goes up whenever something happens that a gesture in progress shouldn't outlive.
pub var interruptions = 0

// How far the ball has been turned from the way that it stood on the sill.
pub var degrees = 0.0

// The roots are shown as they were at this age, or else as they are now.
var rewound_to: Int? = none
pub live age_shown = @rewound_to else home.plant.age

// The ball as it was before the last cut, and which of its lengths are falling away.
pub data Offcuts { ball: Roots, ids: Set<Id> }
pub var offcuts: Offcuts? = none

// Nothing happens to a plant while it's out, so its copy of the roots can't go stale.
tested claim if @is_out { home.days_to_wait == 0 and can.pour is none }

// The roots on the bench are this plant's own, less any that have been cut.
tested claim if @is_out {
  every id, length in @ball.lengths {
    home.plant.ball.lengths.get(id) is some(potted)
      and (length.parent, length.born, length.pot_number)
        == (potted.parent, potted.born, potted.pot_number)
  }
}

pub fn tip_out() {
  home.stop_waiting()
  can.put_down()
  @ball = home.plant.ball
  undoing.start_on_ball()
  @picked = none
  @degrees = 0.0
  go_to(:look)
  @is_out = true
  @has_been_used = true
}

// Roots that have been teased beyond the pot's wall are trimmed off.
pub fn put_back() {
  var trimmed = copy @ball
  grooming.trim_to_fit(edit trimmed, home.plant.bed.pot)
  if not home.put_back(trimmed) { return }
  @ball = trimmed
  leave()
}

pub fn pick(pot: Pot) { @picked = pot }

pub fn repot() {
  words = "{home.plant.name} has a new pot. Fresh mix is dry, so water it in."
  if not home.repot(@ball, @new_pot) { return }
  leave()
  toasts.show(words, kind: :success)
}

task guard_work {
  run while @has_work

  await router.ask_before_leaving("The plant isn't back in a pot yet. Leave anyway?")
}

// Another tab has changed the plant, so these roots can't go back in it. Choosing a pot counts as
// work, since "Repot" may just have been pressed.
pub fn drop_stale_work() {
  if @has_work or @step == :repot {
    toasts.show(
      "{home.plant.name} was changed in another tab, so your work on its roots was dropped.",
      kind: :warning,
      duration: 0s,
    )
  }

  leave()
}

pub fn leave() {
  dividing.call_off()
  go_to(:look)
  @is_out = false
}

pub fn go_to(next: Step) {
  look_at(:roots)
  interrupt()
  @step = next
}

pub fn interrupt() {
  @interruptions += 1
  @offcuts = none
}

pub fn look_at(chosen: Lens) {
  replay.stop()
  @rewound_to = none
  @lens = chosen
}

pub fn turn_to(angle: F64) { @degrees = (angle + 180.0).floor_mod(360.0) - 180.0 }

pub fn rewind_to(age: Int) {
  look_at(:roots)
  @rewound_to = age
}

// Grows the roots again from the first day, in about five seconds.
pub action replay() {
  restart if running

  @lens = :roots
  for percent in 0..100 {
    @rewound_to = home.plant.age * percent / 100
    await sleep(50ms)
  }

  @rewound_to = none
}

pub fn trim(cuts: Set<Id>) {
  if cuts.is_empty() { return }
  undoing.checkpoint()
  interrupt()
  @offcuts = Offcuts { ball: @ball, ids: @ball.beyond(cuts) }
  grooming.trim(edit @ball, cuts)
}

pub fn loosen() {
  undoing.checkpoint()
  interrupt()
  grooming.loosen(edit @ball, home.plant.pot_number())
}

// A whole stroke of teasing is undone at once, so it begins with a checkpoint.
pub fn tease(held: Set<Id>, pull: Point) {
  grooming.tease(edit @ball, held, home.plant.pot_number(), _ => pull)
}

pub fn restore(take ball: Roots) { @ball = ball }
