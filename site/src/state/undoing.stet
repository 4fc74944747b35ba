// Undo and Redo on the bench. The steps are the whole ball's, except while two halves wait for
// their pots. The halves then have steps of their own, and the ball's are set aside.
import extra/undo
import ../rules/halves { Halves }
import ../rules/roots { Roots }
import ./bench
import ./dividing

const most_steps = 30

type Snapshot = whole(Roots) | parted(Halves)
type Steps = undo.History<Snapshot>

fn no_steps() -> Steps { undo.History.new(max_steps: most_steps) }

var steps = no_steps()
var set_aside: Steps? = none

tested claim (@set_aside is not none) == dividing.is_potting

pub live can_undo = @steps.can_undo()
pub live can_redo = @steps.can_redo()

pub fn start_on_ball() { @steps.clear() }
pub fn start_on_halves() { @set_aside = replace(edit @steps, no_steps()) }

pub fn return_to_ball() {
  @steps = @set_aside.take() else panic("the ball's steps were set aside")
}

fn snapshot() -> Snapshot {
  if dividing.is_potting { :parted(dividing.halves) } else { :whole(bench.ball) }
}

fn restore(take shown: Snapshot) {
  match take shown {
    :whole(ball) => bench.restore(ball)
    :parted(apart) => dividing.restore(apart)
  }
}

// This comes before each change that can be undone.
pub fn checkpoint() { @steps.record(snapshot()) }

pub fn undo_step() {
  bench.interrupt()
  var shown = snapshot()
  if @steps.undo(edit shown) { restore(shown) }
}

pub fn redo_step() {
  bench.interrupt()
  var shown = snapshot()
  if @steps.redo(edit shown) { restore(shown) }
}
