// The controls for teasing and trimming. A button works on the whole ball, and a tool on a part.
import icons { Icon }
import ../rules/grooming
import ../state/bench
import ../state/hand { Tool }
import ../state/undoing
import ./reading { Figures }

pub view Grooming() {
  live rotten = grooming.rotten(bench.ball)
  live circling = bench.ball.lengths.any((_, length) => length.circles is not none)

  <Figures/>
  <section>
    <h3>"Tease"</h3>
    <p class="muted">
      "Roots that are left circling go on circling, even in a wider pot. Teased ones strike out into the fresh mix."
    </p>
    <button disabled={not @circling} on.click={bench.loosen()}>
      <Icon name={icons.hand}/>"Loosen all round"
    </button>
  </section>
  <section>
    <h3>"Trim"</h3>
    <p class="muted">
      "A cut takes everything beyond it. That makes room, and each stump sprouts again, but the plant has less to drink with until it does."
    </p>
    <div class="pair">
      <button
        disabled={bench.ball.lengths.is_empty()}
        on.click={bench.trim(grooming.lowest_fifth(bench.ball))}
      >
        "Slice off the bottom"
      </button>
      <button disabled={@rotten.is_empty()} on.click={bench.trim(copy @rotten)}>
        "Cut out the rot"
      </button>
    </div>
  </section>
}

pub view Tools() {
  <p class="hint">{hand.tool.hint}</p>
  <div class="bar">
    <div class="segmented" role="group" aria-label="Tool">
      for tool in Tool.all {
        <button aria-pressed={hand.tool == tool} on.click={hand.pick_up(tool)}>{tool.label}</button>
      }
    </div>
    <UndoButtons/>
  </div>
}

pub view UndoButtons() {
  <button
    class="ghost icon"
    aria-label="Undo"
    title="Undo"
    disabled={not undoing.can_undo}
    on.click={undoing.undo_step()}
  >
    <Icon name={icons.undo_2}/>
  </button>
  <button
    class="ghost icon"
    aria-label="Redo"
    title="Redo"
    disabled={not undoing.can_redo}
    on.click={undoing.redo_step()}
  >
    <Icon name={icons.redo_2}/>
  </button>
}
