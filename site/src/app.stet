import widgets/dialog
import widgets/shortcuts { Command }
import widgets/toasts
import ./state/bench
import ./state/hand
import ./views/bench_panel { BenchControls, BenchPanel }
import ./views/calendar { Calendar }
import ./views/sill_panel { SillPanel }
import ./views/stage { Stage }

type Shortcut = undo | redo | cancel

live commands: List<Command<Shortcut>> = if bench.is_out {
  [
    Command { id: :undo, label: "Undo", keys: "mod+z" },
    Command { id: :redo, label: "Redo", keys: "mod+shift+z" },
    Command { id: :cancel, label: "Cancel a cut", keys: "escape" },
  ]
} else {
  []
}

fn run(shortcut: Shortcut) {
  match shortcut {
    :undo => bench.undo_step()
    :redo => bench.redo_step()
    :cancel => hand.cancel()
  }
}

view Page() {
  var listener = shortcuts.Listener()

  <main
    class="app"
    class.on-bench={bench.is_out}
    on.keydown={if @listener.press(event, @commands) is some(shortcut) { run(shortcut) }}
  >
    <div class="stage">
      <Stage/>
      <h1>"Time to Repot"</h1>
      <div class="overlay">
        if bench.is_out { <BenchControls/> } else { <Calendar/> }
      </div>
    </div>
    <aside class="panel">
      if bench.is_out { <BenchPanel/> } else { <SillPanel/> }
    </aside>
    <dialog.ConfirmDialog/>
    <toasts.ToastList/>
  </main>
}
