import icons { Icon }
import widgets/dialog
import widgets/shortcuts { Command }
import widgets/toasts
import ./rules/foliage { Foliage }
import ./rules/grooming
import ./rules/halves { Halves }
import ./rules/hand_me_downs
import ./rules/plant { Plant }
import ./rules/roots { Roots }
import ./rules/sill { Sill }
import ./rules/water { Water }
import ./state/bench
import ./state/dividing
import ./state/hand
import ./state/home
import ./state/old_save
import ./state/other_tabs
import ./state/saving
import ./state/second_click
import ./state/undoing
import ./views/bench_panel { BenchControls, BenchPanel }
import ./views/calendar { Calendar }
import ./views/dividing_panel { PottingPanel }
import ./views/help { Help }
import ./views/old_save_offer { OldSaveOffer }
import ./views/sill_panel { SillPanel }
import ./views/stage { Stage }

// No handler can go around the rules to pour water, or to grow, move, remove or kill a root.
claim never uses Water.pour except [Plant.water]
claim never uses Roots.sprout except [Plant.pass_day]
claim never uses Roots.bend except [grooming.tease]
claim never uses Roots.cut except [grooming.trim, Plant.pass_day]
claim never uses Roots.rot except [Plant.pass_day]
claim never uses Roots.set_tip except [grooming.tease, grooming.trim, Plant.pass_day]

// A potted plant takes a whole ball of roots only from the bench.
claim never uses Plant.put_back except [bench.put_back]
claim never uses Plant.repot except [bench.repot, Plant.divided, hand_me_downs.first_sill]

// Roots and water are shared out only by a division, and that's made only from the bench.
claim never uses Roots.split except [Halves.new]
claim never uses Water.split except [Plant.divided]
claim never uses Plant.divided except [Sill.divide]
claim never uses Sill.divide except [dividing.pot_both]

// Leaves are pinched off only by the one function that checks the count and saves.
claim never uses Foliage.pinch except [home.pinch]

// A plant that's given away doesn't come back.
claim before home.give_away(_) { dialog.confirm returned true }

// Every save goes by the one function that first catches up with other tabs. The other two have
// claims of their own about which keys they touch.
claim never uses Storage.set except [saving.save, old_save.in_the_way_of, old_save.remove]

// What's saved at once is done to the latest sill, or else catching up to save it would undo it.
claim before saving.save_at_once() { saving.catch_up called }
claim before other_tabs.mark_work(_) { saving.catch_up called }

// An old save that's thrown away doesn't come back.
claim before old_save.remove(_) { dialog.confirm returned true }

type Shortcut = undo | redo | cancel

live commands: List<Command<Shortcut>> = if bench.is_out {
  [
    Command { id: :undo, label: "Undo", keys: "mod+z" },
    Command { id: :redo, label: "Redo", keys: "mod+shift+z" },
    Command { id: :cancel, label: "Cancel a cut", keys: "escape" },
  ]
} else {
  []
}

fn run(shortcut: Shortcut) {
  match shortcut {
    :undo => undoing.undo_step()
    :redo => undoing.redo_step()
    :cancel => hand.cancel()
  }
}

view Page() {
  var shows_help = false
  var listener = shortcuts.Listener()

  <main
    class="app"
    class.on-bench={bench.is_out}
    on.mount={second_click.drop_strays()}
    on.keydown={if @listener.press(event, @commands) is some(shortcut) { run(shortcut) }}
  >
    <div class="stage">
      <Stage/>
      <header>
        <h1>"Time to Repot"</h1>
        <button
          class="ghost icon"
          aria-label="How to play"
          title="How to play"
          on.click={@shows_help = true}
        >
          <Icon name={icons.circle_question_mark}/>
        </button>
        <button
          class="ghost icon"
          aria-label="Save a picture"
          title="Save a picture"
          on.click={await stage.save_picture()}
        >
          <Icon name={icons.camera}/>
        </button>
      </header>
      <div class="overlay">
        if bench.is_out { <BenchControls/> } else { <Calendar/> }
      </div>
    </div>
    <aside class="panel">
      if old_save.in_the_way is not none { <OldSaveOffer/> }
      if dividing.is_potting {
        <PottingPanel/>
      } else if bench.is_out {
        <BenchPanel/>
      } else {
        <SillPanel/>
      }
    </aside>
    if @shows_help { <Help on.close={@shows_help = false}/> }
    <dialog.ConfirmDialog/>
    <toasts.ToastList/>
  </main>
}
