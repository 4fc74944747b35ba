// The dialog in which a new plant is started from a cutting.
import widgets/dialog
import ../rules/plant
import ../rules/pot { Pot }
import ../rules/species { Species }
import ../state/home
import ./pot_picker { PotPicker }

pub view NewCutting(on.close) {
  var name = ""
  var kind = Species.snake_plant
  var pot = Pot {
    shape: :hourglass,
    girth: :small,
    finish: :clay,
    layers: [:bark, :soil, :bark, :grit],
  }

  fn plant_it() {
    if home.pot_up_cutting(plant.name_for(@name, @kind), @kind, @pot) { on.close() }
  }

  <dialog.Dialog aria-label="Pot up a cutting" class="cutting" on.close={on.close()}>
    <div class="sheet">
      <section>
        <h2>"Pot up a cutting"</h2>
        <div class="segmented" role="group" aria-label="Kind of plant">
          for choice in Species.all {
            <button aria-pressed={@kind == choice} on.click={@kind = choice}>{choice.label}</button>
          }
        </div>
        <p class="muted">{@kind.likes}</p>
        <input
          aria-label="Name"
          placeholder="Give it a name, if you like"
          maxlength="20"
          value={edit @name}
          on.keydown.enter.prevent={plant_it()}
        />
      </section>
      <PotPicker pot={@pot} on.pick={@pot = value}/>
    </div>
    <footer>
      <button on.click={on.close()}>"Cancel"</button>
      <button class="primary" disabled={home.is_full()} on.click={plant_it()}>
        if home.is_full() { "The sill is full" } else { "Put it on the sill" }
      </button>
    </footer>
  </dialog.Dialog>
}
