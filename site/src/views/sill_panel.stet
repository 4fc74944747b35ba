// The panel for the sill: a tab for each plant, and the care of the chosen one.
import icons { Icon }
import widgets/dialog
import widgets/tabs
import ../rules/foliage { Clue }
import ../state/bench
import ../state/home
import ../state/second_click { is_first_click }
import ./care { Care }
import ./cutting { NewCutting }

pub view SillPanel() {
  var is_adding = false
  live count = home.sill.residents.size
  live indexes = List.filled_by(@count, index => Int(index))

  <tabs.Tabs
    id="plants"
    aria-label="Plants"
    items={@indexes}
    selected={home.chosen}
    on.select={home.choose(value)}
  >
    view label(index) { <PlantLabel index={index}/> }
  </tabs.Tabs>
  <tabs.Panel id="plants" class="sheet">
    <Care/>
    if home.sill.day == 1 and not bench.has_been_used {
      <p class="welcome">
        "A friend has left you some houseplants. Their roots have taken the shape of every pot that they've lived in. "
        <strong>"Tip one out to see."</strong>
      </p>
    }
    <div class="row comings-and-goings">
      <button class="ghost" disabled={home.is_full()} on.click={@is_adding = true}>
        <Icon name={icons.sprout}/>
        if home.is_full() { "The sill is full" } else { "Pot up a cutting" }
      </button>
      <button class="ghost" disabled={@count == 1} on.click={await give_away()}>
        <Icon name={icons.gift}/>"Give it away"
      </button>
    </div>
  </tabs.Panel>
  <footer>
    <button
      class="primary"
      autofocus={bench.has_been_used}
      on.click={if is_first_click(event) { bench.tip_out() }}
    >
      <Icon name={icons.shovel}/>"Tip it out"
    </button>
  </footer>
  if @is_adding { <NewCutting on.close={@is_adding = false}/> }
}

// The dot has the color of the plant's first clue, so trouble shows while another is being tended.
view PlantLabel(index: Int) {
  resident = home.sill.residents.get(index) else return
  clue = resident.plant.foliage.clues().first() else Clue.content

  <i class="dot clue-{clue.name}" title={clue.sign} aria-hidden="true"></i>
  {resident.plant.name}
}

fn give_away() {
  (name, seed) = (copy home.plant.name, home.plant.seed)
  detail = "Its roots and its history go with it, and won't come back."
  if await dialog.confirm(
    "Give {name} to a friend?",
    detail: detail,
    accept: "Give away",
    is_destructive: true,
  ) {
    home.give_away(seed)
  }
}
