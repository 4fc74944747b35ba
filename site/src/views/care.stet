// The panel for a plant that's in its pot. It tells only what could be seen from outside.
import icons { Icon }
import ../rules/foliage { fewest_leaves }
import ../rules/sill { Dose, Interval, Place, Routine }
import ../rules/water
import ../state/can
import ../state/home
import ../state/second_click { moves_controls }
import ./slider { Slider }

pub view Care() {
  <header>
    <h2>{home.plant.name}</h2>
    <p class="muted about">
      "{home.plant.kind.label} in a {home.plant.bed.pot.description()}. {home.plant.kind.likes}"
    </p>
  </header>
  <section>
    <h3>"What the leaves say"</h3>
    <ul id="clues" class="clues" tabindex="-1">
      for clue in home.plant.foliage.clues() {
        <li class="clue-{clue.name}">
          <strong>{clue.sign}</strong>" {clue.meaning_in(home.plant.bed.pot.girth)}"
        </li>
      }
    </ul>
    <Pinch count={home.plant.foliage.pinch_count()}/>
  </section>
  <Watering/>
}

view Pinch(count: Int) {
  // A press disables the button, so the focus goes to what the leaves now say.
  fn press() {
    home.pinch(count)
    Window.focus("clues")
  }

  <button class={moves_controls} disabled={count == 0} on.click={press()}>
    <Icon name={icons.leaf}/>
    if count == 0 {
      "Nothing to pinch off"
    } else {
      "Pinch off {count.with_noun("leaf", "leaves")}"
    }
  </button>

  leaves = home.plant.foliage.leaves

  if count == 0 and leaves.any(leaf => leaf.is_spoiled()) {
    <p class="muted spared">
      if leaves.size <= fewest_leaves {
        "It needs its last two leaves, spoiled or not."
      } else {
        "The oldest leaf is a warning. It stays until its yellow begins to fade."
      }
    </p>
  }
}

fn last_watered() -> Text {
  match home.plant.days_since_watering() {
    none => "Never watered"
    some(0) => "Watered today"
    some(days) => "Watered {days.with_noun("day", "days")} ago"
  }
}

view Watering() {
  live routine = home.routine
  live standing = home.plant.bed.water.at(water.saucer) / water.per_ml

  <section>
    <h3>"Water" <small class="last-watered">{last_watered()}</small></h3>
    <div class="segmented" role="group" aria-label="Where to pour">
      for place in Place.all {
        <button
          aria-pressed={@routine.place == place}
          on.click={home.set_routine(Routine { ..@routine, place })}
        >
          {place.label}
        </button>
      }
    </div>
    <Slider
      key={home.plant.seed}
      aria-label="How much to pour"
      min="10"
      max="800"
      step="10"
      level={@routine.ml}
      on.set={if Dose.of(value) is some(ml) { home.set_routine(Routine { ..@routine, ml }) }}
    />
    <div class="pair">
      <button class="pour" on.click={can.pour_dose()}>
        <Icon name={icons.droplets}/>"Pour {@routine.ml} ml"
      </button>
      <button class="empty-saucer" disabled={@standing == 0} on.click={home.empty_saucer()}>
        if @standing == 0 { "The saucer is dry" } else { "Empty saucer ({@standing} ml)" }
      </button>
    </div>
    <div class="row repeat">
      <label>
        <input
          type="checkbox"
          role="switch"
          checked={@routine.is_on}
          on.change={home.set_routine(Routine { ..@routine, is_on: checked })}
        />
        "Repeat this"
      </label>
      <select
        aria-label="How often"
        value={Int(@routine.days)}
        on.change={
          if Interval.of(value) is some(days) { home.set_routine(Routine { ..@routine, days }) }
        }
      >
        for days in 1..=21 {
          <option value={days}>
            if days == 1 { "every day" } else { "every {days} days" }
          </option>
        }
      </select>
    </div>
    if @routine.is_on {
      <label>
        <input
          type="checkbox"
          role="switch"
          checked={@routine.empties_saucer}
          on.change={home.set_routine(Routine { ..@routine, empties_saucer: checked })}
        />
        "Empty the saucer between waterings"
      </label>
    }
  </section>
}
