// What there is to see once a plant is out of its pot.
import icons { Icon }
import ../paint/root_ball
import ../rules/survey
import ../rules/water { Account }
import ../state/bench { Lens }
import ../state/home
import ./slider { Slider }

pub view Reading() {
  <Figures/>
  <History/>
  <Ledger account={home.plant.bed.water.account()}/>
}

pub view Figures() {
  live pot = home.plant.bed.pot
  live found = survey.of(bench.ball, @pot, home.plant.pot_number())

  <section>
    <dl class="figures">
      <div><dt>"Living root"</dt><dd>"{(@found.millimeters / 1000.0).to_fixed(1)} m"</dd></div>
      <div><dt>"Room used"</dt><dd>"{@found.room_percent(@pot)}%"</dd></div>
      <div><dt>"Circling"</dt><dd>"{@found.circling_percent()}%"</dd></div>
      <div><dt>"Rotten"</dt><dd>"{@found.rotten_percent()}%"</dd></div>
    </dl>
    <ul class="findings">
      for finding in @found.findings(@pot) {
        <li><strong>{finding.title}</strong>" {finding.cause}"</li>
      }
    </ul>
  </section>
}

view History() {
  live plant = home.plant

  <section>
    <h3>
      "Every pot it has lived in"
      <small class="age">"{bench.age_shown.with_noun("day", "days")} old"</small>
    </h3>
    <ol class="key pots">
      for index, pot in @plant.pots() key index {
        color = root_ball.color_of(@plant.pot_number() - index)
        <li>
          <i style.background-color="rgb({color.red} {color.green} {color.blue})"></i>
          <span>{pot.description()}</span>
          <b>{@plant.days_in(index).with_noun("day", "days")}</b>
        </li>
      }
    </ol>
    for index, division in @plant.divisions key index {
      <p class="muted division">"Divided from {division.other} on Day {division.day}."</p>
    }
    <div class="replay">
      <button on.click={bench.replay()}><Icon name={icons.play}/>"Replay"</button>
      <Slider
        aria-label="Age of the roots"
        min="0"
        max={@plant.age}
        level={bench.age_shown}
        on.set={bench.rewind_to(value)}
      />
    </div>
  </section>
}

table LedgerRow | label: Str {
  held          | "Held in the mix and saucer"
  drained       | "Drained away"
  drunk         | "Drunk by the plant"
  evaporated    | "Evaporated"
}

fn LedgerRow.of(self, account: Account) -> Int {
  match self {
    :held => account.held
    :drained => account.drained
    :drunk => account.drunk
    :evaporated => account.evaporated
  }
}

view Ledger(account: Account) {
  <section>
    <h3>
      "Where the water went"
      <small class="poured">"{account.poured.with_commas()} ml poured"</small>
    </h3>
    <div class="shares" aria-hidden="true">
      for row in LedgerRow.all {
        <i class="share-{row.name}" style.flex-grow={row.of(account)}></i>
      }
    </div>
    <ul class="key ledger">
      for row in LedgerRow.all {
        <li>
          <i class="share-{row.name}"></i>
          <span>{row.label}</span>
          <b>"{row.of(account).with_commas()} ml"</b>
        </li>
      }
    </ul>
  </section>
}

// The controls that lie over the picture while the roots are being read.
pub view Lenses() {
  <p class="hint">
    if bench.lens == :water {
      "A slice through the mix. Blue is damp, and purple is short of air."
    } else {
      "Drag to turn the root ball. Each color grew in a different pot."
    }
  </p>
  <div class="bar">
    <div class="segmented" role="group" aria-label="What to show">
      for lens in Lens.all {
        <button aria-pressed={bench.lens == lens} on.click={bench.look_at(lens)}>
          {lens.label}
        </button>
      }
    </div>
    <Turner/>
  </div>
}

pub view Turner() {
  <input
    type="range"
    aria-label="Turn the root ball"
    min="-180"
    max="180"
    value={bench.degrees.round()}
    on.input={bench.turn_to(min(value, 179.9))}
  />
}
