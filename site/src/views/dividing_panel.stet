// The controls for dividing a root ball.
import widgets/tabs
import ../rules/foliage { fewest_to_split }
import ../rules/pair { Side }
import ../rules/sill { Refusal, fewest_lengths }
import ../rules/survey
import ../state/dividing
import ../state/home
import ../state/second_click { is_first_click }
import ./fit { Fit }
import ./pot_picker { PotPicker }

pub view Dividing() {
  <HalfFigures/>
  <p class="muted">
    "Each main root goes whole to the side of the stem that most of it is on, and nothing is cut. The leaves and the water are shared out as the living roots are."
  </p>
}

// This takes the place of the bench's panel while the halves wait for their pots.
pub view PottingPanel() {
  <tabs.Tabs
    id="halves"
    aria-label="Halves"
    items={Side.all}
    selected={dividing.side}
    on.select={dividing.choose(value)}
  >
    view label(side) {
      {side.label}
      if is_too_tight(side) { <span class="danger">" (too tight)"</span> }
    }
  </tabs.Tabs>
  <tabs.Panel id="halves" class="sheet" autofocus>
    <section>
      <HalfFigures/>
      <input
        aria-label="Name of the new plant"
        placeholder="Name the new plant, if you like"
        maxlength="20"
        value={dividing.typed_name}
        on.input={dividing.type_name(value)}
      />
    </section>
    <PotPicker pot={dividing.pots.of(dividing.side)} on.pick={dividing.pick(value)}/>
  </tabs.Panel>
  <Fit
    ball={dividing.halves.balls.of(dividing.side)}
    pot={dividing.pots.of(dividing.side)}
    overhang={dividing.overhangs.of(dividing.side)}
    whole="this half's roots"
    on.trim={dividing.trim_to_fit()}
  />
  <footer>
    <button on.click={if is_first_click(event) { dividing.call_off() }}>
      "Call it off"
    </button>
    <button
      class="primary"
      disabled={Side.all.any(side => is_too_tight(side))}
      on.click={if is_first_click(event) { dividing.pot_both() }}
    >
      "Pot both"
    </button>
  </footer>
}

fn is_too_tight(side: Side) -> Bool { not dividing.overhangs.of(side).is_empty() }

view HalfFigures() {
  <dl class="halves">
    for side in Side.all { <Half side={side}/> }
  </dl>
}

view Half(side: Side) {
  live found =
    survey.of(dividing.halves.balls.of(side), home.plant.bed.pot, home.plant.pot_number())

  <div>
    <dt>
      if side == :old_plant { {home.plant.name} } else { {side.label} }
    </dt>
    <dd><b>"{(@found.millimeters / 1000.0).to_fixed(1)} m"</b>" of living root"</dd>
    if dividing.leaves is some(leaves) { <dd><b>{leaves.of(side).leaves.size}</b>" leaves"</dd> }
  </div>
}

pub view WhyNot() {
  <div role="status">
    if dividing.refusal is some(refusal) {
      <div class="fit"><p class="danger">{reason_for(refusal)}</p></div>
    }
  </div>
}

fn reason_for(refusal: Refusal) -> Text {
  match refusal {
    :sill_is_full => "The sill is full. Give a plant away to make room for the new one."
    :too_few_leaves => "Too few leaves. Dividing takes {fewest_to_split}, and it has {home.plant.foliage.leaves.size}."
    :too_few_roots => "Too few roots. Each half needs {fewest_lengths} living lengths, and one would have {dividing.halves.fewest_living()}."
  }
}
