// The panel and the controls for a plant that's out of its pot.
import widgets/dialog
import widgets/tabs
import ../rules/grooming
import ../state/bench { Step }
import ../state/dividing
import ../state/home
import ../state/second_click { is_first_click }
import ./dividing_panel { Dividing, WhyNot }
import ./fit { Fit, cost_of }
import ./grooming_panel { Grooming, Tools, UndoButtons }
import ./pot_picker { PotPicker }
import ./reading { Lenses, Reading, Turner }

pub view BenchPanel() {
  <tabs.Tabs
    id="steps"
    aria-label="Steps"
    items={Step.all}
    selected={bench.step}
    on.select={bench.go_to(value)}
  >
    view label(step) { {step.label} }
  </tabs.Tabs>
  <tabs.Panel id="steps" class="sheet" key={bench.step}>
    match bench.step {
      :look => <Reading/>
      :groom => <Grooming/>
      :repot => <PotPicker pot={bench.new_pot} on.pick={bench.pick(value)}/>
      :divide => <Dividing/>
    }
  </tabs.Panel>
  if bench.step == :repot {
    <Fit
      ball={bench.ball}
      pot={bench.new_pot}
      overhang={bench.overhang}
      on.trim={bench.trim(copy bench.overhang)}
    />
  }
  if bench.step == :divide { <WhyNot/> }
  <footer>
    <button on.click={if is_first_click(event) { await slide_back() }}>
      "Slide it back in"
    </button>
    <button
      class="primary"
      autofocus
      disabled={is_held_up()}
      on.click={if is_first_click(event) { go_on() }}
    >
      match bench.step {
        :look => "Next: tease and trim"
        :groom => "Next: choose a pot"
        :repot => "Repot"
        :divide => "Divide the ball"
      }
    </button>
  </footer>
}

fn is_held_up() -> Bool {
  match bench.step {
    :look | :groom => false
    :repot => not bench.overhang.is_empty()
    :divide => dividing.refusal is not none
  }
}

fn go_on() {
  match bench.step {
    :look => bench.go_to(:groom)
    :groom => bench.go_to(:repot)
    :repot => bench.repot()
    :divide => dividing.pull_apart()
  }
}

fn slide_back() {
  // A stroke that's under way would go on behind the question, and change what the trim takes.
  bench.interrupt()
  cuts = grooming.outside(bench.ball, home.plant.bed.pot)
  if not cuts.is_empty() {
    detail = "The teased roots now reach beyond the old pot. {cost_of(bench.ball, cuts)}"
    if not await dialog.confirm(
      "Trim the roots to fit?",
      detail: detail,
      accept: "Trim and slide in",
    ) {
      return
    }
  }

  bench.put_back()
}

pub view BenchControls() {
  match bench.step {
    :look => <Lenses/>
    :groom => <Tools/>
    :repot => {
      <p class="hint">"Drag to turn the root ball. Trimming to fit would take everything red."</p>
      <div class="bar"><Turner/><UndoButtons/></div>
    }
    :divide => {
      <p class="hint">
        if dividing.is_potting {
          "The new plant is on the right. A trim would take everything red."
        } else {
          "Drag to turn the root ball. The half on the right is the new plant."
        }
      </p>
      <div class="bar"><Turner/><UndoButtons/></div>
    }
  }
}
