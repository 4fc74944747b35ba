// The panel and the controls for a plant that's out of its pot.
import widgets/dialog
import widgets/tabs
import ../state/bench { Step }
import ../state/home
import ./grooming_panel { Grooming, Tools }
import ./reading { Lenses, Reading }

pub view BenchPanel() {
  <tabs.Tabs
    id="steps"
    aria-label="Steps"
    items={Step.all}
    selected={bench.step}
    on.select={bench.go_to(value)}
  >
    view label(step) { {step.label} }
  </tabs.Tabs>
  <tabs.Panel id="steps" class="sheet" key={bench.step}>
    match bench.step {
      :look => <Reading/>
      :groom => <Grooming/>
    }
  </tabs.Panel>
  <footer>
    <button autofocus on.click={await slide_back()}>"Slide it back in"</button>
  </footer>
}

fn slide_back() {
  if not bench.ball.fits(home.plant.bed.pot) {
    detail = "Some of the teased roots now reach beyond the old pot."
    if not await dialog.confirm(
      "Trim the roots to fit?",
      detail: detail,
      accept: "Trim and slide in",
    ) {
      return
    }
  }

  if bench.is_out { bench.put_back() }
}

pub view BenchControls() {
  match bench.step {
    :look => <Lenses/>
    :groom => <Tools/>
  }
}
