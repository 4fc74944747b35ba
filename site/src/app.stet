import icons { Icon }
import widgets/tabs
import ./state/bench
import ./state/home
import ./views/calendar { Calendar }
import ./views/care { Care }
import ./views/reading { Lenses, Reading }
import ./views/stage { Stage }

view Page() {
  <main class="app" class.on-bench={bench.is_out}>
    <div class="stage">
      <Stage/>
      <h1>"Time to Repot"</h1>
      <div class="overlay">
        if bench.is_out { <Lenses/> } else { <Calendar/> }
      </div>
    </div>
    <aside class="panel">
      if bench.is_out { <BenchPanel/> } else { <SillPanel/> }
    </aside>
  </main>
}

view SillPanel() {
  live indexes = List.filled_by(home.sill.residents.size, index => Int(index))

  <tabs.Tabs
    id="plants"
    aria-label="Plants"
    items={@indexes}
    selected={home.chosen}
    on.select={home.choose(value)}
  >
    view label(index) { {home.sill.residents[index].plant.name} }
  </tabs.Tabs>
  <tabs.Panel id="plants" class="sheet"><Care/></tabs.Panel>
  <footer>
    <button class="primary" on.click={bench.tip_out()}>
      <Icon name={icons.shovel}/>"Tip it out"
    </button>
  </footer>
}

view BenchPanel() {
  <div class="sheet"><Reading/></div>
  <footer><button on.click={bench.put_back()}>"Slide it back in"</button></footer>
}
