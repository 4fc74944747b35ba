import widgets/tabs
import ./state/home
import ./views/calendar { Calendar }
import ./views/care { Care }
import ./views/stage { Stage }

view Page() {
  <main class="app">
    <div class="stage">
      <Stage/>
      <h1>"Time to Repot"</h1>
      <div class="overlay"><Calendar/></div>
    </div>
    <aside class="panel">
      <tabs.Tabs
        id="plants"
        aria-label="Plants"
        items={List.filled_by(home.sill.residents.size, index => Int(index))}
        selected={home.chosen}
        on.select={home.choose(value)}
      >
        view label(index) { {home.sill.residents[index].plant.name} }
      </tabs.Tabs>
      <tabs.Panel id="plants" class="sheet"><Care/></tabs.Panel>
    </aside>
  </main>
}
