import widgets/tabs
import ./state/home
import ./views/stage { Stage }

view Page() {
  live plant = home.sill.residents[home.chosen].plant

  <main class="app">
    <div class="stage">
      <Stage/>
      <h1>"Time to Repot"</h1>
    </div>
    <aside class="panel">
      <tabs.Tabs
        id="plants"
        aria-label="Plants"
        items={List.filled_by(home.sill.residents.size, index => Int(index))}
        selected={home.chosen}
        on.select={home.choose(value)}
      >
        view label(index) { {home.sill.residents[index].plant.name} }
      </tabs.Tabs>
      <tabs.Panel id="plants">
        <h2>{@plant.name}</h2>
        <ul class="clues">
          for clue in @plant.foliage.clues() {
            <li><strong>{clue.sign}</strong>" {clue.meaning}"</li>
          }
        </ul>
      </tabs.Panel>
    </aside>
  </main>
}
