// The controls for choosing a pot and layering its mix.
import ../paint/pottery
import ../rules/pot { Finish, Girth, Medium, Pot, Shape }
import ../rules/water { per_ml }

const layer_names = ["Top", "Upper", "Lower", "Bottom"]

pub view PotPicker(pot: Pot, on.pick: Pot) {
  <section>
    <h3>
      "Pot" <small class="volume">"{(F64(pot.volume()) / 1_000_000.0).to_fixed(1)} liters"</small>
    </h3>
    <div class="shapes" role="group" aria-label="Shape">
      for shape in Shape.all {
        <button
          class="plain"
          aria-pressed={pot.shape == shape}
          on.click={on.pick(Pot { ..pot, shape })}
        >
          <Silhouette pot={Pot { ..pot, shape, girth: :small }}/>
          {shape.label}
        </button>
      }
    </div>
    <div class="pot-choices">
      <div class="segmented" role="group" aria-label="Size">
        for girth in Girth.all {
          <button aria-pressed={pot.girth == girth} on.click={on.pick(Pot { ..pot, girth })}>
            {girth.label}
          </button>
        }
      </div>
      <div class="segmented" role="group" aria-label="Finish">
        for finish in Finish.all {
          <button aria-pressed={pot.finish == finish} on.click={on.pick(Pot { ..pot, finish })}>
            {finish.label}
          </button>
        }
      </div>
    </div>
    <p class="muted">{pot.finish.note}</p>
  </section>
  <section>
    <h3>
      "Layers"
      <small class="keeps">"Keeps {(pot.keeps() / per_ml).with_commas()} ml of water"</small>
    </h3>
    <div class="layers">
      for index, name in layer_names key index {
        <span>{name}</span>
        for medium in Medium.all {
          <button
            class="plain medium-{medium.name}"
            aria-label="{name} layer: {medium.label}"
            aria-pressed={pot.layers[index] == medium}
            on.click={on.pick(with_layer(pot, index, medium))}
          >
            {medium.label}
          </button>
        }
      }
    </div>
    <p class="muted">
      "Soil stays wet, and draws water up. Bark is damp but airy. Grit drains at once, and stops water climbing from the saucer."
    </p>
  </section>
}

fn with_layer(take pot: Pot, index: Int, medium: Medium) -> Pot {
  pot.layers[index] = medium
  pot
}

view Silhouette(pot: Pot) {
  live color = pottery.color_of(pot)

  <svg viewBox="-70 -122 140 124" aria-hidden="true">
    <polygon points={outline_of(pot)} fill="rgb({@color.red} {@color.green} {@color.blue})"/>
  </svg>
}

fn outline_of(pot: Pot) -> Text {
  depths = List.filled_by(17, step => pot.depth() * F64(step) / 16.0)
  right = depths.map(depth => "{pot.radius_at(depth).round_to(1)},{depth - pot.depth()}")
  (right + right.reversed().map(corner => "-{corner}")).join(" ")
}
