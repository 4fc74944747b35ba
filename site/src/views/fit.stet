// Whether some roots fit the pot that's being tried, and what it would cost to make them.
import ../rules/grooming
import ../rules/pot { Pot }
import ../rules/roots { Id, Roots }
import ../rules/survey
import ../state/home

// `whole` is what the cost is called a share of.
pub view Fit(ball: Roots, pot: Pot, overhang: Set<Id>, on.trim, whole: Str = "the roots") {
  live room = survey.of(ball, pot, home.plant.pot_number() + 1).room_percent(pot)

  <div class="fit" role="status">
    if not overhang.is_empty() {
      <p class="danger">"Too tight. {cost_of(ball, overhang, whole: whole)}"</p>
      <button on.click={on.trim()}>"Trim to fit"</button>
    } else if pot.is_filled_by(ball.lengths.size) {
      <p class="warning">"It fits, but leaves the roots no room to grow."</p>
    } else {
      <p class="success">"It fits, and the roots would use {@room}% of the room."</p>
    }
  </div>
}

pub fn cost_of(ball: Roots, cuts: Set<Id>, whole: Str = "the roots") -> Text {
  "Trimming would take {grooming.percent_lost(ball, cuts)}% of {whole}."
}
