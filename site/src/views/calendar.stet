// The bar along the bottom of the sill, which lets time pass.
import ../paint/room
import ../state/can
import ../state/home

pub view Calendar() {
  <p class="hint" role="status">
    if can.pour is some(pour) {
      "{pour.ml} ml {if pour.spout == :below { "into the saucer" } else { "from above" }}"
    } else {
      "Press and hold on the plant or its saucer to pour."
    }
  </p>
  <div class="bar">
    <p class="date"><strong>"Day {home.sill.day}"</strong>" {room.season_on(home.sill.day)}"</p>
    <Wait days={1} label="Wait a day"/>
    <Wait days={7} label="A week"/>
    <Wait days={30} label="A month"/>
    <button class="ghost" disabled={home.days_to_wait == 0} on.click={home.stop_waiting()}>
      "Stop"
    </button>
  </div>
}

view Wait(days: Int, label: Str) {
  <button on.click={home.wait_for(days)}>{label}</button>
}
