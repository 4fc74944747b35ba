// A slider that a finger can scroll past. The browser's own jumps to a finger as soon as that comes
// down, so this one holds its level until the finger has lifted, or has set off along it.
import browser
import ../paint/camera { Flat }

// A finger that moves less than this hasn't yet shown which way it's going.
const tremble_pixels = 6.0

// While a finger rests, `wanted` is the level that's under it.
type Gesture = resting(at: Flat, wanted: Int?) | sliding | scrolling

pub view Slider(level: Int, on.set: Int, ...input) {
  var gesture: Gesture? = none

  // A touch that stops a scroll is part of that scroll, and is the kind that can't be canceled.
  fn touch(event: TouchEvent) {
    @gesture = if event.cancelable { :resting(place_of(event), none) } else { :scrolling }
  }

  fn move(event: TouchEvent) {
    some(:resting(at, _)) = @gesture else return
    moved = place_of(event) - at
    if moved.length() < tremble_pixels { return }
    @gesture = if moved.x.abs() > moved.y.abs() { :sliding } else { :scrolling }
  }

  // A browser may not have reported any of the finger's moves.
  fn lift(event: TouchEvent) {
    move(event)
    if @gesture.take() is some(:resting(_, some(wanted))) { on.set(wanted) }
  }

  fn hear(slider: HTMLInputElement) {
    wanted = slider.value.to_int() else panic("a slider's steps are whole numbers")
    match @gesture {
      none | some(:sliding) => return on.set(wanted)
      some(:resting(at, _)) => @gesture = :resting(at, wanted)
      some(:scrolling) => {}
    }

    slider.value = "{level}"
  }

  fn listen(slider: HTMLInputElement) {
    slider.on_touchstart(event => touch(event), passive: false)
    slider.on_touchmove(event => move(event), passive: true)
    slider.on_touchend(event => lift(event))
    slider.on_touchcancel(_ => @gesture = none)
    slider.on_input(_ => hear(slider))
  }

  <input type="range" value={level} on.mount={listen(element)} .../>
}

fn place_of(event: TouchEvent) -> Flat {
  finger = event.changed_touches[0]
  Flat { x: finger.client_x, y: finger.client_y }
}
