// Where a press changes what's under the pointer, a double click or tap does just what one does.
import json
import test_tabs { BrowserTab, css, wait }
import ./helpers {
  click_each, close_and_forget, clues, middle_of, names, open_and_click, open_on_day, open_page,
  open_touch_screen, press_canvas, saved_sill, saved_text, scroll_to, set_routine, start_drowning,
  store_save, stunted, tap_at, text_of, wait_days,
}
import ./rules/hand_me_downs

with test_tabs

// A dialog's buttons.

test "a double click puts one cutting on the sill, chooses it, and waters no other plant" {
  set_time_limit(120s)
  tab = open_page()
  tab.click("Pot up a cutting")
  tab.double_click("Put it on the sill")
  expect names(tab) == "Lily | Old Penny | Monty | Snake plant"
  expect text_of(tab, "h2") == "Snake plant"
  expect saved_sill(tab).residents[..3].map(resident => resident.plant.bed.water.poured)
    == hand_me_downs.first_sill().residents.map(resident => resident.plant.bed.water.poured)
}

test "a double click out of the help chooses no plant, and a single press then does" {
  tab = open_page()
  tab.click("How to play")
  tab.double_click("Back to the plants")
  expect text_of(tab, "h2") == "Old Penny"
  press_canvas(tab, 870.0, 500.0)
  tab.pointer_up()
  expect text_of(tab, "h2") == "Monty"
}

type Device = mouse | finger

// Presses whatever is at a place in the window. The browser counts each of these as a first click.
fn press_at(tab: BrowserTab, device: Device, place: (F64, F64)) {
  if device == :mouse {
    tab.point_at(css("main"), place.0, place.1)
    tab.pointer_down()
    tab.pointer_up()
  } else {
    tap_at(tab, place.0, place.1)
  }
}

// Opens a dialog by `route`, presses its button, and gives all that the page then shows.
fn after_closing(route: [Text], button: Str, device: Device, is_double: Bool) -> Text {
  tab = open_page()
  if device == :finger { tab.resize(390, 800) }
  if route.has("Throw away the old save") { store_save(tab, "x".repeat(3_500_000)) }

  click_each(tab, route)
  wait(1s)
  if device == :mouse {
    if is_double { tab.double_click(button) } else { tab.click(button) }
  } else {
    // A finger takes a while to come down again, and doesn't land in quite the same place.
    (x, y) = middle_of(tab, button)
    tab.tap(button)
    wait(200ms)
    if is_double { press_at(tab, device, (x + 6.0, y - 6.0)) }
  }

  wait(1s)
  shown = tab.screen()
  close_and_forget(tab)
  shown
}

const to_trim: List<Text> = [
  "Tip it out", "Tease and trim", "Loosen all round", "Snip", "Slide it back in",
]

test "on every button that closes a dialog, a double click or tap does just what one does" {
  set_time_limit(10m)
  (route, button): (List<Text>, Text) = each(
    (["How to play"], "Back to the plants"),
    (["Tip it out", "Tease and trim", "Snip", "How to play"], "Back to the plants"),
    (["Pot up a cutting"], "Put it on the sill"),
    (["Pot up a cutting"], "Cancel"),
    (["Give it away"], "Give away"),
    (["Give it away"], "Cancel"),
    (to_trim, "Trim and slide in"),
    (to_trim, "Cancel"),
    (["Throw away the old save"], "Throw it away"),
    (["Throw away the old save"], "Cancel"),
  )

  device = each(Device.all)
  expect after_closing(route, button, device, true) == after_closing(route, button, device, false)
}

// Closes the help, and gives the place where its button was, which has Monty behind it.
fn close_help(tab: BrowserTab, device: Device) -> (F64, F64) {
  tab.click("How to play")
  place = middle_of(tab, "Back to the plants")
  if device == :mouse { tab.click("Back to the plants") } else { tab.tap("Back to the plants") }
  place
}

test "a separate press works at once" {
  set_time_limit(120s)
  tab = open_page()
  (device, pause, distance) =
    each((Device.mouse, 0ms, 0.0), (Device.finger, 0ms, 50.0), (Device.finger, 550ms, 0.0))

  (x, y) = close_help(tab, device)
  wait(pause)
  press_at(tab, device, (x, y - distance))
  expect text_of(tab, "h2") == "Monty"
}

test "two quick presses that both begin on the picture both count, and each counts once" {
  set_time_limit(120s)
  tab = open_page()
  device = each(Device.all)
  tab.click("How to play")
  tab.click("Back to the plants")
  if device == :mouse {
    tab.point_at(css("canvas"), 450.0, 630.0)
    tab.double_click(css("canvas"))
  } else {
    for _ in 0..2 { press_at(tab, device, (450.0, 630.0)) }
  }

  wait(1s)
  expect tab.is_visible("Empty saucer (20 ml)")
}

test "a double click or tap outside a dialog closes it, and works no control that's behind" {
  set_time_limit(5m)
  tab = open_page()
  device = each(Device.all)
  before = tab.screen()
  for control in ["How much to pour", "Pour 280 ml", "Repeat this", "Monty", "Wait a day"] {
    (x, y) = middle_of(tab, control)
    tab.click("How to play")
    wait(1s)
    box = tab.bounding_box(css("dialog"))
    if device == :mouse {
      tab.point_at(css("dialog"), x - box.x, y - box.y)
      tab.double_click(css("dialog"))
    } else {
      tab.finger_down(css("dialog"), x - box.x, y - box.y)
      tab.finger_up()
      press_at(tab, device, (x, y))
    }

    wait(1s)
    expect tab.screen() == before and not tab.is_focused(control)
  }
}

test "quick taps inside a dialog that stays open all count" {
  tab = open_page()
  tab.click("Pot up a cutting")
  for label in ["Top layer: Grit", "Upper layer: Grit"] { tab.tap(label) }
  expect tab.attribute("Upper layer: Grit", "aria-pressed") == some("true")
}

// The button for pinching.

// A clue goes, so the controls for watering move up to where the button was.
test "a double click or tap on a pinch changes no routine and pours no water" {
  set_time_limit(5m)
  tab = open_on_day(4, "Lily")
  (width, is_finger) = each((1300, false), (390, true))
  tab.resize(width, 1000)
  var once = copy saved_sill(tab).residents[0]
  once.plant.pinch()
  button = "Pinch off 2 leaves"
  box = tab.bounding_box(button)
  if is_finger {
    for _ in 0..2 {
      tap_at(tab, box.x + 30.0, box.y + box.height - 4.0)
      wait(200ms)
    }
  } else {
    tab.point_at(button, 30.0, box.height - 4.0)
    tab.double_click(button)
  }

  after = saved_sill(tab).residents[0]
  expect after.routine == once.routine and after.plant == once.plant
  tab.click("Left rim")
  expect saved_sill(tab).residents[0].routine.place == :left
}

// A pinch will clear two of her three clues, and so bring the slider up to where the button was.
fn spoil_old_penny(tab: BrowserTab) {
  wait_days(tab, 16)
  start_drowning(tab, ml: 800)
  wait_days(tab, 8)
  set_routine(tab, 280, "every 6 days")
  click_each(tab, ["Tip it out", "Tease and trim", "Cut out the rot", "Slide it back in"])
  wait_days(tab, 1)
  expect text_of(tab, ".date strong") == "Day 26" and tab.count(css(".clues li")) == 3
}

test "a double click or tap on a pinch that clears two clues leaves the dose alone" {
  set_time_limit(5m)
  is_finger = each(false, true)
  tab = if is_finger { open_touch_screen(390, 844) } else { open_page() }
  spoil_old_penny(tab)
  button = "Pinch off 2 leaves"
  y = scroll_to(tab, button)
  if is_finger {
    for _ in 0..2 {
      tap_at(tab, 195.0, y)
      wait(200ms)
    }
  } else {
    tab.double_click(button)
  }

  for _ in 0..2 {
    wait(1s)
    expect clues(tab) == [stunted]
    expect text_of(tab, ".pour") == "Pour 280 ml"
    tab.reload()
  }
}

// What the page shows and saves, and whether the keyboard is where a pinch leaves it.
fn after_pinching(tab: BrowserTab, is_finger: Bool, is_double: Bool, at: (F64, F64)) -> Text {
  button = css(".clues + button")
  _ = scroll_to(tab, button)
  box = tab.bounding_box(button)
  (x, y) = (box.width * at.0, box.height * at.1)
  if is_finger {
    tap_at(tab, box.x + x, box.y + y)
    wait(200ms)
    if is_double { tap_at(tab, box.x + x - 6.0, box.y + y + 6.0) }
  } else {
    tab.point_at(button, x, y)
    if is_double { tab.double_click(button) } else { tab.click(button) }
  }

  routines = saved_sill(tab).residents.map(resident => resident.routine.ml)
  "{json.encode(routines)} {tab.screen()} {tab.is_focused(css(".clues"))}"
}

test "whatever a pinch brings under the pointer, a double click or tap does just what one does" {
  set_time_limit(10m)
  is_finger = each(false, true)
  tab = if is_finger { open_touch_screen(390, 844) } else { open_page() }
  if each(true, false) {
    spoil_old_penny(tab)
  } else {
    tab.click("Lily")
    wait_days(tab, 3)
  }

  spoiled = saved_text(tab)
  once = after_pinching(tab, is_finger, false, (0.5, 0.5))
  for at in [(0.1, 0.1), (0.9, 0.3), (0.3, 0.5), (0.7, 0.7), (0.5, 0.9)] {
    store_save(tab, spoiled)
    expect after_pinching(tab, is_finger, true, at) == once
  }
}

// The buttons in the panel's footer.

test "a double click doesn't repot by accident" {
  tab = open_page()
  tab.click("Tip it out")
  tab.click("Tease and trim")
  tab.double_click("Next: choose a pot")
  expect tab.is_enabled("Repot")
}

test "a double click neither pots the halves nor leaves the bench by accident" {
  set_time_limit(120s)
  tab = open_and_click(["Old Penny", "Tip it out", "Divide"])
  tab.double_click("Divide the ball")
  wait(1s)
  tab.double_click("Call it off")
  wait(1s)
  tab.click("Divide the ball")
  wait(1s)
  tab.double_click("Pot both")
  expect names(tab) == "Lily | Old Penny | Pilea | Monty"
}

test "a double click in the footer takes one step, and one on a wait counts twice" {
  set_time_limit(120s)
  tab = open_page()
  tab.double_click("Tip it out")
  expect text_of(tab, "[aria-selected=true]") == "Look"
  tab.click("New pot")
  tab.double_click("Repot")
  expect tab.is_visible("Tip it out") and tab.has_text(css(".about"), "in a large")
  wait(1s)
  tab.click("Tip it out")
  expect text_of(tab, ".pots b") == "70 days | 77 days | 0 days"
  wait(1s)
  tab.double_click("Slide it back in")
  expect tab.is_visible("Tip it out")
  tab.double_click("Wait a day")
  wait(1s)
  expect text_of(tab, ".date strong") == "Day 3"
}
