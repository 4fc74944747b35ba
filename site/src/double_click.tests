// One double click on a dialog's button does just what one click does.
import test_tabs { BrowserTab, css, wait }
import ./helpers {
  click_each, close_and_forget, names, open_page, press_canvas, saved_sill, store_save, text_of,
}
import ./rules/hand_me_downs

with test_tabs

test "a double click puts one cutting on the sill, chooses it, and waters no other plant" {
  set_time_limit(120s)
  tab = open_page()
  tab.click("Pot up a cutting")
  tab.double_click("Put it on the sill")
  expect names(tab) == "Lily | Old Penny | Monty | Snake plant"
  expect text_of(tab, "h2") == "Snake plant"
  expect saved_sill(tab).residents[..3].map(resident => resident.plant.bed.water.poured)
    == hand_me_downs.first_sill().residents.map(resident => resident.plant.bed.water.poured)
}

test "a double click out of the help chooses no plant, and a single press then does" {
  tab = open_page()
  tab.click("How to play")
  tab.double_click("Back to the plants")
  expect text_of(tab, "h2") == "Old Penny"
  press_canvas(tab, 870.0, 500.0)
  tab.pointer_up()
  expect text_of(tab, "h2") == "Monty"
}

type Device = mouse | finger

fn middle_of(tab: BrowserTab, target: Str) -> (F64, F64) {
  box = tab.bounding_box(target)
  (box.x + box.width / 2.0, box.y + box.height / 2.0)
}

// Presses whatever is at a place in the window. The browser counts each of these as a first click.
fn press_at(tab: BrowserTab, device: Device, place: (F64, F64)) {
  if device == :mouse {
    tab.point_at(css("main"), place.0, place.1)
    tab.pointer_down()
    tab.pointer_up()
  } else {
    tab.finger_down(css("main"), place.0, place.1)
    tab.finger_up()
  }
}

// Opens a dialog by `route`, presses its button, and gives all that the page then shows.
fn after_closing(route: [Text], button: Str, device: Device, is_double: Bool) -> Text {
  tab = open_page()
  if device == :finger { tab.resize(390, 800) }
  if route.has("Throw away the old save") { store_save(tab, "x".repeat(3_500_000)) }

  click_each(tab, route)
  wait(1s)
  if device == :mouse {
    if is_double { tab.double_click(button) } else { tab.click(button) }
  } else {
    // A finger takes a while to come down again, and doesn't land in quite the same place.
    (x, y) = middle_of(tab, button)
    tab.tap(button)
    wait(200ms)
    if is_double { press_at(tab, device, (x + 6.0, y - 6.0)) }
  }

  wait(1s)
  shown = tab.screen()
  close_and_forget(tab)
  shown
}

const to_trim: List<Text> = [
  "Tip it out", "Tease and trim", "Loosen all round", "Snip", "Slide it back in",
]

test "on every button that closes a dialog, a double click or tap does just what one does" {
  set_time_limit(10m)
  (route, button): (List<Text>, Text) = each(
    (["How to play"], "Back to the plants"),
    (["Tip it out", "Tease and trim", "Snip", "How to play"], "Back to the plants"),
    (["Pot up a cutting"], "Put it on the sill"),
    (["Pot up a cutting"], "Cancel"),
    (["Give it away"], "Give away"),
    (["Give it away"], "Cancel"),
    (to_trim, "Trim and slide in"),
    (to_trim, "Cancel"),
    (["Throw away the old save"], "Throw it away"),
    (["Throw away the old save"], "Cancel"),
  )

  device = each(Device.all)
  expect after_closing(route, button, device, true) == after_closing(route, button, device, false)
}

// Closes the help, and gives the place where its button was, which has Monty behind it.
fn close_help(tab: BrowserTab, device: Device) -> (F64, F64) {
  tab.click("How to play")
  place = middle_of(tab, "Back to the plants")
  if device == :mouse { tab.click("Back to the plants") } else { tab.tap("Back to the plants") }
  place
}

test "a separate press works at once" {
  set_time_limit(120s)
  tab = open_page()
  (device, pause, distance) =
    each((Device.mouse, 0ms, 0.0), (Device.finger, 0ms, 50.0), (Device.finger, 550ms, 0.0))

  (x, y) = close_help(tab, device)
  wait(pause)
  press_at(tab, device, (x, y - distance))
  expect text_of(tab, "h2") == "Monty"
}

test "two quick presses that both begin on the picture both count, and each counts once" {
  set_time_limit(120s)
  tab = open_page()
  device = each(Device.all)
  tab.click("How to play")
  tab.click("Back to the plants")
  if device == :mouse {
    tab.point_at(css("canvas"), 450.0, 630.0)
    tab.double_click(css("canvas"))
  } else {
    for _ in 0..2 { press_at(tab, device, (450.0, 630.0)) }
  }

  wait(1s)
  expect tab.is_visible("Empty saucer (20 ml)")
}

test "a double click or tap outside a dialog closes it, and works no control that's behind" {
  set_time_limit(5m)
  tab = open_page()
  device = each(Device.all)
  before = tab.screen()
  for control in ["How much to pour", "Pour 280 ml", "Repeat this", "Monty", "Wait a day"] {
    (x, y) = middle_of(tab, control)
    tab.click("How to play")
    wait(1s)
    box = tab.bounding_box(css("dialog"))
    if device == :mouse {
      tab.point_at(css("dialog"), x - box.x, y - box.y)
      tab.double_click(css("dialog"))
    } else {
      tab.finger_down(css("dialog"), x - box.x, y - box.y)
      tab.finger_up()
      press_at(tab, device, (x, y))
    }

    wait(1s)
    expect tab.screen() == before and not tab.is_focused(control)
  }
}

test "quick taps inside a dialog that stays open all count" {
  tab = open_page()
  tab.click("Pot up a cutting")
  for label in ["Top layer: Grit", "Upper layer: Grit"] { tab.tap(label) }
  expect tab.attribute("Upper layer: Grit", "aria-pressed") == some("true")
}
