// A routine's dose changes only when the player sets it.
import json
import test_tabs { BrowserTab, css, wait }
import ./helpers {
  click_each, clues, open_page, open_touch_screen, saved_sill, saved_text, set_routine,
  start_drowning, store_save, stunted, text_of, wait_days,
}

with test_tabs

const slider = "How much to pour"

// Scrolls a control to the middle of the panel, and gives how far down the window it then is.
fn scroll_to(tab: BrowserTab, control: Str) -> F64 {
  sheet = tab.bounding_box(css(".sheet"))
  tab.scroll_by(css(".sheet"), 0.0, height_of(tab, control) - sheet.y - sheet.height / 2.0)
  wait(1s)
  height_of(tab, control)
}

fn height_of(tab: BrowserTab, control: Str) -> F64 {
  box = tab.bounding_box(control)
  box.y + box.height / 2.0
}

fn tap_at(tab: BrowserTab, x: F64, y: F64) {
  tab.finger_down(css("main"), x, y)
  tab.finger_up()
}

test "a swipe that starts on the slider scrolls the panel, and a tap there sets the dose" {
  set_time_limit(120s)
  tab = open_touch_screen(390, 844)
  tab.click("Monty")
  y = scroll_to(tab, slider)
  tab.finger_down(css("main"), 312.0, y)
  tab.finger_move(css("main"), 312.0, y - 80.0)
  tab.finger_up()
  wait(1s)
  expect height_of(tab, slider) < y - 40.0
  expect text_of(tab, ".pour") == "Pour 100 ml" and tab.value(slider) == "100"
  tab.reload()
  tab.click("Monty")
  expect text_of(tab, ".pour") == "Pour 100 ml"
  tap_at(tab, 312.0, scroll_to(tab, slider))
  expect text_of(tab, ".pour") == "Pour 680 ml"
}

// A pinch will clear two of her three clues, and so bring the slider up to where the button was.
fn spoil_old_penny(tab: BrowserTab) {
  wait_days(tab, 16)
  start_drowning(tab, ml: 800)
  wait_days(tab, 8)
  set_routine(tab, 280, "every 6 days")
  click_each(tab, ["Tip it out", "Tease and trim", "Cut out the rot", "Slide it back in"])
  wait_days(tab, 1)
  expect text_of(tab, ".date strong") == "Day 26" and tab.count(css(".clues li")) == 3
}

test "a double click or tap on a pinch that clears two clues leaves the dose alone" {
  set_time_limit(5m)
  is_finger = each(false, true)
  tab = if is_finger { open_touch_screen(390, 844) } else { open_page() }
  spoil_old_penny(tab)
  button = "Pinch off 2 leaves"
  y = scroll_to(tab, button)
  if is_finger {
    for _ in 0..2 {
      tap_at(tab, 195.0, y)
      wait(200ms)
    }
  } else {
    tab.double_click(button)
  }

  for _ in 0..2 {
    wait(1s)
    expect clues(tab) == [stunted]
    expect text_of(tab, ".pour") == "Pour 280 ml"
    tab.reload()
  }
}

// Each is where the finger goes from where it came down, steeply enough for the browser to scroll.
const swipes: List<List<(F64, F64)>> = [
  [(0.0, -80.0)],
  [(0.0, 80.0)],
  [(-50.0, -60.0)],
  [(55.0, 60.0)],
  [(8.0, 0.0), (8.0, -80.0)],
  [(0.0, -40.0), (90.0, -40.0)],
]

test "wherever a swipe starts, and however it strays or lingers, it only scrolls" {
  set_time_limit(5m)
  tab = open_touch_screen(390, 844)
  (route, control): (List<Text>, Text) = each(
    (["Monty", "Wait a day"], slider),
    (["Monty", "Wait a day"], "Above"),
    (["Monty", "Wait a day"], "Pour 100 ml"),
    (["Wait a day", "Tip it out"], "Age of the roots"),
  )

  click_each(tab, route)
  (saved, shown) = (saved_sill(tab), tab.screen())
  box = tab.bounding_box(control)
  for turn, swipe in swipes {
    // The first two are on the knobs of the two sliders.
    x = box.x + box.width * [0.13, 0.97, 0.8, 0.4, 0.02, 0.6][turn]
    y = scroll_to(tab, control)
    words = text_of(tab, ".sheet")
    tab.finger_down(css("main"), x, y)
    wait(1s)
    for (right, down) in swipe {
      expect text_of(tab, ".sheet") == words
      tab.finger_move(css("main"), x + right, y + down)
    }

    tab.finger_up()
    expect saved_sill(tab) == saved and tab.screen() == shown and height_of(tab, control) != y
  }
}

test "a sideways drag sets the dose as it goes, and so do the keys and a mouse, even after a swipe" {
  set_time_limit(120s)
  tab = open_touch_screen(390, 844)
  for ml in [290, 300] {
    y = scroll_to(tab, slider)
    tab.finger_down(css("main"), 312.0, y)
    tab.finger_move(css("main"), 312.0, y + 40.0)
    tab.finger_up()
    tab.press_in(slider, "right")
    expect text_of(tab, ".pour") == "Pour {ml} ml"
  }

  again = scroll_to(tab, slider)
  tab.finger_down(css("main"), 140.0, again)
  tab.finger_move(css("main"), 312.0, again - 20.0)
  expect text_of(tab, ".pour") == "Pour 680 ml"
  tab.finger_move(css("main"), 2.0, again - 90.0)
  tab.finger_up()
  expect text_of(tab, ".pour") == "Pour 10 ml" and saved_sill(tab).residents[1].routine.ml == 10
  tab.click(slider)
  expect text_of(tab, ".pour") == "Pour 410 ml"
}

test "a finger that's on one plant's slider doesn't set the dose of the next to be chosen" {
  set_time_limit(120s)
  tab = open_touch_screen(390, 844)
  y = scroll_to(tab, slider)
  tab.finger_down(css("main"), 140.0, y)
  tab.finger_move(css("main"), 200.0, y)
  tab.press_in("Old Penny", "right")
  tab.finger_move(css("main"), 312.0, y)
  tab.finger_up()
  expect text_of(tab, "h2") == "Monty" and saved_sill(tab).residents[2].routine.ml == 100
}

// What the page shows and saves, and whether the keyboard is where a pinch leaves it.
fn after_pinching(tab: BrowserTab, is_finger: Bool, is_double: Bool, at: (F64, F64)) -> Text {
  button = css(".clues + button")
  _ = scroll_to(tab, button)
  box = tab.bounding_box(button)
  (x, y) = (box.width * at.0, box.height * at.1)
  if is_finger {
    tap_at(tab, box.x + x, box.y + y)
    wait(200ms)
    if is_double { tap_at(tab, box.x + x - 6.0, box.y + y + 6.0) }
  } else {
    tab.point_at(button, x, y)
    if is_double { tab.double_click(button) } else { tab.click(button) }
  }

  routines = saved_sill(tab).residents.map(resident => resident.routine.ml)
  "{json.encode(routines)} {tab.screen()} {tab.is_focused(css(".clues"))}"
}

test "whatever a pinch brings under the pointer, a double click or tap does just what one does" {
  set_time_limit(10m)
  is_finger = each(false, true)
  tab = if is_finger { open_touch_screen(390, 844) } else { open_page() }
  if each(true, false) {
    spoil_old_penny(tab)
  } else {
    tab.click("Lily")
    wait_days(tab, 3)
  }

  spoiled = saved_text(tab)
  once = after_pinching(tab, is_finger, false, (0.5, 0.5))
  for at in [(0.1, 0.1), (0.9, 0.3), (0.3, 0.5), (0.7, 0.7), (0.5, 0.9)] {
    store_save(tab, spoiled)
    expect after_pinching(tab, is_finger, true, at) == once
  }
}
