// A routine's dose changes only when the player sets it.
import test_tabs { BrowserTab, css, wait }
import ./helpers { click_each, open_page, open_touch_screen, text_of, wait_days }

with test_tabs

const slider = "How much to pour"
const emptying = "Empty the saucer between waterings"

// Scrolls a control to the middle of the panel, and gives how far down the window it then is.
fn scroll_to(tab: BrowserTab, control: Str) -> F64 {
  sheet = tab.bounding_box(css(".sheet"))
  tab.scroll_by(css(".sheet"), 0.0, height_of(tab, control) - sheet.y - sheet.height / 2.0)
  wait(1s)
  height_of(tab, control)
}

fn height_of(tab: BrowserTab, control: Str) -> F64 {
  box = tab.bounding_box(control)
  box.y + box.height / 2.0
}

fn tap_at(tab: BrowserTab, x: F64, y: F64) {
  tab.finger_down(css("main"), x, y)
  tab.finger_up()
}

test "a swipe that starts on the slider scrolls the panel, and a tap there sets the dose" {
  set_time_limit(120s)
  tab = open_touch_screen(390, 844)
  tab.click("Monty")
  y = scroll_to(tab, slider)
  tab.finger_down(css("main"), 312.0, y)
  tab.finger_move(css("main"), 312.0, y - 80.0)
  tab.finger_up()
  wait(1s)
  expect height_of(tab, slider) < y - 40.0
  expect text_of(tab, ".pour") == "Pour 100 ml" and tab.value(slider) == "100"
  tab.reload()
  tab.click("Monty")
  expect text_of(tab, ".pour") == "Pour 100 ml"
  tap_at(tab, 312.0, scroll_to(tab, slider))
  expect text_of(tab, ".pour") == "Pour 680 ml"
}

// A pinch will clear two of her three clues, and so bring the slider up to where the button was.
fn spoil_old_penny(tab: BrowserTab) {
  wait_days(tab, 16)
  tab.type(slider, "800")
  tab.type("How often", "every day")
  click_each(tab, ["Repeat this", emptying])
  wait_days(tab, 8)
  tab.type(slider, "280")
  tab.type("How often", "every 6 days")
  click_each(tab, [emptying, "Tip it out", "Tease and trim", "Cut out the rot", "Slide it back in"])
  wait_days(tab, 1)
  expect text_of(tab, ".date strong") == "Day 26" and tab.count(css(".clues li")) == 3
}

test "a double click or tap on a pinch that clears two clues leaves the dose alone" {
  set_time_limit(5m)
  is_finger = each(false, true)
  tab = if is_finger { open_touch_screen(390, 844) } else { open_page() }
  spoil_old_penny(tab)
  button = "Pinch off 2 leaves"
  y = scroll_to(tab, button)
  if is_finger {
    for _ in 0..2 {
      tap_at(tab, 195.0, y)
      wait(200ms)
    }
  } else {
    tab.double_click(button)
  }

  for _ in 0..2 {
    wait(1s)
    expect text_of(tab, ".clues strong") == "New leaves are small and pale."
    expect text_of(tab, ".pour") == "Pour 280 ml"
    tab.reload()
  }
}
