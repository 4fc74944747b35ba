// A routine's dose changes only when the player sets it.
import test_tabs { css, wait }
import ../helpers {
  click_each, middle_of, open_touch_screen, saved_sill, scroll_to, tap_at, text_of,
}

with test_tabs

const slider = "How much to pour"

test "a swipe that starts on the slider scrolls the panel, and a tap there sets the dose" {
  set_time_limit(120s)
  tab = open_touch_screen(390, 844)
  tab.click("Monty")
  y = scroll_to(tab, slider)
  tab.finger_down(css("main"), 312.0, y)
  tab.finger_move(css("main"), 312.0, y - 80.0)
  tab.finger_up()
  wait(1s)
  expect middle_of(tab, slider).1 < y - 40.0
  expect text_of(tab, ".pour") == "Pour 100 ml" and tab.value(slider) == "100"
  tab.reload()
  tab.click("Monty")
  expect text_of(tab, ".pour") == "Pour 100 ml"
  tap_at(tab, 312.0, scroll_to(tab, slider))
  expect text_of(tab, ".pour") == "Pour 680 ml"
}

// Each is where the finger goes from where it came down, steeply enough for the browser to scroll.
const swipes: List<List<(F64, F64)>> = [
  [(0.0, -80.0)],
  [(0.0, 80.0)],
  [(-50.0, -60.0)],
  [(55.0, 60.0)],
  [(8.0, 0.0), (8.0, -80.0)],
  [(0.0, -40.0), (90.0, -40.0)],
]

test "wherever a swipe starts, and however it strays or lingers, it only scrolls" {
  set_time_limit(5m)
  tab = open_touch_screen(390, 844)
  (route, control): (List<Text>, Text) = each(
    (["Monty", "Wait a day"], slider),
    (["Monty", "Wait a day"], "Above"),
    (["Monty", "Wait a day"], "Pour 100 ml"),
    (["Wait a day", "Tip it out"], "Age of the roots"),
  )

  click_each(tab, route)
  (saved, shown) = (saved_sill(tab), tab.screen())
  box = tab.bounding_box(control)
  for turn, swipe in swipes {
    // The first two are on the knobs of the two sliders.
    x = box.x + box.width * [0.13, 0.97, 0.8, 0.4, 0.02, 0.6][turn]
    y = scroll_to(tab, control)
    words = text_of(tab, ".sheet")
    tab.finger_down(css("main"), x, y)
    wait(1s)
    for (right, down) in swipe {
      expect text_of(tab, ".sheet") == words
      tab.finger_move(css("main"), x + right, y + down)
    }

    tab.finger_up()
    expect saved_sill(tab) == saved and tab.screen() == shown and middle_of(tab, control).1 != y
  }
}

test "a sideways drag sets the dose as it goes, and so do the keys and a mouse, even after a swipe" {
  set_time_limit(120s)
  tab = open_touch_screen(390, 844)
  for ml in [290, 300] {
    y = scroll_to(tab, slider)
    tab.finger_down(css("main"), 312.0, y)
    tab.finger_move(css("main"), 312.0, y + 40.0)
    tab.finger_up()
    tab.press_in(slider, "right")
    expect text_of(tab, ".pour") == "Pour {ml} ml"
  }

  again = scroll_to(tab, slider)
  tab.finger_down(css("main"), 140.0, again)
  tab.finger_move(css("main"), 312.0, again - 20.0)
  expect text_of(tab, ".pour") == "Pour 680 ml"
  tab.finger_move(css("main"), 2.0, again - 90.0)
  tab.finger_up()
  expect text_of(tab, ".pour") == "Pour 10 ml" and saved_sill(tab).residents[1].routine.ml == 10
  tab.click(slider)
  expect text_of(tab, ".pour") == "Pour 410 ml"
}

test "a finger that's on one plant's slider doesn't set the dose of the next to be chosen" {
  set_time_limit(120s)
  tab = open_touch_screen(390, 844)
  y = scroll_to(tab, slider)
  tab.finger_down(css("main"), 140.0, y)
  tab.finger_move(css("main"), 200.0, y)
  tab.press_in("Old Penny", "right")
  tab.finger_move(css("main"), 312.0, y)
  tab.finger_up()
  expect text_of(tab, "h2") == "Monty" and saved_sill(tab).residents[2].routine.ml == 100
}
