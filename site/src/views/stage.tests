import test_tabs { BrowserTab, css, wait }
import ../helpers { click_each, close_and_forget, open_page, press_canvas, saved_sill, text_of }
import ../rules/sill { Sill }

with test_tabs

test "one root can be snipped with the keyboard alone" {
  tab = open_page()
  for label in ["Tip it out", "Tease and trim", "Snip"] { tab.press_in(label, "enter") }
  wait(400ms)
  expect tab.attribute(css("canvas"), "tabindex") == some("0")
  tab.press_in(css("canvas"), "space")
  expect tab.is_enabled("Undo") and text_of(tab, ".figures dd") != "0.0 m | 0% | 0% | 0%"
}

// An arrow key moves a hundredth of the way across the canvas, or 9 pixels.
fn drag_left(tab: BrowserTab, is_by_keys: Bool) {
  if is_by_keys {
    tab.focus(css("canvas"))
    tab.key_down("space")
    for _ in 0..4 { tab.press("left") }
    wait(250ms)
    tab.key_up("space")
  } else {
    press_canvas(tab, 450.0, 400.0)
    for step in 1..=4 { tab.point_at(css("canvas"), 450.0 - 9.0 * F64(step), 400.0) }
    wait(250ms)
    tab.pointer_up()
  }
}

// What the panel says, and how far the ball has been turned if that's shown.
fn readings(tab: BrowserTab) -> Text {
  is_turnable = tab.is_visible("Turn the root ball")
  text_of(tab, ".panel") + (if is_turnable { tab.value("Turn the root ball") } else { "" })
}

// Goes to a screen, drags on it, and gives what the page then says and what it saves.
fn after_a_drag(route: [Text], is_by_keys: Bool = false) -> (Text, Sill) {
  tab = open_page()
  click_each(tab, route)
  wait(400ms)
  before = readings(tab)
  drag_left(tab, is_by_keys)
  words = readings(tab)
  expect words != before
  if route.has("Tip it out") { click_each(tab, ["New pot", "Repot"]) }

  sill = saved_sill(tab)
  close_and_forget(tab)
  (words, sill)
}

test "whatever a drag does on the canvas, the keys do just the same" {
  set_time_limit(5m)
  route: List<Text> = each(
    ["Old Penny"],
    ["Tip it out"],
    ["Tip it out", "Tease and trim", "Tease"],
    ["Tip it out", "Tease and trim", "Snip"],
  )

  expect after_a_drag(route, is_by_keys: true) == after_a_drag(route, is_by_keys: false)
}

test "a snip by the keys is called off by Escape or by Tab, and the mouse can't drag it about" {
  set_time_limit(120s)
  tab = open_page()
  click_each(tab, ["Tip it out", "Tease and trim", "Snip"])
  wait(400ms)
  tab.focus(css("canvas"))
  for key in ["escape", "tab"] {
    tab.key_down("space")
    for _ in 0..9 { tab.press("left") }
    tab.press(key)
    tab.key_up("space")
    expect tab.is_disabled("Undo")
  }

  // This is in the air, and the mouse then crosses the whole ball.
  tab.focus(css("canvas"))
  for _ in 0..30 { tab.press("left") }
  tab.key_down("space")
  tab.point_at(css("canvas"), 850.0, 400.0)
  tab.key_up("space")
  expect tab.is_disabled("Undo")
}
