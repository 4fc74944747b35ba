import test_tabs { BrowserTab, css, wait }
import ../helpers {
  click_each, close_and_forget, count_pixels, figures, open_and_click, open_page, press_canvas,
  saved_ball, start_drowning, text_of,
}
import ../rules/grooming

with test_tabs

fn at_the_bench(tool: Str) -> BrowserTab {
  tab = open_and_click(["Tip it out", "Tease and trim", tool])
  wait(400ms)
  tab
}

// This stroke runs just under the stem, so it crosses every root.
fn draw_blade_under_stem(tab: BrowserTab) {
  press_canvas(tab, 100.0, 190.0)
  tab.point_at(css("canvas"), 800.0, 190.0)
}

test "a cut under the stem takes the whole ball, and Undo brings it back" {
  tab = at_the_bench("Snip")
  before = figures(tab)
  draw_blade_under_stem(tab)
  expect figures(tab) == before
  tab.pointer_up()
  expect figures(tab)[..2] == ["0.0 m", "0%"]
  tab.press("ctrl+z")
  expect figures(tab) == before and tab.is_disabled("Undo")
  tab.click("Redo")
  expect figures(tab)[0] == "0.0 m"
}

test "what's about to be cut is drawn in red" {
  set_time_limit(120s)
  tab = at_the_bench("Snip")
  expect red_pixels(tab) == 0
  draw_blade_under_stem(tab)
  wait(400ms)
  expect red_pixels(tab) > 5
}

fn red_pixels(tab: BrowserTab) -> Int {
  count_pixels(
    tab,
    (450.0, 300.0),
    (450.0, 510.0),
    color => color.r > 100 and color.r > color.g * 2,
  )
}

test "teased roots follow the hand, even when the ball has been turned round" {
  set_time_limit(120s)
  tab = at_the_bench("Tease")
  tab.click("Look")
  tab.type("Turn the root ball", "180")
  tab.click("Tease and trim")
  expect roots_left_of_the_pot(tab) == 0
  press_canvas(tab, 200.0, 400.0)
  for step in 1..=12 { tab.point_at(css("canvas"), 200.0 - 12.0 * F64(step), 400.0) }
  expect roots_left_of_the_pot(tab) > 0
}

fn roots_left_of_the_pot(tab: BrowserTab) -> Int {
  count_pixels(tab, (125.0, 340.0), (125.0, 460.0), color => color.r > 90 and color.r > color.b)
}

test "a snip that's interrupted cuts nothing" {
  tab = at_the_bench("Snip")
  draw_blade_under_stem(tab)
  tab.press("escape")
  tab.pointer_up()
  tab.finger_down(css("canvas"), 100.0, 190.0)
  tab.finger_move(css("canvas"), 800.0, 190.0)
  tab.cancel_touch()
  draw_blade_under_stem(tab)
  tab.press("ctrl+z")
  tab.pointer_up()
  expect figures(tab)[1] == "100%" and tab.is_disabled("Undo")
}

test "a click snips the root that's under it, and one in the air does nothing" {
  tab = at_the_bench("Snip")
  press_canvas(tab, 30.0, 650.0)
  tab.pointer_up()
  expect tab.is_disabled("Undo")
  press_canvas(tab, 450.0, 190.0)
  tab.pointer_up()
  expect tab.is_enabled("Undo") and figures(tab)[1] is not ("100%" | "0%")
}

test "teasing stops roots circling without losing any, and a stroke is one step to undo" {
  tab = at_the_bench("Tease")
  before = figures(tab)
  press_canvas(tab, 260.0, 450.0)
  for step in 1..=6 { tab.point_at(css("canvas"), 260.0 - 20.0 * F64(step), 450.0) }
  tab.pointer_up()
  expect figures(tab)[..2] == before[..2] and figures(tab)[2] < before[2]
  tab.click("Undo")
  expect figures(tab) == before and tab.is_disabled("Undo")
}

// How many millimeters one piece of work draws Lily's roots below the floor of her bowl.
fn drawn_down(is_repotted: Bool, is_by_hand: Bool) -> F64 {
  tab = open_page()
  click_each(tab, ["Lily", "Tip it out"])
  if is_repotted { click_each(tab, ["New pot", "Small", "Repot", "Tip it out"]) }

  tab.click("Tease and trim")
  wait(400ms)
  if is_by_hand {
    press_canvas(tab, 450.0, 450.0)
    for step in 1..=6 { tab.point_at(css("canvas"), 450.0, 450.0 + 25.0 * F64(step)) }
    tab.pointer_up()
  } else {
    tab.click("Loosen all round")
  }

  click_each(tab, ["New pot", "Classic", "Large", "Repot"])
  (_, depth) = grooming.extent(saved_ball(tab))
  close_and_forget(tab)
  depth - 54.0
}

test "roots from an earlier pot give less, by hand or by the button" {
  set_time_limit(5m)
  is_by_hand = each(true, false)
  (woody, young) = (drawn_down(true, is_by_hand), drawn_down(false, is_by_hand))
  expect 0.0 < woody < young / 2.0
}

test "a trim lasts once the plant is back in its pot" {
  tab = at_the_bench("Turn")
  expect tab.is_disabled("Cut out the rot")
  tab.click("Slice off the bottom")
  trimmed = figures(tab)
  expect trimmed[1] != "100%"
  tab.click("Slide it back in")
  tab.click("Tip it out")
  expect figures(tab) == trimmed and text_of(tab, ".pots b") == "70 days | 77 days"
}

test "loosened roots aren't trimmed to fit the old pot without asking" {
  tab = at_the_bench("Turn")
  tab.click("Loosen all round")
  expect figures(tab)[1..3] == ["100%", "0%"]
  tab.click("Slide it back in")
  tab.click("Cancel")
  expect figures(tab)[1] == "100%"
  tab.click("Slide it back in")
  tab.click("Trim and slide in")
  tab.click("Tip it out")
  expect figures(tab)[1] != "100%" and figures(tab)[2] == "0%"
}

test "a drowned plant shows yellow leaves, and its rot can be cut out" {
  set_time_limit(120s)
  tab = open_page()
  tab.click("Lily")
  start_drowning(tab)
  click_each(tab, ["A week", "A week"])
  wait(4s)
  expect tab.has_text(css(".clues"), "Old leaves are yellowing.")
  tab.click("Tip it out")
  tab.click("Tease and trim")
  before = figures(tab)
  expect before[3] != "0%" and tab.has_text(css(".findings"), "Rot.")
  tab.click("Cut out the rot")
  expect figures(tab)[3] == "0%" and figures(tab)[0] == before[0]
}
