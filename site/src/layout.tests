// On any screen, no control is cut off, and none covers the chosen plant's pot or its saucer.
import test_tabs { BrowserTab, TestColor, css, wait }
import ./helpers {
  click_each, open_page, open_touch_screen, save_of, saved_sill, store_save, text_of,
}
import ./rules/helpers as rule_helpers
import ./rules/pot
import ./rules/sill { Resident, Sill }

with test_tabs

test "every screen fits a phone" {
  tab = open_page()
  tab.resize(360, 740)
  for button in [
    "Old Penny", "Tip it out", "Tease and trim", "New pot", "Divide", "Divide the ball",
  ] {
    tab.click(button)
    bar = tab.bounding_box(css(".bar"))
    expect bar.x >= 0.0 and bar.x + bar.width <= 360.0
    expect not tab.overflows_horizontally(css("html"))
      and not tab.overflows_horizontally(css(".sheet"))
  }
}

// Whether each element that `parts` matches is wholly between the left and right of `whole`.
fn are_within(tab: BrowserTab, parts: Str, whole: Str) -> Bool {
  outer = tab.bounding_box(css(whole))
  boxes = tab.bounding_boxes(css(parts))
  not boxes.is_empty()
    and boxes.all(box => outer.x <= box.x and box.x + box.width <= outer.x + outer.width)
}

test "time can be passed and stopped on an upright tablet" {
  tab = open_page()
  tab.resize(768, 1024)
  expect are_within(tab, ".bar button", ".stage")
}

test "all five plants have a tab that can be seen" {
  tab = open_page()
  for _ in 0..2 { click_each(tab, ["Pot up a cutting", "Put it on the sill"]) }
  expect are_within(tab, "[role=tab]", ".panel")
}

test "no control is cut off on any screen, at any width" {
  set_time_limit(5m)
  tab = open_page()
  for name in ["Wilhelmina Wandering", "Bartholomew the Bold"] {
    tab.click("Pot up a cutting")
    tab.type("Name", name)
    tab.click("Put it on the sill")
  }

  for screen in ["Old Penny", "Tip it out", "Tease and trim", "New pot", "Divide"] {
    tab.click(screen)
    for width in [320, 360, 480, 600, 760, 761, 820, 880, 1024] {
      tab.resize(width, 800)
      expect are_within(tab, ".stage button, .stage input, .hint", ".stage")
      expect are_within(tab, ".panel button, .panel input, .panel select", ".panel")
    }
  }
}

test "no control is cut off while two halves are being potted, at any width" {
  set_time_limit(120s)
  tab = open_page()
  click_each(tab, ["Tip it out", "Divide", "Divide the ball", "Small", "New plant", "Small"])
  for width in [320, 480, 760, 761, 1024] {
    tab.resize(width, 640)
    expect are_within(tab, ".stage button, .stage input, .hint", ".stage")
    expect are_within(tab, ".panel button, .panel input, .halves dd", ".panel")
    footer = tab.bounding_box(css(".panel > footer"))
    expect footer.y + footer.height <= 640.5 and tab.bounding_box(css(".sheet")).height > 100.0
  }
}

const stride = 3.0

// The colors down the middle of the canvas, once this is the save.
fn colors_down(tab: BrowserTab, save: Str) -> List<TestColor> {
  store_save(tab, save)
  wait(400ms)
  box = tab.bounding_box(css("canvas"))
  List.filled_by((box.height / stride).to_int_clamped(0, 1000), row => {
    tab.color_at(css("canvas"), box.width / 2.0, stride * F64(row))
  })
}

// The top of the chosen pot and the foot of its saucer, which are all that its finish changes.
fn extent_of_pot(tab: BrowserTab, sill: Sill) -> (F64, F64) {
  text = save_of(sill)
  clay = colors_down(tab, text.replace(`"glazed"`, `"clay"`))
  glazed = colors_down(tab, text.replace(`"clay"`, `"glazed"`))
  rows = List.filled_by(clay.size, row => Int(row)).filter(row => clay[row] != glazed[row])
  (stride * F64(rows[0]), stride * F64(rows[rows.size - 1]))
}

fn expect_a_clear_saucer(tab: BrowserTab, sill: Sill) {
  (top, foot) = extent_of_pot(tab, sill)
  header = tab.bounding_box(css(".stage > header"))
  expect header.y + header.height < top
  expect tab.bounding_boxes(css(".overlay > *")).all(box => foot < box.y)
  tab.finger_down(css("canvas"), tab.bounding_box(css("canvas")).width / 2.0, foot - stride)
  wait(450ms)
  expect text_of(tab, ".overlay .hint").ends_with("ml into the saucer")
  tab.finger_up()
}

test "on a small phone, each saucer can be seen and held, and a month can be begun and stopped" {
  set_time_limit(5m)
  (width, height) = each((375, 667), (360, 640), (320, 568))
  tab = open_touch_screen(width, height)
  tab.tap("Repeat this")
  sill = saved_sill(tab)
  for name in ["Lily", "Old Penny", "Monty"] {
    tab.tap(name)
    expect_a_clear_saucer(tab, sill)
  }

  tab.tap("A month")
  wait(250ms)
  tab.tap("Stop")
  wait(5s)
  expect text_of(tab, ".date strong") == "Day 4"
}

test "on any upright touch screen, the tallest, widest and smallest pots and their saucers show" {
  set_time_limit(10m)
  (width, height) =
    each((320, 568), (390, 600), (390, 844), (560, 568), (760, 800), (761, 1000), (1024, 1366))

  tab = open_touch_screen(width, height)
  for (shape, girth) in [(pot.Shape.long_tom, pot.Girth.large), (:bowl, :large), (:bowl, :small)] {
    potted = Resident("Test", :monstera, 1, rule_helpers.plain_pot(shape: shape, girth: girth))

    // A long date makes the bar wider.
    expect_a_clear_saucer(tab, Sill { day: 10_000, residents: [potted] })
  }
}
