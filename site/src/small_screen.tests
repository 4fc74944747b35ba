// Nothing that lies over the picture covers the chosen plant's pot or its saucer.
import test_tabs { BrowserTab, TestColor, css, wait }
import ./helpers { open_touch_screen, save_of, saved_sill, store_save, text_of }
import ./rules/helpers as rule_helpers
import ./rules/pot
import ./rules/sill { Resident, Sill }

with test_tabs

const stride = 3.0

// The colors down the middle of the canvas, once this is the save.
fn colors_down(tab: BrowserTab, save: Str) -> List<TestColor> {
  store_save(tab, save)
  wait(400ms)
  box = tab.bounding_box(css("canvas"))
  List.filled_by((box.height / stride).to_int_clamped(0, 1000), row => {
    tab.color_at(css("canvas"), box.width / 2.0, stride * F64(row))
  })
}

// The top of the chosen pot and the foot of its saucer, which are all that its finish changes.
fn extent_of_pot(tab: BrowserTab, sill: Sill) -> (F64, F64) {
  text = save_of(sill)
  clay = colors_down(tab, text.replace(`"glazed"`, `"clay"`))
  glazed = colors_down(tab, text.replace(`"clay"`, `"glazed"`))
  rows = List.filled_by(clay.size, row => Int(row)).filter(row => clay[row] != glazed[row])
  (stride * F64(rows[0]), stride * F64(rows[rows.size - 1]))
}

fn expect_a_clear_saucer(tab: BrowserTab, sill: Sill) {
  (top, foot) = extent_of_pot(tab, sill)
  header = tab.bounding_box(css(".stage > header"))
  expect header.y + header.height < top
  expect tab.bounding_boxes(css(".overlay > *")).all(box => foot < box.y)
  tab.finger_down(css("canvas"), tab.bounding_box(css("canvas")).width / 2.0, foot - stride)
  wait(450ms)
  expect text_of(tab, ".overlay .hint").ends_with("ml into the saucer")
  tab.finger_up()
}

test "on a small phone, each saucer can be seen and held, and a month can be begun and stopped" {
  set_time_limit(5m)
  (width, height) = each((375, 667), (360, 640), (320, 568))
  tab = open_touch_screen(width, height)
  tab.tap("Repeat this")
  sill = saved_sill(tab)
  for name in ["Lily", "Old Penny", "Monty"] {
    tab.tap(name)
    expect_a_clear_saucer(tab, sill)
  }

  tab.tap("A month")
  wait(250ms)
  tab.tap("Stop")
  wait(5s)
  expect text_of(tab, ".date strong") == "Day 4"
}

test "on any upright touch screen, the tallest, widest and smallest pots and their saucers show" {
  set_time_limit(10m)
  (width, height) =
    each((320, 568), (390, 600), (390, 844), (560, 568), (760, 800), (761, 1000), (1024, 1366))

  tab = open_touch_screen(width, height)
  for (shape, girth) in [(pot.Shape.long_tom, pot.Girth.large), (:bowl, :large), (:bowl, :small)] {
    potted = Resident("Test", :monstera, 1, rule_helpers.plain_pot(shape: shape, girth: girth))

    // A long date makes the bar wider.
    expect_a_clear_saucer(tab, Sill { day: 10_000, residents: [potted] })
  }
}
