import test_tabs { BrowserTab, css, wait }
import ../helpers { click_each, count_pixels, open_page, press_canvas, text_of }

with test_tabs

fn dividing(name: Str) -> BrowserTab {
  tab = open_page()
  click_each(tab, [name, "Tip it out", "Divide"])
  tab
}

// The meters and the leaves of the old plant, and then of the new.
fn figures(tab: BrowserTab) -> Text { text_of(tab, ".halves b") }

// How many of 40 pixels down a line of the picture have a root in them.
fn roots_at(tab: BrowserTab, x: F64) -> Int {
  count_pixels(tab, (x, 300.0), (x, 560.0), color => color.r > 70)
}

test "the halves follow the ball as it's turned, by the slider or by a drag" {
  tab = dividing("Monty")
  expect text_of(tab, ".halves dt") == "Monty | New plant"
  expect figures(tab) == "12.4 m | 5 | 1.4 m | 2"
  tab.type("Turn the root ball", "90")
  expect figures(tab) == "6.9 m | 4 | 6.8 m | 3"
  tab.type("Turn the root ball", "0")
  wait(400ms)
  press_canvas(tab, 800.0, 400.0)
  tab.point_at(css("canvas"), 210.0, 400.0)
  tab.pointer_up()
  expect figures(tab) == "1.4 m | 2 | 12.4 m | 5"
}

test "the picture has the halves apart, with the new plant's on the right" {
  set_time_limit(120s)
  tab = dividing("Monty")
  expect roots_at(tab, 170.0) > 5 and roots_at(tab, 450.0) == 0 and roots_at(tab, 570.0) == 0
  tab.type("Turn the root ball", "-180")
  expect roots_at(tab, 730.0) > 5 and roots_at(tab, 450.0) == 0 and roots_at(tab, 330.0) == 0
}

test "earlier trimming counts, and so does undoing it" {
  tab = dividing("Old Penny")
  click_each(tab, ["Tease and trim", "Slice off the bottom"])
  whole = tab.texts(css(".figures dd"))[0]
  tab.click("Divide")
  meters = [whole, tab.texts(css(".halves b"))[0], tab.texts(css(".halves b"))[2]].map(text => {
    text.replace(" m", "").to_float() else panic("that's a number of meters")
  })

  expect meters[0] < 27.0 and (meters[1] + meters[2] - meters[0]).abs() < 0.15
  tab.click("Undo")
  expect figures(tab) == "9.2 m | 6 | 19.1 m | 12"
}

test "a plant with two leaves is refused" {
  set_time_limit(120s)
  tab = open_page()
  for _ in 0..60 {
    tab.click("Wait a day")
    wait(400ms)
  }

  expect text_of(tab, ".date strong") == "Day 61"
  click_each(tab, ["Lily", "Tip it out", "Divide"])
  expect text_of(tab, ".fit") == "Too few leaves. Dividing takes 4, and it has 2."
  expect tab.is_disabled("Divide the ball")
}
