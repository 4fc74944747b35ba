import test_tabs { BrowserTab, css, wait }
import ../helpers { click_each, figures, figures_of_halves, open_and_click, press_canvas, text_of }

with test_tabs

test "Undo has 30 steps, and each stroke of teasing is one" {
  set_time_limit(5m)
  tab = open_and_click(["Tip it out", "Tease and trim", "Slice off the bottom"])
  expect figures(tab)[0] == "26.1 m"
  wait(400ms)
  for _ in 0..30 {
    press_canvas(tab, 450.0, 400.0)
    tab.point_at(css("canvas"), 460.0, 400.0)
    tab.pointer_up()
  }

  for _ in 0..30 {
    expect tab.is_enabled("Undo")
    tab.click("Undo")
  }

  expect tab.is_disabled("Undo") and figures(tab)[0] == "26.1 m"
}

test "Undo can't bring one plant's roots to another" {
  tab = open_and_click(["Tip it out", "Tease and trim"])
  click_each(tab, ["Slice off the bottom", "Slice off the bottom", "Undo", "Slide it back in"])
  click_each(tab, ["Lily", "Tip it out", "Tease and trim"])
  before = figures(tab)
  expect tab.is_disabled("Undo") and tab.is_disabled("Redo")
  tab.press(each("ctrl+z", "ctrl+shift+z"))
  expect figures(tab) == before
}

test "Undo takes back a half's trim, and earlier work waits until it's called off" {
  set_time_limit(120s)
  tab = open_and_click(["Tip it out", "Tease and trim", "Slice off the bottom", "Divide"])
  sliced = figures_of_halves(tab)
  click_each(tab, ["Divide the ball", "Small", "Trim to fit"])
  trimmed = figures_of_halves(tab)
  for _ in 0..2 { tab.press("ctrl+z") }
  expect trimmed != sliced and figures_of_halves(tab) == sliced and tab.is_disabled("Undo")
  tab.click("Redo")
  expect figures_of_halves(tab) == trimmed
  tab.type("Turn the root ball", "120")
  tab.click("Call it off")
  expect figures_of_halves(tab) == sliced and tab.value("Turn the root ball") == "0"
  tab.click("Undo")
  expect figures_of_halves(tab) == "9.2 m | 6 | 19.1 m | 12"
  tab.click("Divide the ball")
  expect tab.is_disabled("Undo") and tab.is_enabled("Pot both")
}

fn has_no_steps(tab: BrowserTab) -> Bool { tab.is_disabled("Undo") and tab.is_disabled("Redo") }

test "calling off a division brings back the ball's Redo, and the next one starts afresh" {
  set_time_limit(120s)
  tab = open_and_click(["Tip it out", "Tease and trim", "Slice off the bottom", "Undo"])
  click_each(tab, ["Divide", "Divide the ball"])
  expect has_no_steps(tab)
  tab.type("Name of the new plant", "Tuppence")
  click_each(tab, ["New plant", "Classic", "Trim to fit", "Undo", "Call it off", "Redo"])
  expect tab.texts(css(".halves dd:first-of-type b")) == ["8.8 m", "17.2 m"]
  tab.click("Divide the ball")
  expect tab.value("Name of the new plant") == "" and has_no_steps(tab)
  expect text_of(tab, "[aria-selected=true]") == "Old plant"
  tab.click("Pot both")
  expect text_of(tab, "h2") == "Pilea" and tab.has_text(css(".about"), "medium glazed belly jar")
}
