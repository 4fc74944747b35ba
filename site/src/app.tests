import test_tabs { BrowserTab, css, wait }
import ./helpers { click_each, open_page }

with test_tabs

test "the welcome goes once a plant has been tipped out, and help can be had at any time" {
  tab = open_page()
  expect tab.count(css(".welcome")) == 1
  tab.click("Tip it out")
  tab.click("How to play")
  expect tab.is_visible("Things to try") and tab.is_visible("Divide it")
  expect tab.is_visible("Pinch off spoiled leaves")
  tab.click("Back to the plants")
  tab.click("Slide it back in")
  expect tab.count(css(".welcome")) == 0 and not tab.is_visible("Things to try")
}

test "a picture is saved under the plant's name" {
  tab = open_page()
  tab.click("Save a picture")
  expect test_tabs.becomes_true(5s, () => tab.downloads().size == 1)
  picture = tab.downloads()[0]
  expect picture.name == "Old Penny, day 1.png" and picture.body[1..4] == "PNG".bytes
}

test "every screen fits a phone" {
  tab = open_page()
  tab.resize(360, 740)
  for button in [
    "Old Penny", "Tip it out", "Tease and trim", "New pot", "Divide", "Divide the ball",
  ] {
    tab.click(button)
    bar = tab.bounding_box(css(".bar"))
    expect bar.x >= 0.0 and bar.x + bar.width <= 360.0
    expect not tab.overflows_horizontally(css("html"))
      and not tab.overflows_horizontally(css(".sheet"))
  }
}

// Whether each element that `parts` matches is wholly between the left and right of `whole`.
fn are_within(tab: BrowserTab, parts: Str, whole: Str) -> Bool {
  outer = tab.bounding_box(css(whole))
  boxes = tab.bounding_boxes(css(parts))
  not boxes.is_empty()
    and boxes.all(box => outer.x <= box.x and box.x + box.width <= outer.x + outer.width)
}

test "time can be passed and stopped on an upright tablet" {
  tab = open_page()
  tab.resize(768, 1024)
  expect are_within(tab, ".bar button", ".stage")
}

test "all five plants have a tab that can be seen" {
  tab = open_page()
  for _ in 0..2 { click_each(tab, ["Pot up a cutting", "Put it on the sill"]) }
  expect are_within(tab, "[role=tab]", ".panel")
}

test "no control is cut off on any screen, at any width" {
  set_time_limit(5m)
  tab = open_page()
  for name in ["Wilhelmina Wandering", "Bartholomew the Bold"] {
    tab.click("Pot up a cutting")
    tab.type("Name", name)
    tab.click("Put it on the sill")
  }

  for screen in ["Old Penny", "Tip it out", "Tease and trim", "New pot", "Divide"] {
    tab.click(screen)
    for width in [320, 360, 480, 600, 760, 761, 820, 880, 1024] {
      tab.resize(width, 800)
      expect are_within(tab, ".stage button, .stage input, .hint", ".stage")
      expect are_within(tab, ".panel button, .panel input, .panel select", ".panel")
    }
  }
}

test "no control is cut off while two halves are being potted, at any width" {
  set_time_limit(120s)
  tab = open_page()
  click_each(tab, ["Tip it out", "Divide", "Divide the ball", "Small", "New plant", "Small"])
  for width in [320, 480, 760, 761, 1024] {
    tab.resize(width, 640)
    expect are_within(tab, ".stage button, .stage input, .hint", ".stage")
    expect are_within(tab, ".panel button, .panel input, .halves dd", ".panel")
    footer = tab.bounding_box(css(".panel > footer"))
    expect footer.y + footer.height <= 640.5 and tab.bounding_box(css(".sheet")).height > 100.0
  }
}

test "nothing that's done at random breaks the page" {
  set_time_limit(5m)
  tab = open_page()
  tab.run_random_steps(60)
  wait(1s)
}
