import test_tabs { css, wait }
import ./helpers { open_page }

with test_tabs

test "the welcome goes once a plant has been tipped out, and help can be had at any time" {
  tab = open_page()
  expect tab.count(css(".welcome")) == 1
  tab.click("Tip it out")
  tab.click("How to play")
  expect tab.is_visible("Things to try")
  tab.click("Back to the plants")
  tab.click("Slide it back in")
  expect tab.count(css(".welcome")) == 0 and not tab.is_visible("Things to try")
}

test "a picture is saved under the plant's name" {
  tab = open_page()
  tab.click("Save a picture")
  expect test_tabs.becomes_true(5s, () => tab.downloads().size == 1)
  picture = tab.downloads()[0]
  expect picture.name == "Old Penny, day 1.png" and picture.body[1..4] == "PNG".bytes
}

test "every screen fits a phone" {
  tab = open_page()
  tab.resize(360, 740)
  for button in ["Old Penny", "Tip it out", "Tease and trim", "New pot"] {
    tab.click(button)
    bar = tab.bounding_box(css(".bar"))
    expect bar.x >= 0.0 and bar.x + bar.width <= 360.0
    expect not tab.overflows_horizontally(css("html"))
      and not tab.overflows_horizontally(css(".sheet"))
  }
}

test "nothing that's done at random breaks the page" {
  set_time_limit(5m)
  tab = open_page()
  tab.run_random_steps(60)
  wait(1s)
}
