import test_tabs { css, wait }
import ./helpers { open_page }

with test_tabs

test "the welcome goes once a plant has been tipped out, and help can be had at any time" {
  tab = open_page()
  expect tab.count(css(".welcome")) == 1
  tab.click("Tip it out")
  tab.click("How to play")
  expect tab.is_visible("Things to try") and tab.is_visible("Divide it")
  expect tab.is_visible("Pinch off spoiled leaves")
  tab.click("Back to the plants")
  tab.click("Slide it back in")
  expect tab.count(css(".welcome")) == 0 and not tab.is_visible("Things to try")
}

test "a picture is saved under the plant's name" {
  tab = open_page()
  tab.click("Save a picture")
  expect test_tabs.becomes_true(5s, () => tab.downloads().size == 1)
  picture = tab.downloads()[0]
  expect picture.name == "Old Penny, day 1.png" and picture.body[1..4] == "PNG".bytes
}

test "nothing that's done at random breaks the page" {
  set_time_limit(5m)
  tab = open_page()
  tab.run_random_steps(60)
  wait(1s)
}
