import test_tabs { css, wait }
import ./helpers {
  click_each, clues, content, drooping, figures, names, open_page, stunted, text_of, wait_days,
}

with test_tabs

test "the first game in README.md goes just as it's told" {
  set_time_limit(120s)
  tab = open_page()
  expect names(tab) == "Lily | Old Penny | Monty" and text_of(tab, "h2") == "Old Penny"
  expect text_of(tab, ".clues li").ends_with("The roots have run out of room. Time to repot.")
  tab.click("Tip it out")
  expect figures(tab) == ["28.4 m", "100%", "60%", "0%"]
  expect text_of(tab, ".findings li").starts_with("Pot-bound.")
  click_each(tab, ["Next: tease and trim", "Loosen all round"])
  expect figures(tab)[2] == "0%"
  tab.click("Next: choose a pot")
  expect text_of(tab, ".fit") == "It fits, and the roots would use 57% of the room."
  tab.click("Repot")
  expect tab.is_visible("Old Penny has a new pot. Fresh mix is dry, so water it in.")
  expect tab.has_text(css(".about"), "large glazed belly jar")
  tab.click("Pour 280 ml")
  expect text_of(tab, ".last-watered") == "Watered today" and clues(tab) == [stunted]
  wait_days(tab, 2)
  expect text_of(tab, ".date strong") == "Day 3" and clues(tab) == [content]
  tab.click("Lily")
  expect clues(tab).has(drooping)
}

test "the welcome goes once a plant has been tipped out, and help can be had at any time" {
  tab = open_page()
  expect tab.count(css(".welcome")) == 1
  tab.click("Tip it out")
  tab.click("How to play")
  expect tab.is_visible("Things to try") and tab.is_visible("Divide it")
  expect tab.is_visible("Pinch off spoiled leaves")
  tab.click("Back to the plants")
  tab.click("Slide it back in")
  expect tab.count(css(".welcome")) == 0 and not tab.is_visible("Things to try")
}

test "a picture is saved under the plant's name" {
  tab = open_page()
  tab.click("Save a picture")
  expect test_tabs.becomes_true(5s, () => tab.downloads().size == 1)
  picture = tab.downloads()[0]
  expect picture.name == "Old Penny, day 1.png" and picture.body[1..4] == "PNG".bytes
}

test "nothing that's done at random breaks the page" {
  set_time_limit(5m)
  tab = open_page()
  tab.run_random_steps(60)
  wait(1s)
}
