import test_tabs { BrowserTab, css, wait }
import ../helpers {
  clues, content, count_pixels, drooping, open_page, press_canvas, stunted, text_of,
}
import ../rules/hand_me_downs

with test_tabs

// Lily's leaves reach this high only when they stand up.
fn high_leaves(tab: BrowserTab) -> Int {
  count_pixels(
    tab,
    (350.0, 200.0),
    (550.0, 200.0),
    color => color.g < 170 and color.g > color.r + 25,
  )
}

fn saucer_water(tab: BrowserTab) -> Int {
  count_pixels(tab, (325.0, 580.0), (325.0, 630.0), color => color.b > color.r + 50)
}

test "a drooping plant perks up the day after it's watered" {
  set_time_limit(120s)
  tab = open_page()
  expect clues(tab) == [stunted]
  tab.click("Lily")
  expect clues(tab) == [drooping] and high_leaves(tab) == 0
  tab.click("Above")
  tab.type("How much to pour", "150")
  tab.click("Pour 150 ml")
  expect text_of(tab, ".last-watered") == "Watered today"
  tab.click("Wait a day")
  wait(1s)
  expect clues(tab) == [content] and high_leaves(tab) > 3
  expect text_of(tab, ".last-watered") == "Watered 1 day ago"
}

test "water from below stands in the saucer until it's emptied" {
  set_time_limit(120s)
  tab = open_page()
  tab.click("Lily")
  tab.click("Pour 90 ml")
  expect saucer_water(tab) > 3
  tab.click("Empty saucer (90 ml)")
  expect tab.is_disabled("The saucer is dry") and saucer_water(tab) == 0
}

test "holding the pointer on the saucer pours until it's let go" {
  tab = open_page()
  press_canvas(tab, 450.0, 630.0)
  wait(950ms)
  expect text_of(tab, ".hint") == "100 ml into the saucer"
  tab.pointer_up()
  wait(1s)
  expect tab.is_visible("Empty saucer (100 ml)")
}

test "a pour stops when its touch is canceled, or another plant is chosen" {
  tab = open_page()
  tab.finger_down(css("canvas"), 450.0, 630.0)
  wait(150ms)
  tab.cancel_touch()
  wait(1s)
  expect tab.is_visible("Empty saucer (20 ml)")

  press_canvas(tab, 450.0, 630.0)
  tab.press_in("Old Penny", "left")
  wait(1s)
  expect text_of(tab, "h2") == "Lily" and tab.is_visible("The saucer is dry")
}

test "a pour stops when the plant is tipped out" {
  tab = open_page()
  tab.finger_down(css("canvas"), 450.0, 630.0)
  wait(150ms)
  tab.click("Tip it out")
  wait(1s)
  tab.finger_up()
  tab.click("Slide it back in")
  expect tab.is_visible("Empty saucer (20 ml)")
}

test "a press on a neighbor chooses it without watering it" {
  tab = open_page()
  press_canvas(tab, 20.0, 600.0)
  wait(1s)
  tab.pointer_up()
  expect text_of(tab, "h2") == "Lily" and text_of(tab, ".last-watered") != "Watered today"
}

test "waits add up, and Stop ends them all" {
  tab = open_page()
  tab.click("Repeat this")
  tab.click("A week")
  tab.click("Wait a day")
  wait(5s)
  expect text_of(tab, ".date") == "Day 9 spring"
  tab.click("A month")
  tab.click("A month")
  wait(250ms)
  tab.click("Stop")
  wait(9s)
  expect text_of(tab, ".date") == "Day 12 spring"
}

test "waiting ends on the day that a plant with no routine begins to droop" {
  set_time_limit(120s)
  var penny = copy hand_me_downs.first_sill().residents[1].plant, day = 1
  while penny.foliage.turgor >= 75 {
    penny.pass_day()
    day += 1
  }

  tab = open_page()
  tab.click("A month")
  tab.click("A month")
  wait(4s)
  expect tab.is_visible("Old Penny has begun to droop.") and tab.is_disabled("Stop")
  expect text_of(tab, ".date") == "Day {day} spring"
}

test "a routine waters while time passes" {
  tab = open_page()
  tab.click("Pour 280 ml")
  tab.click("Repeat this")
  tab.type("How often", "every 5 days")
  tab.click("A week")
  wait(3s)
  expect text_of(tab, ".last-watered") == "Watered 2 days ago"
}
