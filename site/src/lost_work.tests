// No cutting, trim, repotting or division is lost without a word.
import test_tabs { BrowserTab, css, wait }
import ./helpers { click_each, open_page, saved_elsewhere, text_of }

with test_tabs

const key = "time-to-repot"
const dropped = "Old Penny was changed in another tab, so your work on its roots was dropped."

fn notices(tab: BrowserTab) -> Text { text_of(tab, ".toast") }

fn ready_to_repot() -> BrowserTab {
  tab = open_page()
  click_each(tab, ["Tip it out", "Tease and trim", "Slice off the bottom", "New pot"])
  tab
}

test "a repotting outlasts an unheard watering of another plant, and keeps it" {
  set_time_limit(120s)
  tab = ready_to_repot()
  tab.store(:local, key, saved_elsewhere(["Lily", "Pour 90 ml"]), is_heard: false)
  tab.click("Repot")
  expect notices(tab).contains("Old Penny has a new pot.") and tab.count(css(".toast")) == 1
  tab.reload()
  tab.click("Lily")
  expect text_of(tab, ".last-watered") == "Watered today"
  tab.click("Old Penny")
  expect text_of(tab, ".about").contains("in a large")
  tab.click("Tip it out")
  expect tab.texts(css(".figures dd"))[0] == "26.1 m"
}

test "a repotting after an unheard day is dropped, and the player is told that and nothing else" {
  set_time_limit(120s)
  tab = ready_to_repot()
  tab.store(:local, key, saved_elsewhere(["Wait a day"]), is_heard: false)
  tab.click("Repot")
  expect notices(tab).contains(dropped) and tab.count(css(".toast")) == 1
  expect text_of(tab, ".date strong") == "Day 2" and text_of(tab, ".about").contains("in a medium")
}

test "a repotting that a day's save lands on top of is said to be lost" {
  set_time_limit(120s)
  tab = ready_to_repot()
  theirs = saved_elsewhere(["Wait a day"])
  tab.click("Repot")
  tab.store(:local, key, theirs)
  expect notices(tab).contains("Old Penny's repotting was lost")
  expect text_of(tab, ".date strong") == "Day 2" and text_of(tab, ".about").contains("in a medium")
}
