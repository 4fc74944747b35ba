// The leaves give warning of rot, since the verdict can't be seen until the plant is tipped out.
import test_tabs { BrowserTab, css }
import ./helpers {
  click_each, clues, content, figures, open_page, saved_sill, saved_text, set_routine,
  start_drowning, store_save, stunted, text_of, wait_days, yellowing,
}
import ./paint/leaves { yellow_points }

with test_tabs

// The figure for "Rotten", and whether the verdict has Rot.
fn rot_found(tab: BrowserTab) -> (Text, Bool) {
  tab.click("Tip it out")
  found = (copy figures(tab)[3], tab.texts(css(".findings strong")).has("Rot."))
  tab.click("Slide it back in")
  found
}

test "Monty's leaves are yellow for as long as he has Rot, and are green again once it's cut out" {
  set_time_limit(5m)
  tab = open_page()
  click_each(tab, ["Monty", "Above"])
  start_drowning(tab)
  expect yellow_points(tab) == 0
  wait_days(tab, 9)
  expect rot_found(tab) == ("3%", true) and clues(tab) == [yellowing] and yellow_points(tab) >= 10
  for _ in 10..31 {
    wait_days(tab, 1)
    expect clues(tab) == [yellowing]
  }

  expect text_of(tab, ".date strong") == "Day 31"
  expect saved_sill(tab).residents[2].plant.foliage.leaves.size == 9

  click_each(tab, [
    "Tip it out", "Tease and trim", "Cut out the rot", "New pot", "Long tom", "Large",
  ])
  for layer in ["Top", "Upper", "Lower", "Bottom"] { tab.click("{layer} layer: Bark") }
  tab.click("Repot")
  set_routine(tab, 200, "every 3 days")
  expect clues(tab) == [yellowing]
  wait_days(tab, 28)
  expect clues(tab) == [content] and not rot_found(tab).1
}

test "on his own routine, Monty has no rot and no yellow" {
  set_time_limit(120s)
  tab = open_page()
  tab.click("Monty")
  for _ in 0..30 {
    wait_days(tab, 1)
    expect clues(tab) == [content]
  }

  expect rot_found(tab) == ("0%", false)
}

test "Old Penny's leaves tell of her rot as well as her tight pot" {
  set_time_limit(120s)
  tab = open_page()
  start_drowning(tab)
  wait_days(tab, 5)
  expect rot_found(tab).1 and clues(tab) == [yellowing, stunted]
}

test "the leaves of an older save catch up with its rot on the next day, or after the bench" {
  set_time_limit(120s)
  tab = open_page()
  start_drowning(tab)
  wait_days(tab, 5)
  text = saved_text(tab)
  older = text.replace(`"warning":0,`, "").replace(`"warning":60,`, "")
  expect not older.contains("warning")
  store_save(tab, older)
  tab.reload()
  expect text_of(tab, ".date strong") == "Day 6" and not clues(tab).has(yellowing)
  if each(true, false) { wait_days(tab, 1) } else { expect rot_found(tab).1 }
  expect clues(tab).has(yellowing)
}

const to_divide: List<Text> = ["Divide", "Divide the ball", "Pot both"]

test "both halves of a rotten ball give warning at once, unless the rot has been cut out" {
  set_time_limit(5m)
  tab = open_page()
  tab.click("Monty")
  start_drowning(tab)
  wait_days(tab, 12)
  tab.click("Tip it out")
  is_cut_out = each(false, true)
  if is_cut_out { click_each(tab, ["Tease and trim", "Cut out the rot"]) }
  click_each(tab, to_divide)
  expect text_of(tab, ".date strong") == "Day 13" and text_of(tab, "h2") == "Monstera"
  expect clues(tab) == [if is_cut_out { content } else { yellowing }]
  tab.click("Monty")
  expect clues(tab) == [yellowing]
  expect saved_sill(tab).residents[2..].map(it => it.plant.foliage.leaves.size) == [5, 2]
}

test "a plant that has just been divided can't be pinched until its rot is hidden" {
  set_time_limit(120s)
  tab = open_page()
  tab.click("Lily")
  wait_days(tab, 4)
  tab.click("Above")
  start_drowning(tab, ml: 400)
  wait_days(tab, 7)
  tab.click("Tip it out")
  click_each(tab, to_divide)
  click_each(tab, ["Lily", css(".clues + button")])
  expect text_of(tab, ".date strong") == "Day 12" and tab.is_disabled("Nothing to pinch off")
  expect clues(tab).has(yellowing) and rot_found(tab) == ("33%", true)
}
