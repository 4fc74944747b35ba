// The leaves give warning of rot, since the verdict can't be seen until the plant is tipped out.
import test_tabs { BrowserTab, css, wait }
import ./helpers { open_page, saved_sill, text_of }

with test_tabs

const yellowing = "Old leaves are yellowing."
const content = "The leaves are firm and green."

fn clues(tab: BrowserTab) -> List<Text> { tab.texts(css(".clues strong")) }

fn wait_a_day(tab: BrowserTab) {
  tab.click("Wait a day")
  wait(250ms)
}

// The figure for "Rotten", and whether the verdict has Rot.
fn rot_found(tab: BrowserTab) -> (Text, Bool) {
  tab.click("Tip it out")
  found = (copy tab.texts(css(".figures dd"))[3], tab.texts(css(".findings strong")).has("Rot."))
  tab.click("Slide it back in")
  found
}

// The chosen plant's routine has to be on already.
fn set_routine(tab: BrowserTab, ml: Int, how_often: Str, empties_saucer: Bool) {
  tab.click("Above")
  tab.type("How much to pour", "{ml}")
  tab.type("How often", how_often)
  switch = "Empty the saucer between waterings"
  if tab.is_checked(switch) != empties_saucer { tab.click(switch) }
}

test "Monty's leaves are yellow for as long as he has Rot, and are green again once it's cut out" {
  set_time_limit(5m)
  tab = open_page()
  tab.click("Monty")
  set_routine(tab, 600, "every day", false)
  for _ in 0..9 { wait_a_day(tab) }
  expect rot_found(tab) == ("3%", true) and clues(tab) == [yellowing]
  for _ in 10..31 {
    wait_a_day(tab)
    expect clues(tab) == [yellowing]
  }

  expect text_of(tab, ".date strong") == "Day 31"
  expect saved_sill(tab).residents[2].plant.foliage.leaves.size == 9

  for label in ["Tip it out", "Tease and trim", "Cut out the rot", "New pot", "Long tom", "Large"] {
    tab.click(label)
  }

  for layer in ["Top", "Upper", "Lower", "Bottom"] { tab.click("{layer} layer: Bark") }
  tab.click("Repot")
  set_routine(tab, 200, "every 3 days", true)
  expect clues(tab) == [yellowing]
  for _ in 0..28 { wait_a_day(tab) }
  expect clues(tab) == [content] and not rot_found(tab).1
}

test "on his own routine, Monty has no rot and no yellow" {
  set_time_limit(120s)
  tab = open_page()
  tab.click("Monty")
  for _ in 0..30 {
    wait_a_day(tab)
    expect clues(tab) == [content]
  }

  expect rot_found(tab) == ("0%", false)
}

test "Old Penny's leaves tell of her rot as well as her tight pot" {
  set_time_limit(120s)
  tab = open_page()
  tab.click("Repeat this")
  set_routine(tab, 600, "every day", false)
  for _ in 0..5 { wait_a_day(tab) }
  expect rot_found(tab).1 and clues(tab) == [yellowing, "New leaves are small and pale."]
}
