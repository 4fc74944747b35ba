// Pinching off spoiled leaves, from the panel.
import test_tabs { BrowserTab, css, wait }
import ./helpers {
  click_each, clues, content, drooping, leaves_of, open_on_day, open_page, saved_sill, scorched,
  start_drowning, stored_now, stunted, text_of, wait_days, yellowing,
}
import ./paint/leaves { brown_points, is_brown }

with test_tabs

const nothing = "Nothing to pinch off"

test "drooping, or being small and pale, doesn't spoil a leaf" {
  tab = open_page()
  for (name, clue) in [("Monty", content), ("Old Penny", stunted), ("Lily", drooping)] {
    tab.click(name)
    expect clues(tab) == [clue] and tab.is_disabled(nothing) and text_of(tab, ".spared") == ""
  }

  wait_days(tab, 2)
  expect text_of(tab, ".date strong") == "Day 3" and tab.is_disabled(nothing)
}

test "a press takes the two oldest leaves and nothing else, and is saved at once" {
  set_time_limit(120s)
  tab = open_on_day(4, "Lily")
  (before, leaves) = (saved_sill(tab), leaves_of(tab, "Lily"))
  expect leaves.size == 9 and clues(tab) == [drooping, scorched]
  stored = stored_now(tab)
  tab.click("Pinch off 2 leaves")
  expect stored_now(tab) != stored
  expect clues(tab) == [drooping] and tab.is_disabled(nothing)
  tab.reload()
  expect leaves_of(tab, "Lily") == leaves[2..]
    and saved_sill(tab).residents[1..] == before.residents[1..]
  wait_days(tab, 1)
  expect text_of(tab, ".date strong") == "Day 5" and tab.is_enabled("Pinch off 2 leaves")
}

// The meters of living root, and the account of the water.
fn roots_and_water(tab: BrowserTab) -> List<Text> {
  tab.click("Tip it out")
  found = tab.texts(css(".figures div:first-child dd, .poured, .ledger b"))
  tab.click("Slide it back in")
  found
}

fn revived_lily() -> BrowserTab {
  tab = open_on_day(5, "Lily")
  click_each(tab, ["Repeat this", "A week"])
  wait(3s)
  tab
}

test "a plant that has recovered is content once its old leaves are off" {
  set_time_limit(120s)
  tab = revived_lily()
  before = roots_and_water(tab)
  expect leaves_of(tab, "Lily").size == 10 and clues(tab) == [scorched]
  expect tab.count(css("[aria-selected=true] .dot.clue-scorched")) == 1
  tab.click("Pinch off 4 leaves")
  expect clues(tab) == [content] and tab.count(css("[aria-selected=true] .dot.clue-content")) == 1
  expect leaves_of(tab, "Lily").size == 6 and text_of(tab, ".date strong") == "Day 12"
  expect roots_and_water(tab) == before and before[0] == "7.8 m" and before.size == 6
}

test "pinched leaves don't count when the plant is divided" {
  set_time_limit(120s)
  tab = open_on_day(7, "Lily")
  click_each(tab, ["Pinch off 6 leaves", "Tip it out", "Divide"])
  expect text_of(tab, ".fit") == "Too few leaves. Dividing takes 4, and it has 3."
}

test "only the chosen plant is pinched, and its other clues stay" {
  set_time_limit(120s)
  tab = open_on_day(17, "Old Penny")
  expect leaves_of(tab, "Old Penny").size == 19
  tab.click("Pinch off 2 leaves")
  expect leaves_of(tab, "Old Penny").size == 17 and clues(tab) == [drooping, stunted]
  tab.click("Monty")
  expect leaves_of(tab, "Lily").size == 9 and tab.is_disabled(nothing)
}

fn drowned_monty() -> BrowserTab {
  tab = open_on_day(1, "Monty")
  tab.click("Above")
  start_drowning(tab)
  wait_days(tab, 12)
  tab
}

test "the leaf that warned of rot can be pinched off once the rot has been cut out" {
  set_time_limit(120s)
  tab = drowned_monty()
  click_each(tab, [
    "Repeat this", "Tip it out", "Tease and trim", "Cut out the rot", "New pot", "Repot",
  ])
  wait_days(tab, 2)
  expect text_of(tab, ".date strong") == "Day 15" and leaves_of(tab, "Monty").size == 8
  tab.click("Pinch off 1 leaf")
  expect leaves_of(tab, "Monty").size == 7 and clues(tab) == [content]
}

test "the leaf that warns of rot stays while there's Rot" {
  set_time_limit(120s)
  tab = drowned_monty()
  expect clues(tab) == [yellowing] and tab.is_disabled(nothing)
  expect text_of(tab, ".spared")
    == "The oldest leaf is a warning. It stays until its yellow begins to fade."
  tab.click("Tip it out")
  expect tab.texts(css(".findings strong")).has("Rot.")
}

test "a plant whose leaves are all spoiled keeps the newest two" {
  set_time_limit(120s)
  tab = open_on_day(17, "Lily")
  leaves = leaves_of(tab, "Lily")
  expect leaves.size == 9 and leaves.all(leaf => leaf.scorch >= 15)
  tab.click("Pinch off 7 leaves")
  expect leaves_of(tab, "Lily") == leaves[7..]
  expect clues(tab) == [drooping, scorched] and tab.is_disabled(nothing)
  expect text_of(tab, ".spared") == "It needs its last two leaves, spoiled or not."
}

// The tips of Lily's nine open leaves on Day 12, from left to right.
const tips: List<(F64, F64)> = [
  (268.0, 341.0), (285.0, 250.0), (338.0, 197.0), (428.0, 165.0), (493.0, 252.0), (536.0, 197.0),
  (553.0, 250.0), (603.0, 393.0), (632.0, 246.0),
]

test "the picture has brown tips on just the leaves that a press takes, and follows at once" {
  set_time_limit(120s)
  tab = revived_lily()

  // One of two points may be on a vein.
  expect tips.count(((x, y)) => is_brown(tab, x, y) or is_brown(tab, x + 3.0, y)) == 4
  expect brown_points(tab) > 10
  tab.click("Pinch off 4 leaves")
  expect clues(tab) == [content] and brown_points(tab) == 0
}

test "leaves can be pinched off with the keyboard alone, which keeps its place" {
  set_time_limit(120s)
  tab = open_on_day(4, "Lily")
  tab.focus("Above")
  tab.press("shift+tab")
  expect tab.is_focused("Pinch off 2 leaves")
  tab.press(each("enter", "space"))
  expect tab.is_disabled(nothing) and tab.is_focused(css(".clues"))
  tab.press("tab")
  expect tab.is_focused("Above") and leaves_of(tab, "Lily").size == 7
}
