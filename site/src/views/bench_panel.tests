import test_tabs { BrowserTab, css, wait }
import ../helpers {
  click_each, figures, figures_of_halves, open_and_click, open_page, saved_ball, start_drowning,
  text_of,
}
import ../state/hand { Tool }

with test_tabs

fn choosing_a_pot() -> BrowserTab {
  open_and_click(["Tip it out", "Next: tease and trim", "Next: choose a pot"])
}

test "a repotted plant keeps its roots and its water, and remembers the pot that it left" {
  tab = open_page()
  tab.click("Tip it out")
  (meters, poured) = (figures(tab)[0], text_of(tab, ".poured"))
  tab.click("New pot")
  tab.click("Classic")
  tab.click("Clay")

  // Her 4,600 lengths go in a pot that has room for 8,000.
  expect text_of(tab, ".fit") == "It fits, and the roots would use 57% of the room."
  tab.click("Repot")
  expect tab.has_text(css(".about"), "Pilea in a large clay pot.")
  tab.click("Tip it out")
  expect text_of(tab, ".pots span") == "Small clay pot | Medium glazed belly jar | Large clay pot"
  expect text_of(tab, ".pots b") == "70 days | 77 days | 0 days"
  expect figures(tab)[0] == meters and text_of(tab, ".poured") == poured
}

test "a pot that's too tight can't be used until the roots are trimmed" {
  tab = choosing_a_pot()
  tab.click("Medium")
  expect text_of(tab, ".fit") == "It fits, but leaves the roots no room to grow."
  tab.click("Bowl")
  expect tab.is_disabled("Repot")
  words = text_of(tab, ".fit p").words().list()
  lost = words[5].replace("%", "").to_int() else panic("the warning gives a percentage")
  tab.click("Trim to fit")
  expect text_of(tab, ".fit") == "It fits, and the roots would use {100 - lost}% of the room."
  tab.click("Undo")
  expect tab.is_disabled("Repot")
  tab.click("Redo")
  tab.click("Repot")
  expect tab.has_text(css(".about"), "medium glazed bowl")
}

test "the layers decide how much water the pot keeps, and are drawn from the top down" {
  tab = choosing_a_pot()
  tab.click("Classic")
  tab.click("Bottom layer: Soil")

  // That's 44% of 487 ml × 1.95³, less a little rounding in each cell.
  expect text_of(tab, ".volume") == "3.6 liters"
    and text_of(tab, ".keeps") == "Keeps 1,589 ml of water"
  tab.click("Bottom layer: Grit")
  wait(400ms)
  (soil, grit) =
    (tab.color_at(css("canvas"), 200.0, 215.0), tab.color_at(css("canvas"), 290.0, 600.0))
  expect grit.b > soil.b + 20
}

test "a pot that was only tried leaves the plant as it was" {
  tab = choosing_a_pot()
  tab.click("Hourglass")
  tab.click("Slide it back in")
  expect tab.has_text(css(".about"), "medium glazed belly jar")
  tab.click("Lily")
  tab.click("Tip it out")
  tab.click("New pot")
  expect tab.texts(css(".shapes [aria-pressed=true]")) == ["Bowl"]
}

test "a trim for a pot that was only tried is kept, and nothing is asked" {
  set_time_limit(120s)
  tab = open_and_click(["Tip it out", "New pot", "Small", "Trim to fit", "Slide it back in"])
  expect tab.count(css("dialog")) == 0 and tab.is_visible("Tip it out")
  tab.reload()
  expect tab.browser_messages().is_empty()
  expect tab.has_text(css(".about"), "medium glazed belly jar")
  tab.click("Tip it out")
  expect figures(tab)[..2] == ["10.3 m", "40%"]
  expect text_of(tab, ".pots span") == "Small clay pot | Medium glazed belly jar"
}

test "a turned ball is judged and potted unturned" {
  set_time_limit(120s)
  tab = open_and_click(["Monty", "Tip it out"])
  tab.type("Turn the root ball", "180")
  expect text_of(tab, ".findings li") == "Lopsided. The roots found more to like on the left."
  click_each(tab, ["New pot", "Repot", "Tip it out"])
  expect tab.value("Turn the root ball") == "0"
  tab.click("Divide")
  expect figures_of_halves(tab) == "12.4 m | 5 | 1.4 m | 2"
}

fn loosened(name: Str) -> BrowserTab {
  open_and_click([name, "Tip it out", "Tease and trim", "Loosen all round"])
}

// How many lengths the chosen plant has in its pot, living or rotten.
fn saved_lengths(tab: BrowserTab) -> Int { saved_ball(tab).lengths.size }

test "the question before a trim to slide back in gives its cost" {
  set_time_limit(120s)
  tab = loosened("Lily")
  before = text_of(tab, ".figures dd")
  tab.click("Slide it back in")
  expect text_of(tab, "dialog p")
    == "The teased roots now reach beyond the old pot. Trimming would take 55% of the roots."
  tab.click("Cancel")
  expect text_of(tab, ".figures dd") == before
  tab.click("Slide it back in")
  tab.click("Trim and slide in")
  expect saved_lengths(tab) == 600
  tab.click("Tip it out")
  expect figures(tab)[1] == "31%"
}

test "each plant is asked about its own cost" {
  tab = loosened("Old Penny")
  tab.click("Slide it back in")
  expect tab.has_text(css("dialog p"), "Trimming would take 29% of the roots.")
}

test "every trim to fit takes the share of the roots that it was said to, rounded up" {
  set_time_limit(5m)
  tab = open_page()

  // Two weeks in mud rot some of Old Penny's roots, and a trim takes those too.
  start_drowning(tab)
  click_each(tab, ["A week", "A week"])
  wait(4s)
  name = each("Lily", "Old Penny", "Monty")
  click_each(tab, [name, "Tip it out", "Slide it back in"])
  before = saved_lengths(tab)
  click_each(tab, ["Tip it out", "Tease and trim", "Loosen all round"])
  expect tab.has_text(css(".findings"), "Rot.") == (name == "Old Penny")

  var told = ""
  if each(true, false) {
    tab.click("Slide it back in")
    told = text_of(tab, "dialog p")
    tab.click("Trim and slide in")
  } else {
    click_each(tab, ["New pot", "Small"])
    told = text_of(tab, ".fit p")
    click_each(tab, ["Trim to fit", "Repot"])
  }

  taken = before - saved_lengths(tab)
  expect told.ends_with("Trimming would take {(taken * 100).ceil_div(before)}% of the roots.")
}

test "a snip that's let go behind the question cuts nothing" {
  tab = loosened("Lily")
  tab.click("Snip")
  wait(400ms)
  tab.finger_down(css("canvas"), 100.0, 350.0)
  tab.finger_move(css("canvas"), 450.0, 350.0)
  tab.click("Slide it back in")
  tab.finger_up()
  expect tab.has_text(css("dialog p"), "take 55%")
  tab.click("Trim and slide in")
  expect saved_lengths(tab) == 600
}

test "no tool or key changes the ball between being told a cost and agreeing to it" {
  set_time_limit(5m)
  tab = loosened("Lily")
  click_each(tab, ["Slice off the bottom", "Undo", each(Tool.all).label])
  wait(400ms)
  tab.finger_down(css("canvas"), 450.0, 350.0)
  tab.click("Slide it back in")
  expect tab.has_text(css("dialog p"), "take 55%")
  for step in 0..6 { tab.finger_move(css("dialog"), -40.0 * F64(step), 0.0) }
  tab.finger_up()
  tab.press(each("ctrl+z", "ctrl+shift+z"))
  tab.click("Trim and slide in")
  expect saved_lengths(tab) == 600
}
