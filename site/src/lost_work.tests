// No cutting, trim, repotting or division is lost without a word.
import test_tabs { BrowserTab, css, wait }
import ./helpers {
  click_each, figures, names, open_and_click, open_page, redated, saved_elsewhere, saved_names,
  saved_sill, store_save, stored_now, text_of,
}
import ./rules/sill { Sill }

with test_tabs

const dropped = "Old Penny was changed in another tab, so your work on its roots was dropped."

fn notices(tab: BrowserTab) -> Text { text_of(tab, ".toast") }

fn ready_to_repot() -> BrowserTab {
  open_and_click(["Tip it out", "Tease and trim", "Slice off the bottom", "New pot"])
}

test "a repotting outlasts an unheard watering of another plant, and keeps it" {
  set_time_limit(120s)
  tab = ready_to_repot()
  store_save(tab, saved_elsewhere(["Lily", "Pour 90 ml"]), is_heard: false)
  tab.click("Repot")
  expect notices(tab).contains("Old Penny has a new pot.") and tab.count(css(".toast")) == 1
  tab.reload()
  tab.click("Lily")
  expect text_of(tab, ".last-watered") == "Watered today"
  tab.click("Old Penny")
  expect text_of(tab, ".about").contains("in a large")
  tab.click("Tip it out")
  expect figures(tab)[0] == "26.1 m"
}

test "a repotting after an unheard day is dropped, and the player is told that and nothing else" {
  set_time_limit(120s)
  tab = ready_to_repot()
  store_save(tab, saved_elsewhere(["Wait a day"]), is_heard: false)
  tab.click("Repot")
  expect notices(tab).contains(dropped) and tab.count(css(".toast")) == 1
  expect text_of(tab, ".date strong") == "Day 2" and text_of(tab, ".about").contains("in a medium")
}

test "a repotting that a day's save lands on top of is said to be lost" {
  set_time_limit(120s)
  tab = ready_to_repot()
  theirs = saved_elsewhere(["Wait a day"])
  tab.click("Repot")
  store_save(tab, theirs)
  expect notices(tab).contains("Old Penny's repotting was lost")
  expect text_of(tab, ".date strong") == "Day 2" and text_of(tab, ".about").contains("in a medium")
}

// Each is done to Old Penny, but for the cutting.
table Deed  | name: Str {
  cutting   | "the cutting called Snake plant"
  trim      | "the work on Old Penny's roots"
  repotting | "Old Penny's repotting"
  division  | "Old Penny's division"
}

fn presses_for(deed: Deed) -> List<Text> {
  match deed {
    :cutting => ["Pot up a cutting", "Put it on the sill"]
    :trim => ["Tip it out", "Tease and trim", "Slice off the bottom", "Slide it back in"]
    :repotting => ["Tip it out", "New pot", "Repot"]
    :division => ["Tip it out", "Divide", "Divide the ball", "Pot both"]
  }
}

fn carry_out(tab: BrowserTab, deed: Deed, before_last_press: fn()) {
  presses = presses_for(deed)
  click_each(tab, presses[..presses.size - 1])
  before_last_press()
  tab.click(presses[presses.size - 1])
}

fn shows(sill: Sill, deed: Deed) -> Bool {
  penny = sill.residents[1].plant
  match deed {
    :cutting => sill.residents.any(resident => resident.plant.name == "Snake plant")
    :trim => penny.ball.lengths.size < 4600
    :repotting => penny.pots().size == 3
    :division => penny.divisions.size == 1 and sill.residents[2].plant.name == "Pilea"
  }
}

fn warnings(tab: BrowserTab) -> List<Text> {
  tab.texts(css(".toast[data-kind=warning]")).map(text => text.replace(" ×", ""))
}

fn lost(deed: Deed) -> Text {
  "Another tab has saved over this one, so {deed.name} was lost."
}

test "after a save that it hasn't heard of, a tab keeps both changes, or says that it couldn't" {
  set_time_limit(10m)
  (deed, changes_her) = (each(Deed.all), each(false, true))
  theirs = saved_elsewhere(if changes_her { ["Pour 280 ml"] } else { ["Lily", "Pour 90 ml"] })
  tab = open_page()
  carry_out(tab, deed, () => store_save(tab, theirs, is_heard: false))
  sill = saved_sill(tab)
  expect sill.residents[if changes_her { 1 } else { 0 }].plant.days_since_watering() == some(0)
  if changes_her and deed != :cutting {
    expect not shows(sill, deed) and warnings(tab) == [dropped] and tab.count(css(".toast")) == 1
  } else {
    expect shows(sill, deed) and warnings(tab).is_empty()
  }
}

test "whatever another tab's save lands on top of, the player is told once that it was lost" {
  set_time_limit(10m)
  (deed, is_heard) = (each(Deed.all), each(true, false))
  theirs = saved_elsewhere(["Lily", "Pour 90 ml"])
  tab = open_page()
  carry_out(tab, deed, () => {})
  wait(1s)
  store_save(tab, theirs, is_heard: is_heard)
  tab.hide()
  tab.show()
  store_save(tab, redated(theirs, 1, 2))
  wait(6s)
  expect not shows(saved_sill(tab), deed) and warnings(tab) == [lost(deed)]
}

test "work that couldn't be saved before another tab saved stays in sight, and is asked about" {
  set_time_limit(5m)
  theirs = saved_elsewhere(["Lily", "Pour 90 ml"])
  tab = open_page()
  carry_out(tab, each(Deed.all), () => tab.set_storage_full(true))
  shown = text_of(tab, ".panel")
  tab.set_storage_full(false)
  store_save(tab, theirs)
  tab.hide()
  tab.show()
  expect text_of(tab, ".panel") == shown
  expect tab.is_visible("Your changes couldn't be saved on this device.")
  tab.reload()
  expect tab.browser_messages() == ["Leave site?"] and stored_now(tab) == some(theirs)
}

test "when two tabs each do something at once, the one that loses says so" {
  set_time_limit(5m)
  deed = each(Deed.cutting, Deed.repotting)
  theirs = saved_elsewhere(presses_for(deed))
  tab = open_page()
  carry_out(tab, deed, () => {})
  store_save(tab, theirs)
  expect warnings(tab) == [lost(deed)]
}

test "nothing is called lost that another tab has seen, even if it then gives the plant away" {
  set_time_limit(10m)
  deed = each(Deed.all)
  (first, second) = (open_page(), open_page())
  carry_out(first, deed, () => {})
  if each(true, false) { second.reload() }
  second.click(text_of(first, "h2"))
  click_each(second, ["Give it away", "Give away"])
  wait(1s)
  expect names(first) == names(second)
  expect warnings(first).is_empty() and warnings(second).is_empty()
}

test "a cutting waits in its dialog if the sill has been filled unheard" {
  set_time_limit(120s)
  theirs = saved_elsewhere([
    "Pot up a cutting", "Put it on the sill", "Pot up a cutting", "Put it on the sill",
  ])

  tab = open_page()
  carry_out(tab, :cutting, () => store_save(tab, theirs, is_heard: false))
  expect tab.is_disabled(css("dialog button", text: "The sill is full"))
  expect stored_now(tab) == some(theirs)
}

test "a gift outlasts a save that hasn't been heard of, and keeps it" {
  set_time_limit(120s)
  tab = open_page()
  tab.click("Give it away")
  store_save(tab, saved_elsewhere(["Wait a day"]), is_heard: false)
  tab.click("Give away")
  expect saved_sill(tab).day == 2 and saved_names(tab) == "Lily | Monty"
}
