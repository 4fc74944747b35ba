// Several tabs on one sill. Those that meet an unreadable save are in old_save.tests.
import test_tabs { BrowserTab, css, wait }
import ../helpers {
  Deed, carry_out, click_each, clues, drooping, figures, leaves_of, names, open_and_click,
  open_on_day, open_page, read_on_bench, redated, save_of, saved_elsewhere, saved_names, saved_sill,
  saved_text, store_save, stored_now, text_of,
}
import ../rules/sill { Sill }

with test_tabs

const dropped = "Old Penny was changed in another tab, so your work on its roots was dropped."

fn notices(tab: BrowserTab) -> Text { text_of(tab, ".toast") }

fn warnings(tab: BrowserTab) -> List<Text> {
  tab.texts(css(".toast[data-kind=warning]")).map(text => text.replace(" ×", ""))
}

// A tab follows the others, and never puts what it had over what they've saved.

test "a tab follows another's changes, and doesn't put a stale root ball over them" {
  set_time_limit(120s)
  first = open_page()
  second = open_page()
  first.click("Tip it out")
  carry_out(second, :gift)
  wait(1s)
  expect text_of(first, "h2") == "Monty" and not first.is_visible("Slide it back in")
  expect read_on_bench(first) == read_on_bench(second)
}

test "a tab stays with its plant when another gives away the one before it" {
  set_time_limit(120s)
  (first, second) = (open_page(), open_page())
  click_each(second, ["Lily", "Give it away", "Give away"])
  wait(1s)
  expect names(first) == "Old Penny | Monty" and text_of(first, "h2") == "Old Penny"
}

test "another tab's change ends a wait" {
  set_time_limit(120s)
  first = open_page()
  second = open_page()
  click_each(first, ["Repeat this", "A month"])
  second.click("Pour 280 ml")
  wait(5s)
  expect text_of(first, ".date") == "Day 1 spring"
    and text_of(first, ".last-watered") == "Watered today"
}

test "a tab that slept through another's saves doesn't put its old sill over them" {
  set_time_limit(120s)
  tab = open_page()
  tab.click("Below")
  text = saved_text(tab)
  store_save(tab, redated(text, 1, 200), is_heard: false)

  // It catches up as soon as it's shown, and in any case before it saves.
  if each(true, false) {
    tab.hide()
    tab.show()
    expect text_of(tab, ".date strong") == "Day 200"
  }

  tab.click("Left rim")
  wait(1s)
  tab.reload()
  expect text_of(tab, ".date strong") == "Day 200"
}

test "nothing that's done in a tab replaces a save that it hasn't seen" {
  set_time_limit(5m)
  tab = open_page()
  tab.click("Below")
  text = saved_text(tab)
  store_save(tab, redated(text, 1, 200), is_heard: false)
  if each(true, false) { carry_out(tab, each(Deed.all)) } else { tab.click("A week") }
  wait(3s)
  expect saved_sill(tab).day >= 200
}

test "trying a failed save again doesn't erase one that another tab has made since" {
  set_time_limit(120s)
  tab = open_page()
  tab.click("Below")
  text = saved_text(tab)
  tab.set_storage_full(true)
  tab.click("Left rim")
  wait(1s)
  tab.set_storage_full(false)
  store_save(tab, redated(text, 1, 200))
  tab.reload()
  expect text_of(tab, ".date strong") == "Day 200" and tab.browser_messages() == ["Leave site?"]
}

// Work that's under way outlasts another tab's change if it can, and the player is told if not.

test "work on the bench outlasts another tab's watering of a different plant" {
  set_time_limit(120s)
  (first, second) = (open_page(), open_page())
  click_each(first, ["Tip it out", "Tease and trim", "Slice off the bottom"])
  click_each(second, ["Lily", "Pour 90 ml"])
  wait(1s)
  expect first.is_visible("Slide it back in") and first.is_enabled("Undo")
}

test "another tab's change takes work off the bench only if it's to that plant, and says so" {
  set_time_limit(5m)
  (first, second) = (open_page(), open_page())
  click_each(first, ["Tip it out", "Tease and trim", "Slice off the bottom"])
  trimmed = text_of(first, ".figures dd")
  (name, deed) = (each("Lily", "Old Penny"), each(Deed.all))
  second.click(name)
  carry_out(second, deed)
  wait(1s)
  is_changed = name == "Old Penny" and deed != :cutting
  expect first.is_visible(dropped) == is_changed
  if not is_changed {
    first.click("Slide it back in")
    expect text_of(first, "h2") == "Old Penny" and read_on_bench(first).starts_with(trimmed)
  }

  expect names(first) == names(second)
}

test "an untouched ball goes back to the sill without a word, unless a pot was being chosen" {
  set_time_limit(5m)
  (first, second) = (open_page(), open_page())
  step = each("Look", "Divide", "New pot")
  click_each(first, ["Tip it out", step])
  second.click("Pour 280 ml")
  wait(1s)
  expect text_of(first, ".last-watered") == "Watered today"
  if step == "New pot" {
    expect warnings(first) == [dropped] and first.count(css(".toast")) == 1
  } else {
    expect notices(first) == ""
  }
}

test "a trim that's agreed to after another tab's change is dropped" {
  set_time_limit(120s)
  first = open_page()
  second = open_page()
  click_each(first, ["Tip it out", "Tease and trim", "Loosen all round", "Slide it back in"])
  carry_out(second, :gift)
  monty = read_on_bench(second)
  wait(1s)
  first.click("Trim and slide in")
  expect text_of(first, "h2") == "Monty" and read_on_bench(first) == monty
}

fn carry_out_after(tab: BrowserTab, deed: Deed, before_last_press: fn()) {
  presses = deed.presses()
  click_each(tab, presses[..presses.size - 1])
  before_last_press()
  tab.click(presses[presses.size - 1])
}

// A gift leaves no mark in the save.
const marked: List<Deed> = [:cutting, :trim, :repotting, :division]

test "after a save that it hasn't heard of, a tab keeps both changes, or says that it couldn't" {
  set_time_limit(10m)
  (deed, changes_her) = (each(marked), each(false, true))
  theirs = saved_elsewhere(if changes_her { ["Pour 280 ml"] } else { ["Lily", "Pour 90 ml"] })
  tab = open_page()
  carry_out_after(tab, deed, () => store_save(tab, theirs, is_heard: false))
  sill = saved_sill(tab)
  expect sill.residents[if changes_her { 1 } else { 0 }].plant.days_since_watering() == some(0)
  if changes_her and deed != :cutting {
    expect not deed.shows_on(sill) and warnings(tab) == [dropped] and tab.count(css(".toast")) == 1
  } else {
    expect deed.shows_on(sill) and warnings(tab).is_empty()
  }
}

fn ready_to_repot() -> BrowserTab {
  open_and_click(["Tip it out", "Tease and trim", "Slice off the bottom", "New pot"])
}

test "a repotting outlasts an unheard watering of another plant, and keeps it" {
  set_time_limit(120s)
  tab = ready_to_repot()
  store_save(tab, saved_elsewhere(["Lily", "Pour 90 ml"]), is_heard: false)
  tab.click("Repot")
  expect notices(tab).contains("Old Penny has a new pot.") and tab.count(css(".toast")) == 1
  tab.reload()
  tab.click("Lily")
  expect text_of(tab, ".last-watered") == "Watered today"
  tab.click("Old Penny")
  expect text_of(tab, ".about").contains("in a large")
  tab.click("Tip it out")
  expect figures(tab)[0] == "26.1 m"
}

test "a repotting after an unheard day is dropped, and the player is told that and nothing else" {
  set_time_limit(120s)
  tab = ready_to_repot()
  store_save(tab, saved_elsewhere(["Wait a day"]), is_heard: false)
  tab.click("Repot")
  expect notices(tab).contains(dropped) and tab.count(css(".toast")) == 1
  expect text_of(tab, ".date strong") == "Day 2" and text_of(tab, ".about").contains("in a medium")
}

test "a cutting isn't lost to a day that another tab began just before it" {
  set_time_limit(120s)
  (first, second) = (open_page(), open_page())
  first.click("Wait a day")
  wait(300ms)
  carry_out(second, :cutting)
  wait(2s)
  expect names(second) == "Lily | Old Penny | Monty | Snake plant"
}

test "a cutting waits in its dialog if another tab has filled the sill" {
  set_time_limit(120s)
  (first, second) = (open_page(), open_page())
  first.click("Pot up a cutting")
  first.type("Name", "Fern")
  for _ in 0..2 { carry_out(second, :cutting) }
  wait(1s)
  first.press_in("Name", "enter")
  expect first.count(css("dialog")) == 1
  expect first.is_disabled(css("dialog button", text: "The sill is full"))
  carry_out(second, :gift)
  wait(1s)
  first.click("Put it on the sill")
  expect names(first) == "Lily | Old Penny | Monty | Snake plant | Fern"
}

const two_cuttings = Deed.cutting.presses() + Deed.cutting.presses()

test "a cutting waits in its dialog if the sill has been filled unheard" {
  set_time_limit(120s)
  theirs = saved_elsewhere(two_cuttings)
  tab = open_page()
  carry_out_after(tab, :cutting, () => store_save(tab, theirs, is_heard: false))
  expect tab.is_disabled(css("dialog button", text: "The sill is full"))
  expect stored_now(tab) == some(theirs)
}

test "the plant that's given away is the one that was named, though another tab has moved it" {
  set_time_limit(120s)
  first = open_page()
  second = open_page()
  first.click("Give it away")
  (given, left) = each(("Lily", "Monty"), ("Old Penny", "Lily | Monty"))
  click_each(second, [given, "Give it away", "Give away"])
  wait(1s)
  first.click("Give away")
  wait(1s)
  expect names(first) == left and names(second) == left
}

test "a gift outlasts a save that hasn't been heard of, and keeps it" {
  set_time_limit(120s)
  tab = open_page()
  tab.click("Give it away")
  store_save(tab, saved_elsewhere(["Wait a day"]), is_heard: false)
  tab.click("Give away")
  expect saved_sill(tab).day == 2 and saved_names(tab) == "Lily | Monty"
}

// Another tab does something while Old Penny's halves wait, and then they're potted if they can be.
fn pot_both_after(tab: BrowserTab, labels: [Text], is_heard: Bool) {
  if is_heard {
    _ = open_and_click(labels)
  } else {
    store_save(tab, saved_elsewhere(labels), is_heard: false)
  }

  wait(1s)
  if not is_heard { expect tab.is_visible("Pot both") }
  if tab.is_visible("Pot both") { tab.click("Pot both") }
}

const filled =
  "Another tab has filled the sill, so Old Penny can't be divided. The ball is whole again."

test "if another tab fills the sill, the player is told, and keeps the whole ball and its work" {
  set_time_limit(5m)
  tab = open_page()
  click_each(tab, ["Tip it out", "Tease and trim", "Slice off the bottom"])
  sliced = text_of(tab, ".figures dd")
  click_each(tab, ["Divide", "Divide the ball", "Small", "Trim to fit"])
  pot_both_after(tab, two_cuttings, each(true, false))
  expect notices(tab).contains(filled) and tab.count(css(".toast")) == 1
  expect tab.is_disabled("Divide the ball")
  tab.click("Look")
  expect text_of(tab, ".figures dd") == sliced
  tab.click("Slide it back in")
  expect saved_names(tab) == "Lily | Old Penny | Monty | Snake plant | Snake plant"
}

test "a division outlasts another tab's changes to the other plants, and keeps them" {
  set_time_limit(5m)
  tab = open_page()
  click_each(tab, ["Tip it out", "Divide", "Divide the ball"])
  labels: List<Text> = [
    "Left rim", "Lily", "Give it away", "Give away", "Pot up a cutting", "Put it on the sill",
  ]
  pot_both_after(tab, labels, each(true, false))
  expect saved_names(tab) == "Old Penny | Pilea | Monty | Snake plant"
    and text_of(tab, "h2") == "Pilea"
  expect saved_sill(tab).residents[..2].all(resident => resident.routine.place == :left)
}

test "a plant that another tab has divided isn't divided again from stale halves" {
  set_time_limit(5m)
  tab = open_page()
  labels: List<Text> = ["Tip it out", "Divide", "Divide the ball"]
  click_each(tab, labels)
  tab.type("Name of the new plant", "Stale")
  pot_both_after(tab, labels + ["Pot both"], each(true, false))
  expect notices(tab).contains(dropped) and tab.count(css(".toast")) == 1
  expect saved_names(tab) == "Lily | Old Penny | Pilea | Monty" and tab.is_visible("Tip it out")
}

// Presses Lily's button on Day 4, in a frozen tab that hasn't heard of another's change.
fn pinch_after(change: fn(edit Sill)) -> BrowserTab {
  tab = open_on_day(4, "Lily")
  var theirs = saved_sill(tab)
  change(edit theirs)
  store_save(tab, save_of(theirs), is_heard: false)
  tab.click("Pinch off 2 leaves")
  tab
}

const not_pinched = "Lily has just changed, so nothing was pinched off."

test "a pinch outlasts another tab's changes, and keeps them" {
  set_time_limit(120s)
  tab = pinch_after(theirs => theirs.residents.reverse())
  expect tab.count(css(".toast")) == 0 and leaves_of(tab, "Lily").size == 7
  expect saved_sill(tab).residents[2].plant.name == "Lily"
}

test "a press takes none, and says so, if another tab has changed how many it would take" {
  set_time_limit(120s)
  tab = pinch_after(theirs => _ = theirs.pass_day())
  expect notices(tab).contains(not_pinched) and leaves_of(tab, "Lily").size == 9
  tab.click("Pinch off 4 leaves")
  expect leaves_of(tab, "Lily").size == 5
}

test "a press doesn't pinch the plant that has taken the place of one that was given away" {
  set_time_limit(120s)
  tab = pinch_after(theirs => {
    _ = theirs.residents.remove(0)
    while theirs.residents[0].plant.foliage.pinch_count() != 2 { _ = theirs.pass_day() }
  })

  expect notices(tab).contains(not_pinched) and leaves_of(tab, "Old Penny").size == 19
}

test "another tab follows a pinch" {
  set_time_limit(120s)
  tab = open_on_day(4, "Lily")
  wait(1s)
  other = open_page()
  other.click("Pinch off 2 leaves")
  wait(1s)
  expect clues(tab) == [drooping] and tab.is_disabled("Nothing to pinch off")
}

// No cutting, trim, repotting or division is lost without a word.

fn lost(deed: Deed) -> Text {
  name = match deed {
    :cutting => "the cutting called Snake plant"
    :gift => panic("a gift leaves no mark")
    :trim => "the work on Old Penny's roots"
    :repotting => "Old Penny's repotting"
    :division => "Old Penny's division"
  }

  "Another tab has saved over this one, so {name} was lost."
}

test "a repotting that a day's save lands on top of is said to be lost" {
  set_time_limit(120s)
  tab = ready_to_repot()
  theirs = saved_elsewhere(["Wait a day"])
  tab.click("Repot")
  store_save(tab, theirs)
  expect notices(tab).contains("Old Penny's repotting was lost")
  expect text_of(tab, ".date strong") == "Day 2" and text_of(tab, ".about").contains("in a medium")
}

test "whatever another tab's save lands on top of, the player is told once that it was lost" {
  set_time_limit(10m)
  (deed, is_heard) = (each(marked), each(true, false))
  theirs = saved_elsewhere(["Lily", "Pour 90 ml"])
  tab = open_page()
  carry_out(tab, deed)
  wait(1s)
  store_save(tab, theirs, is_heard: is_heard)
  tab.hide()
  tab.show()
  store_save(tab, redated(theirs, 1, 2))
  wait(6s)
  expect not deed.shows_on(saved_sill(tab)) and warnings(tab) == [lost(deed)]
}

test "each piece of work that's saved over has its notice, and an untouched ball has none" {
  set_time_limit(120s)
  theirs = saved_elsewhere(["Wait a day"])
  tab = open_page()
  carry_out(tab, :repotting)
  carry_out(tab, :cutting)
  click_each(tab, ["Monty", "Tip it out", "Slide it back in"])
  store_save(tab, theirs)
  wait(7s)

  // The newest notice comes first.
  expect warnings(tab) == [lost(:cutting), lost(:repotting)] and tab.count(css(".toast")) == 2
  expect text_of(tab, ".date strong") == "Day 2" and text_of(tab, "h2") == "Monty"
  expect names(tab) == "Lily | Old Penny | Monty"
}

test "when two tabs each do something at once, the one that loses says so" {
  set_time_limit(5m)
  deed = each(Deed.cutting, Deed.repotting)
  theirs = saved_elsewhere(deed.presses())
  tab = open_page()
  carry_out(tab, deed)
  store_save(tab, theirs)
  expect warnings(tab) == [lost(deed)]
}

test "nothing is called lost that another tab has seen, even if it then gives the plant away" {
  set_time_limit(10m)
  deed = each(marked)
  (first, second) = (open_page(), open_page())
  carry_out(first, deed)
  if each(true, false) { second.reload() }
  second.click(text_of(first, "h2"))
  carry_out(second, :gift)
  wait(1s)
  expect names(first) == names(second)
  expect warnings(first).is_empty() and warnings(second).is_empty()
}

test "work that couldn't be saved before another tab saved stays in sight, and is asked about" {
  set_time_limit(5m)
  theirs = saved_elsewhere(["Lily", "Pour 90 ml"])
  tab = open_page()
  carry_out_after(tab, each(marked), () => tab.set_storage_full(true))
  shown = text_of(tab, ".panel")
  tab.set_storage_full(false)
  store_save(tab, theirs)
  tab.hide()
  tab.show()
  expect text_of(tab, ".panel") == shown
  expect tab.is_visible("Your changes couldn't be saved on this device.")
  tab.reload()
  expect tab.browser_messages() == ["Leave site?"] and stored_now(tab) == some(theirs)
}
