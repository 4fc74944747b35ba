import test_tabs { BrowserTab, css, wait }
import ../helpers {
  click_each, open_and_click, open_page, saved_elsewhere, saved_names, saved_sill, saved_text,
  store_save, text_of,
}

with test_tabs

const filled =
  "Another tab has filled the sill, so Old Penny can't be divided. The ball is whole again."

const changed = "Old Penny was changed in another tab, so your work on its roots was dropped."

// Leaves the first tab as a frozen one would be, which hasn't heard what `labels` did in another.
fn do_unheard(tab: BrowserTab, labels: [Text]) {
  store_save(tab, saved_elsewhere(labels), is_heard: false)
}

// Another tab does something while Old Penny's halves wait, and then they're potted if they can be.
fn pot_both_after(tab: BrowserTab, labels: [Text], is_heard: Bool) {
  if is_heard { _ = open_and_click(labels) } else { do_unheard(tab, labels) }
  wait(1s)
  if not is_heard { expect tab.is_visible("Pot both") }
  if tab.is_visible("Pot both") { tab.click("Pot both") }
}

test "if another tab fills the sill, the player is told, and keeps the whole ball and its work" {
  set_time_limit(5m)
  tab = open_page()
  click_each(tab, ["Tip it out", "Tease and trim", "Slice off the bottom"])
  sliced = text_of(tab, ".figures dd")
  click_each(tab, ["Divide", "Divide the ball", "Small", "Trim to fit"])
  cuttings: List<Text> = [
    "Pot up a cutting", "Put it on the sill", "Pot up a cutting", "Put it on the sill",
  ]
  pot_both_after(tab, cuttings, each(true, false))
  expect text_of(tab, ".toast").contains(filled) and tab.count(css(".toast")) == 1
  expect tab.is_disabled("Divide the ball")
  tab.click("Look")
  expect text_of(tab, ".figures dd") == sliced
  tab.click("Slide it back in")
  expect saved_names(tab) == "Lily | Old Penny | Monty | Snake plant | Snake plant"
}

test "a division outlasts another tab's changes to the other plants, and keeps them" {
  set_time_limit(5m)
  tab = open_page()
  click_each(tab, ["Tip it out", "Divide", "Divide the ball"])
  labels: List<Text> = [
    "Left rim", "Lily", "Give it away", "Give away", "Pot up a cutting", "Put it on the sill",
  ]
  pot_both_after(tab, labels, each(true, false))
  expect saved_names(tab) == "Old Penny | Pilea | Monty | Snake plant"
    and text_of(tab, "h2") == "Pilea"
  expect saved_sill(tab).residents[..2].all(resident => resident.routine.place == :left)
}

test "a plant that another tab has divided isn't divided again from stale halves" {
  set_time_limit(5m)
  tab = open_page()
  labels: List<Text> = ["Tip it out", "Divide", "Divide the ball"]
  click_each(tab, labels)
  tab.type("Name of the new plant", "Stale")
  pot_both_after(tab, labels + ["Pot both"], each(true, false))
  expect text_of(tab, ".toast").contains(changed) and tab.count(css(".toast")) == 1
  expect saved_names(tab) == "Lily | Old Penny | Pilea | Monty" and tab.is_visible("Tip it out")
}

test "a reload before the last press asks first, and leaves the plant whole" {
  set_time_limit(120s)
  tab = open_page()
  tab.click("Left rim")
  before = saved_text(tab)
  click_each(tab, ["Tip it out", "Divide", "Divide the ball"])
  tab.reload()
  expect tab.browser_messages() == ["Leave site?"] and saved_text(tab) == before
}

test "a division that can't be saved leaves the old save whole, and is saved whole later" {
  set_time_limit(120s)
  tab = open_page()
  tab.click("Left rim")
  before = saved_text(tab)
  tab.set_storage_full(true)
  click_each(tab, ["Tip it out", "Divide", "Divide the ball", "Pot both"])
  expect saved_text(tab) == before
  tab.set_storage_full(false)
  tab.reload()
  expect saved_sill(tab).residents[1..3].map(it => it.plant.ball.lengths.size) == [1470, 3130]
}
