// The sill is saved, and a save that fails is tried again.
import test_tabs { css, wait }
import ../helpers {
  Deed, carry_out, click_each, names, open_page, read_on_bench, saved_sill, saved_text, stored_now,
  text_of,
}

with test_tabs

test "the sill is the same after a reload, even straight after a change" {
  set_time_limit(120s)
  tab = open_page()
  tab.click("Monty")
  tab.click("Wait a day")
  tab.click("Tip it out")
  tab.click("New pot")
  tab.click("Repot")
  before = read_on_bench(tab)
  tab.click("Below")
  tab.reload()
  expect text_of(tab, ".date") == "Day 2 spring" and read_on_bench(tab) == before
  expect tab.attribute("Below", "aria-pressed") == some("true")
}

test "a new cutting is still there after a reload" {
  tab = open_page()
  carry_out(tab, :cutting)
  tab.reload()
  expect names(tab) == "Lily | Old Penny | Monty | Snake plant"
}

test "a cutting, a gift, a trim, a repotting or a division is stored before anything else can happen" {
  set_time_limit(5m)
  tab = open_page()
  deed = each(Deed.all)
  carry_out(tab, deed)
  at_once = stored_now(tab)
  sill = saved_sill(tab)
  expect at_once is not none and at_once == stored_now(tab)
  expect deed.shows_on(sill) and sill.residents.size == deed.plants
}

test "work on the bench is dropped by a reload, once the browser has asked" {
  set_time_limit(120s)
  tab = open_page()
  before = read_on_bench(tab)
  tab.click("Tip it out")
  tab.click("Tease and trim")
  tab.click("Slice off the bottom")
  wait(1s)
  tab.reload()
  expect read_on_bench(tab) == before and tab.browser_messages() == ["Leave site?"]
}

test "leaving the bench is asked about just when the roots have been changed" {
  set_time_limit(5m)
  tab = open_page()
  click_each(tab, ["Tip it out", "Tease and trim", "Loosen all round"])
  (labels, is_asked): (List<Text>, Bool) =
    each((["New pot"], true), (["Undo"], false), (["New pot", "Repot"], false))
  click_each(tab, labels)
  tab.reload()
  expect tab.browser_messages().has("Leave site?") == is_asked
}

test "a reload before the last press asks first, and leaves the plant whole" {
  set_time_limit(120s)
  tab = open_page()
  tab.click("Left rim")
  before = saved_text(tab)
  click_each(tab, ["Tip it out", "Divide", "Divide the ball"])
  tab.reload()
  expect tab.browser_messages() == ["Leave site?"] and saved_text(tab) == before
}

test "a save that fails is tried again on leaving, and the browser asks while it's still owed" {
  set_time_limit(120s)
  tab = open_page()
  tab.click("Below")
  wait(1s)
  tab.set_storage_full(true)
  carry_out(tab, :cutting)
  wait(1s)
  tab.hide()
  tab.show()
  expect tab.count(css("[role=tab]")) == 4
  tab.set_storage_full(false)
  tab.reload()
  expect tab.count(css("[role=tab]")) == 4 and tab.browser_messages() == ["Leave site?"]
  tab.reload()
  expect tab.browser_messages() == ["Leave site?"]
}

test "a division that can't be saved leaves the old save whole, and is saved whole later" {
  set_time_limit(120s)
  tab = open_page()
  tab.click("Left rim")
  before = saved_text(tab)
  tab.set_storage_full(true)
  carry_out(tab, :division)
  expect saved_text(tab) == before
  tab.set_storage_full(false)
  tab.reload()
  expect saved_sill(tab).residents[1..3].map(it => it.plant.ball.lengths.size) == [1470, 3130]
}
