import test_tabs { BrowserTab, css, wait }
import ../helpers { open_page, text_of }

with test_tabs

const key = "time-to-repot"
const offer = "Throw away the old save"
const unreadable = "Your saved plants couldn't be read, so these are new ones."

fn wait_a_day(tab: BrowserTab) {
  tab.click("Wait a day")
  wait(1s)
}

fn opened_on(damaged: Str) -> BrowserTab {
  tab = open_page()
  tab.store(:local, key, damaged)
  tab.reload()
  wait_a_day(tab)
  tab
}

fn has_warning(tab: BrowserTab) -> Bool { tab.screen().contains("save") }

test "a large save that can't be read is thrown away on yes, and not on no" {
  set_time_limit(120s)
  damaged = "x".repeat(3_500_000)
  tab = opened_on(damaged)
  tab.click(offer)
  expect tab.has_text(css("dialog"), "won't come back")
  tab.click("Cancel")
  wait(1s)
  expect tab.stored(:local, key) == some(damaged) and tab.stored_keys(:local) == [key]
  expect tab.has_text(css(".old-save"), "too large") and tab.is_visible(unreadable)

  tab.click(offer)
  tab.click("Throw it away")
  expect (tab.stored(:local, key) else "").starts_with(`{"sill":{"day":2,`)
  expect tab.stored_keys(:local) == [key] and not has_warning(tab)
  tab.reload()
  wait(1s)
  expect text_of(tab, ".date strong") == "Day 2" and not has_warning(tab)
  expect tab.browser_messages().is_empty()
}

test "a small save that can't be read is kept aside, and nothing offers to throw it away" {
  set_time_limit(120s)
  damaged = "x".repeat(1000)
  tab = opened_on(damaged)
  expect tab.is_visible(unreadable) and not tab.is_visible(offer)
  tab.reload()
  wait(1s)
  expect text_of(tab, ".date strong") == "Day 2" and not has_warning(tab)
  expect tab.stored(:local, "{key}.unread") == some(damaged)
}
