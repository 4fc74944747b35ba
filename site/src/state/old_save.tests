import test_tabs { BrowserTab, css, wait }
import ../helpers { open_page, text_of }

with test_tabs

const key = "time-to-repot"
const offer = "Throw away the old save"
const unreadable = "Your saved plants couldn't be read, so these are new ones."

fn wait_a_day(tab: BrowserTab) {
  tab.click("Wait a day")
  wait(1s)
}

fn opened_on(damaged: Str) -> BrowserTab {
  tab = open_page()
  tab.store(:local, key, damaged)
  tab.reload()
  wait_a_day(tab)
  tab
}

fn has_warning(tab: BrowserTab) -> Bool { tab.screen().contains("save") }

test "a large save that can't be read is thrown away on yes, and not on no" {
  set_time_limit(120s)
  damaged = "x".repeat(3_500_000)
  tab = opened_on(damaged)
  tab.click(offer)
  expect tab.has_text(css("dialog"), "won't come back")
  tab.click("Cancel")
  wait(1s)
  expect tab.stored(:local, key) == some(damaged) and tab.stored_keys(:local) == [key]
  expect tab.has_text(css(".old-save"), "too large") and tab.is_visible(unreadable)

  tab.click(offer)
  tab.click("Throw it away")
  expect (tab.stored(:local, key) else "").starts_with(`{"sill":{"day":2,`)
  expect tab.stored_keys(:local) == [key] and not has_warning(tab)
  tab.reload()
  wait(1s)
  expect text_of(tab, ".date strong") == "Day 2" and not has_warning(tab)
  expect tab.browser_messages().is_empty()
}

test "a small save that can't be read is kept aside, and nothing offers to throw it away" {
  set_time_limit(120s)
  damaged = "x".repeat(1000)
  tab = opened_on(damaged)
  expect tab.is_visible(unreadable) and not tab.is_visible(offer)
  tab.reload()
  wait(1s)
  expect text_of(tab, ".date strong") == "Day 2" and not has_warning(tab)
  expect tab.stored(:local, "{key}.unread") == some(damaged)
}

fn is_kept(tab: BrowserTab, text: Str) -> Bool {
  tab.stored_keys(:local).any(name => tab.stored(:local, name) == some(text))
}

// Chromium keeps 5,242,880 characters, and the sill takes about 610,000 and grows each day.
test "whatever can't be read, and wherever it is, play can be saved and nothing goes without a yes" {
  set_time_limit(5m)
  (in_place, aside, is_too_large) = each(
    (2_600_000, 1000, false),
    (2_630_000, 1000, true),
    (5_240_000, 1000, true),
    (1_500_000, 2_500_000, true),
    (1000, 4_000_000, false),
    (1000, 4_628_000, true),
  )

  tab = open_page()
  (larger, smaller) = ("x".repeat(max(in_place, aside)), "y".repeat(min(in_place, aside)))
  tab.store(:local, "{key}.unread", if aside > in_place { larger[..] } else { smaller[..] })
  tab.store(:local, key, if aside > in_place { smaller[..] } else { larger[..] })
  tab.reload()
  for _ in 0..4 { wait_a_day(tab) }
  expect is_kept(tab, larger) and tab.is_visible(offer) == is_too_large
  if is_too_large {
    for label in [offer, "Throw it away"] { tab.click(label) }
  }

  tab.reload()
  wait(1s)
  expect text_of(tab, ".date strong") == "Day 5" and not has_warning(tab)
  expect is_kept(tab, smaller) and is_kept(tab, larger) == not is_too_large
}
