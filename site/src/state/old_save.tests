import test_tabs { BrowserTab, css, wait }
import ../helpers {
  click_each, open_page, redated, remove_save, saved_text, storage_key, store_save, stored_now,
  text_of, wait_days,
}

with test_tabs

const offer = "Throw away the old save"
const unreadable = "Your saved plants couldn't be read, so these are new ones."

fn opened_on(damaged: Str) -> BrowserTab {
  tab = open_page()
  store_save(tab, damaged)
  tab.reload()
  wait_days(tab, 1, pause: 1s)
  tab
}

fn has_warning(tab: BrowserTab) -> Bool { tab.screen().contains("save") }

test "a large save that can't be read is thrown away on yes, and not on no" {
  set_time_limit(120s)
  damaged = "x".repeat(3_500_000)
  tab = opened_on(damaged)
  tab.click(offer)
  expect tab.has_text(css("dialog"), "won't come back")
  tab.click("Cancel")
  wait(1s)
  expect stored_now(tab) == some(damaged) and tab.stored_keys(:local) == [storage_key]
  expect tab.has_text(css(".old-save"), "too large") and tab.is_visible(unreadable)

  tab.click(offer)
  tab.click("Throw it away")
  expect (stored_now(tab) else "").starts_with(`{"sill":{"day":2,`)
  expect tab.stored_keys(:local) == [storage_key] and not has_warning(tab)
  tab.reload()
  wait(1s)
  expect text_of(tab, ".date strong") == "Day 2" and not has_warning(tab)
  expect tab.browser_messages().is_empty()
}

test "a small save that can't be read is kept aside, and nothing offers to throw it away" {
  set_time_limit(120s)
  damaged = "x".repeat(1000)
  tab = opened_on(damaged)
  expect tab.is_visible(unreadable) and not tab.is_visible(offer)
  tab.reload()
  wait(1s)
  expect text_of(tab, ".date strong") == "Day 2" and not has_warning(tab)
  expect tab.stored(:local, "{storage_key}.unread") == some(damaged)
}

fn is_kept(tab: BrowserTab, text: Str) -> Bool {
  tab.stored_keys(:local).any(name => tab.stored(:local, name) == some(text))
}

// Chromium keeps 5,242,880 characters, and the sill takes about 610,000 and grows each day.
test "whatever can't be read, and wherever it is, play can be saved and nothing goes without a yes" {
  set_time_limit(5m)
  (in_place, aside, is_too_large) = each(
    (2_600_000, 1000, false),
    (2_630_000, 1000, true),
    (5_240_000, 1000, true),
    (1_500_000, 2_500_000, true),
    (1000, 4_000_000, false),
    (1000, 4_628_000, true),
  )

  tab = open_page()
  (larger, smaller) = ("x".repeat(max(in_place, aside)), "y".repeat(min(in_place, aside)))
  tab.store(:local, "{storage_key}.unread", if aside > in_place { larger[..] } else { smaller[..] })
  store_save(tab, if aside > in_place { smaller[..] } else { larger[..] })
  tab.reload()
  wait_days(tab, 4, pause: 1s)
  expect is_kept(tab, larger) and tab.is_visible(offer) == is_too_large
  if is_too_large { click_each(tab, [offer, "Throw it away"]) }

  tab.reload()
  wait(1s)
  expect text_of(tab, ".date strong") == "Day 5" and not has_warning(tab)
  expect is_kept(tab, smaller) and is_kept(tab, larger) == not is_too_large
}

test "the offer is there from the start, on the sill and the bench, on a phone and by keyboard" {
  set_time_limit(120s)
  tab = open_page()
  (width, height) = each((320, 568), (740, 360))
  tab.resize(width, height)
  store_save(tab, "x".repeat(3_500_000))
  tab.reload()
  for label in ["Monty", "Tip it out", "New pot"] {
    tab.click(label)
    tab.tap(offer)
    tab.press("escape")
    wait(1s)
    (whole, button) = (tab.bounding_box(css(".old-save")), tab.bounding_box(offer))
    expect whole.y <= button.y and button.y + button.height <= whole.y + whole.height
    expect not tab.overflows_horizontally(css(".panel"))
  }

  expect tab.attribute(offer, "tabindex") is none
  tab.press_in(offer, "enter")
  tab.press_in("Throw it away", "enter")
  expect not has_warning(tab) and tab.is_visible("Repot")
  expect (stored_now(tab) else "").starts_with(`{"sill":{"day":1,`)
}

test "the browser asks before play is lost to an old save that's in the way" {
  set_time_limit(120s)
  tab = opened_on("x".repeat(3_500_000))
  tab.reload()
  expect tab.browser_messages() == ["Leave site?"] and tab.is_visible(offer)
  tab.reload()
  expect tab.browser_messages() == ["Leave site?"]
}

test "a tab follows the one that threw the old save away, even if it's asking about that too" {
  set_time_limit(120s)
  first = opened_on("x".repeat(3_500_000))
  second = open_page()
  wait_days(second, 2, pause: 1s)
  is_asking = each(true, false)
  if is_asking { first.click(offer) }
  click_each(second, [offer, "Throw it away"])
  theirs = stored_now(second)
  wait(1s)
  if is_asking { first.click("Throw it away") }
  expect text_of(first, ".date strong") == "Day 3" and not first.is_visible(offer)
  expect stored_now(first) == theirs and first.stored_keys(:local) == [storage_key]
  wait_days(first, 1, pause: 1s)
  expect text_of(second, ".date strong") == "Day 4"
}

test "a yes removes no save but the one that was asked about, even one that hasn't been heard of" {
  set_time_limit(5m)
  tab = open_page()
  wait_days(tab, 1, pause: 1s)
  text = saved_text(tab)
  store_save(tab, "x".repeat(3_500_000))
  wait_days(tab, 1, pause: 1s)
  tab.click(offer)
  is_readable = each(true, false)
  theirs = if is_readable { redated(text, 2, 200) } else { "y".repeat(3_500_000) }
  store_save(tab, theirs, is_heard: each(true, false))
  tab.click("Throw it away")
  wait(1s)
  expect stored_now(tab) == some(theirs) and tab.is_visible(offer) == not is_readable
  expect text_of(tab, ".date strong") == (if is_readable { "Day 200" } else { "Day 3" })
}

test "there's no offer if throwing an old save away wouldn't help, or if it can be read after all" {
  set_time_limit(120s)
  tab = open_page()
  store_save(tab, "x".repeat(1000))
  if each(true, false) {
    tab.set_storage_full(true)
  } else {
    tab.store(:local, "{storage_key}.unread", "\{\"chosen\":1}".pad_end(5_000_000))
  }

  wait_days(tab, 1, pause: 1s)
  expect tab.is_visible("Your changes couldn't be saved on this device.")
  expect not tab.is_visible(offer)
}

test "the offer comes and goes as another tab writes and removes a save that's too large" {
  set_time_limit(120s)
  tab = open_page()
  store_save(tab, "x".repeat(3_500_000))
  expect tab.is_visible(offer)
  remove_save(tab)
  expect not tab.is_visible(offer)
}

test "a save whose water doesn't add up, or whose roots float free, isn't believed" {
  set_time_limit(120s)
  tab = open_page()
  tab.click("Wait a day")
  text = saved_text(tab)
  damaged = if each(true, false) {
    text.replace(`"poured":`, `"poured":1`)
  } else {
    text.replace(`[[1,{"p":0,`, `[[1,{"p":99999,`)
  }

  expect damaged != text and not tab.is_visible(unreadable)
  store_save(tab, damaged)
  tab.reload()
  expect text_of(tab, ".date") == "Day 1 spring" and tab.is_visible(unreadable)
  tab.click("Wait a day")
  wait(1s)
  expect tab.stored(:local, "{storage_key}.unread") == some(damaged)
}
