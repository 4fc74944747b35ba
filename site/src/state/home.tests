import test_tabs { BrowserTab, css, wait }
import ../helpers {
  click_each, names, open_page, read_on_bench, redated, saved_sill, saved_text, storage_key,
  store_save, stored_now, text_of,
}

with test_tabs

test "the sill is the same after a reload, even straight after a change" {
  set_time_limit(120s)
  tab = open_page()
  tab.click("Monty")
  tab.click("Wait a day")
  tab.click("Tip it out")
  tab.click("New pot")
  tab.click("Repot")
  before = read_on_bench(tab)
  tab.click("Below")
  tab.reload()
  expect text_of(tab, ".date") == "Day 2 spring" and read_on_bench(tab) == before
  expect tab.attribute("Below", "aria-pressed") == some("true")
}

test "work on the bench is dropped by a reload, once the browser has asked" {
  set_time_limit(120s)
  tab = open_page()
  before = read_on_bench(tab)
  tab.click("Tip it out")
  tab.click("Tease and trim")
  tab.click("Slice off the bottom")
  wait(1s)
  tab.reload()
  expect read_on_bench(tab) == before and tab.browser_messages() == ["Leave site?"]
}

const unreadable = "Your saved plants couldn't be read, so these are new ones."

test "a save whose water doesn't add up, or whose roots float free, isn't believed" {
  set_time_limit(120s)
  tab = open_page()
  tab.click("Wait a day")
  text = saved_text(tab)
  damaged = if each(true, false) {
    text.replace(`"poured":`, `"poured":1`)
  } else {
    text.replace(`[[1,{"p":0,`, `[[1,{"p":99999,`)
  }

  expect damaged != text and not tab.is_visible(unreadable)
  store_save(tab, damaged)
  tab.reload()
  expect text_of(tab, ".date") == "Day 1 spring" and tab.is_visible(unreadable)
  tab.click("Wait a day")
  wait(1s)
  expect tab.stored(:local, "{storage_key}.unread") == some(damaged)
}

test "a tab follows another's changes, and doesn't put a stale root ball over them" {
  set_time_limit(120s)
  first = open_page()
  second = open_page()
  first.click("Tip it out")
  second.click("Give it away")
  second.click("Give away")
  wait(1s)
  expect text_of(first, "h2") == "Monty" and not first.is_visible("Slide it back in")
  expect read_on_bench(first) == read_on_bench(second)
}

test "a trim that's agreed to after another tab's change is dropped" {
  set_time_limit(120s)
  first = open_page()
  second = open_page()
  click_each(first, ["Tip it out", "Tease and trim", "Loosen all round", "Slide it back in"])
  click_each(second, ["Give it away", "Give away"])
  monty = read_on_bench(second)
  wait(1s)
  first.click("Trim and slide in")
  expect text_of(first, "h2") == "Monty" and read_on_bench(first) == monty
}

test "the plant that's given away is the one that was named, though another tab has moved it" {
  set_time_limit(120s)
  first = open_page()
  second = open_page()
  first.click("Give it away")
  (given, left) = each(("Lily", "Monty"), ("Old Penny", "Lily | Monty"))
  click_each(second, [given, "Give it away", "Give away"])
  wait(1s)
  first.click("Give away")
  wait(1s)
  expect names(first) == left and names(second) == left
}

test "another tab's change ends a wait" {
  set_time_limit(120s)
  first = open_page()
  second = open_page()
  click_each(first, ["Repeat this", "A month"])
  second.click("Pour 280 ml")
  wait(5s)
  expect text_of(first, ".date") == "Day 1 spring"
    and text_of(first, ".last-watered") == "Watered today"
}

test "a new cutting is still there after a reload" {
  tab = open_page()
  click_each(tab, ["Pot up a cutting", "Put it on the sill"])
  tab.reload()
  expect names(tab) == "Lily | Old Penny | Monty | Snake plant"
}

test "a tab that slept through another's saves doesn't put its old sill over them" {
  set_time_limit(120s)
  tab = open_page()
  tab.click("Below")
  text = saved_text(tab)
  store_save(tab, redated(text, 1, 200), is_heard: false)

  // It catches up as soon as it's shown, and in any case before it saves.
  if each(true, false) {
    tab.hide()
    tab.show()
    expect text_of(tab, ".date strong") == "Day 200"
  }

  tab.click("Left rim")
  wait(1s)
  tab.reload()
  expect text_of(tab, ".date strong") == "Day 200"
}

// The things that a player would most mind doing again.
type Deed = cutting | gift | trim | repotting

fn carry_out(tab: BrowserTab, deed: Deed) {
  labels: List<Text> = match deed {
    :cutting => ["Pot up a cutting", "Put it on the sill"]
    :gift => ["Give it away", "Give away"]
    :trim => ["Tip it out", "Tease and trim", "Slice off the bottom", "Slide it back in"]
    :repotting => ["Tip it out", "New pot", "Repot"]
  }

  click_each(tab, labels)
}

test "nothing that's done in a tab replaces a save that it hasn't seen" {
  set_time_limit(5m)
  tab = open_page()
  tab.click("Below")
  text = saved_text(tab)
  store_save(tab, redated(text, 1, 200), is_heard: false)
  if each(true, false) { carry_out(tab, each(Deed.all)) } else { tab.click("A week") }
  wait(3s)
  expect saved_sill(tab).day >= 200
}

test "a save that fails is tried again on leaving, and the browser asks while it's still owed" {
  set_time_limit(120s)
  tab = open_page()
  tab.click("Below")
  wait(1s)
  tab.set_storage_full(true)
  carry_out(tab, :cutting)
  wait(1s)
  tab.hide()
  tab.show()
  expect tab.count(css("[role=tab]")) == 4
  tab.set_storage_full(false)
  tab.reload()
  expect tab.count(css("[role=tab]")) == 4 and tab.browser_messages() == ["Leave site?"]
  tab.reload()
  expect tab.browser_messages() == ["Leave site?"]
}

test "trying a failed save again doesn't erase one that another tab has made since" {
  set_time_limit(120s)
  tab = open_page()
  tab.click("Below")
  text = saved_text(tab)
  tab.set_storage_full(true)
  tab.click("Left rim")
  wait(1s)
  tab.set_storage_full(false)
  store_save(tab, redated(text, 1, 200))
  tab.reload()
  expect text_of(tab, ".date strong") == "Day 200" and tab.browser_messages() == ["Leave site?"]
}

test "a cutting isn't lost to a day that another tab began just before it" {
  set_time_limit(120s)
  (first, second) = (open_page(), open_page())
  first.click("Wait a day")
  wait(300ms)
  carry_out(second, :cutting)
  wait(2s)
  expect names(second) == "Lily | Old Penny | Monty | Snake plant"
}

test "a cutting, a gift, a trim or a repotting is stored before anything else can happen" {
  set_time_limit(5m)
  tab = open_page()
  deed = each(Deed.all)
  carry_out(tab, deed)
  at_once = stored_now(tab)
  residents = saved_sill(tab).residents
  expect at_once is not none and at_once == stored_now(tab)
  expect match deed {
    :cutting => residents.size == 4
    :gift => residents.size == 2
    :trim => residents[1].plant.ball.lengths.size < 4600
    :repotting => residents[1].plant.pots().size == 3
  }
}

test "work on the bench outlasts another tab's watering of a different plant" {
  set_time_limit(120s)
  (first, second) = (open_page(), open_page())
  click_each(first, ["Tip it out", "Tease and trim", "Slice off the bottom"])
  click_each(second, ["Lily", "Pour 90 ml"])
  wait(1s)
  expect first.is_visible("Slide it back in") and first.is_enabled("Undo")
}

test "a tab stays with its plant when another gives away the one before it" {
  set_time_limit(120s)
  (first, second) = (open_page(), open_page())
  click_each(second, ["Lily", "Give it away", "Give away"])
  wait(1s)
  expect names(first) == "Old Penny | Monty" and text_of(first, "h2") == "Old Penny"
}

const work_dropped = "Old Penny was changed in another tab, so your work on its roots was dropped."

test "another tab's change takes work off the bench only if it's to that plant, and says so" {
  set_time_limit(5m)
  (first, second) = (open_page(), open_page())
  click_each(first, ["Tip it out", "Tease and trim", "Slice off the bottom"])
  trimmed = text_of(first, ".figures dd")
  (name, deed) = (each("Lily", "Old Penny"), each(Deed.all))
  second.click(name)
  carry_out(second, deed)
  wait(1s)
  is_changed = name == "Old Penny" and deed != :cutting
  expect first.is_visible(work_dropped) == is_changed
  if not is_changed {
    first.click("Slide it back in")
    expect text_of(first, "h2") == "Old Penny" and read_on_bench(first).starts_with(trimmed)
  }

  expect names(first) == names(second)
}

test "leaving the bench is asked about just when the roots have been changed" {
  set_time_limit(5m)
  tab = open_page()
  click_each(tab, ["Tip it out", "Tease and trim", "Loosen all round"])
  (labels, is_asked): (List<Text>, Bool) =
    each((["New pot"], true), (["Undo"], false), (["New pot", "Repot"], false))
  click_each(tab, labels)
  tab.reload()
  expect tab.browser_messages().has("Leave site?") == is_asked
}

test "a cutting waits in its dialog if another tab has filled the sill" {
  set_time_limit(120s)
  (first, second) = (open_page(), open_page())
  first.click("Pot up a cutting")
  first.type("Name", "Fern")
  for _ in 0..2 { carry_out(second, :cutting) }
  wait(1s)
  first.press_in("Name", "enter")
  expect first.count(css("dialog")) == 1
  expect first.is_disabled(css("dialog button", text: "The sill is full"))
  carry_out(second, :gift)
  wait(1s)
  first.click("Put it on the sill")
  expect names(first) == "Lily | Old Penny | Monty | Snake plant | Fern"
}
