import json { Json }
import test_tabs { BrowserTab, TestColor, css, open_blank_tab, wait }
import ./rules/foliage { Foliage }
import ./rules/roots { Roots }
import ./rules/sill { Resident, Sill }

// The canvas is then 900 pixels wide and 800 high. Few frames are painted, to keep tests quick.
pub fn open_page() -> BrowserTab { open_at_size(open_blank_tab(), 1300, 800) }

pub fn open_touch_screen(width: Int, height: Int) -> BrowserTab {
  tab = open_blank_tab()
  tab.add_touch_screen()
  open_at_size(tab, width, height)
}

fn open_at_size(tab: BrowserTab, width: Int, height: Int) -> BrowserTab {
  tab.resize(width, height)
  tab.set_reduced_motion(true)
  tab.set_frame_rate(5)
  tab.visit("/")
  wait(1s)
  tab
}

pub fn text_of(tab: BrowserTab, selector: Str) -> Text { tab.texts(css(selector)).join(" | ") }

pub fn click_each(tab: BrowserTab, labels: [Str]) {
  for label in labels { tab.click(label) }
}

pub fn wait_days(tab: BrowserTab, days: Int) {
  for _ in 0..days {
    tab.click("Wait a day")
    wait(250ms)
  }
}

// How many of 40 pixels along a line of the next frame have a color that's being looked for.
pub fn count_pixels(
  tab: BrowserTab,
  from: (F64, F64),
  to: (F64, F64),
  is_wanted: fn(TestColor) -> Bool,
) -> Int {
  wait(400ms)
  var found = 0
  for step in 0..40 {
    share = F64(step) / 39.0
    (x, y) = (from.0 + (to.0 - from.0) * share, from.1 + (to.1 - from.1) * share)
    if is_wanted(tab.color_at(css("canvas"), x, y)) { found += 1 }
  }

  found
}

pub fn press_canvas(tab: BrowserTab, x: F64, y: F64) {
  tab.point_at(css("canvas"), x, y)
  tab.pointer_down()
}

// This isn't taken from the page, so that the tests notice if older saves would no longer be found.
pub const storage_key = "time-to-repot"

pub fn stored_now(tab: BrowserTab) -> Text? { tab.stored(:local, storage_key) }

// What's stored once the page has had time to save.
pub fn saved_text(tab: BrowserTab) -> Text {
  wait(1s)
  stored_now(tab) else panic("the sill has been saved")
}

data Saved { sill: Sill, chosen: Int = 1 }
Saved is Json

pub fn saved_sill(tab: BrowserTab) -> Sill { json.decode<Saved>(saved_text(tab)).sill }

// The roots that the chosen plant has in its pot.
pub fn saved_ball(tab: BrowserTab) -> Roots {
  saved = json.decode<Saved>(saved_text(tab))
  saved.sill.residents[saved.chosen].plant.ball
}

// Writes a save as another tab would. A tab that's frozen doesn't hear of it.
pub fn store_save(tab: BrowserTab, text: Str, is_heard: Bool = true) {
  tab.store(:local, storage_key, text, is_heard: is_heard)
}

pub fn remove_save(tab: BrowserTab) { tab.store(:local, storage_key, none) }

// The next tab to be opened is then a new player's.
pub fn close_and_forget(tab: BrowserTab) {
  remove_save(tab)
  tab.close()
}

// A save with nothing but the sill, as the oldest have.
pub fn save_of(sill: Sill) -> Text { "\{\"sill\":{json.encode(sill)}}" }

// A save of one plant, with other leaves than it grew.
pub fn save_with_leaves(resident: Resident, foliage: Foliage) -> Text {
  save_of(Sill { residents: [resident] })
    .replace(json.encode(resident.plant.foliage), json.encode(foliage))
}

// The same save, with another date.
pub fn redated(text: Str, from: Int, to: Int) -> Text {
  text.replace("\"day\":{from},", "\"day\":{to},")
}

// What a new player's tab saves after these presses, if it has heard from no other.
pub fn saved_elsewhere(labels: [Str]) -> Text {
  other = open_at_size(open_blank_tab(browser: "elsewhere"), 1300, 800)
  click_each(other, labels)
  text = saved_text(other)
  close_and_forget(other)
  text
}
