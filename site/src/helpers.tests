import json { Json }
import test_tabs { BrowserTab, TestColor, css, open_blank_tab, wait }
import ./rules/foliage { Foliage, Leaf }
import ./rules/roots { Roots }
import ./rules/sill { Resident, Sill }

// The canvas is then 900 pixels wide and 800 high. Few frames are painted, to keep tests quick.
pub fn open_page() -> BrowserTab { open_at_size(open_blank_tab(), 1300, 800) }

pub fn open_touch_screen(width: Int, height: Int) -> BrowserTab {
  tab = open_blank_tab()
  tab.add_touch_screen()
  open_at_size(tab, width, height)
}

fn open_at_size(tab: BrowserTab, width: Int, height: Int) -> BrowserTab {
  tab.resize(width, height)
  tab.set_reduced_motion(true)
  tab.set_frame_rate(5)
  tab.visit("/")
  wait(1s)
  tab
}

pub fn click_each(tab: BrowserTab, labels: [Text]) {
  for label in labels { tab.click(label) }
}

pub fn open_and_click(labels: [Text]) -> BrowserTab {
  tab = open_page()
  click_each(tab, labels)
  tab
}

// A day takes 220 ms to pass, and is saved after 600 ms of quiet.
pub fn wait_days(tab: BrowserTab, days: Int, pause: Duration = 250ms) {
  for _ in 0..days {
    tab.click("Wait a day")
    wait(pause)
  }
}

pub fn open_on_day(day: Int, name: Str) -> BrowserTab {
  tab = open_page()
  tab.click(name)
  wait_days(tab, day - 1)
  expect text_of(tab, ".date strong") == "Day {day}"
  tab
}

// Turns on the chosen plant's routine, which pours where it did before.
pub fn set_routine(tab: BrowserTab, ml: Int, how_often: Str, empties_saucer: Bool = true) {
  tab.type("How much to pour", "{ml}")
  tab.type("How often", how_often)
  if not tab.is_checked("Repeat this") { tab.click("Repeat this") }
  emptying = "Empty the saucer between waterings"
  if tab.is_checked(emptying) != empties_saucer { tab.click(emptying) }
}

// The chosen plant will stand in a full saucer as the days pass.
pub fn start_drowning(tab: BrowserTab, ml: Int = 600) {
  set_routine(tab, ml, "every day", empties_saucer: false)
}

pub fn text_of(tab: BrowserTab, selector: Str) -> Text { tab.texts(css(selector)).join(" | ") }

// The panel's tabs, which on the sill are the plants.
pub fn names(tab: BrowserTab) -> Text { text_of(tab, "[role=tab]") }

pub const drooping = "The leaves are drooping."
pub const yellowing = "Old leaves are yellowing."
pub const scorched = "Some tips are brown and crisp."
pub const stunted = "New leaves are small and pale."
pub const content = "The leaves are firm and green."

pub fn clues(tab: BrowserTab) -> List<Text> { tab.texts(css(".clues strong")) }

// The meters of living root, and the percentages of room used, circling and rotten.
pub fn figures(tab: BrowserTab) -> List<Text> { tab.texts(css(".figures dd")) }

// The meters and the leaves of the old plant, and then of the new.
pub fn figures_of_halves(tab: BrowserTab) -> Text { text_of(tab, ".halves b") }

// Tips the chosen plant out, gives what these parts of the panel say, and slides it back in.
pub fn read_on_bench(tab: BrowserTab, parts: Str = ".figures dd, .pots li, .ledger b") -> Text {
  tab.click("Tip it out")
  found = text_of(tab, parts)
  tab.click("Slide it back in")
  found
}

// How many of 40 pixels along a line of the next frame have a color that's being looked for.
pub fn count_pixels(
  tab: BrowserTab,
  from: (F64, F64),
  to: (F64, F64),
  is_wanted: fn(TestColor) -> Bool,
) -> Int {
  wait(400ms)
  var found = 0
  for step in 0..40 {
    share = F64(step) / 39.0
    (x, y) = (from.0 + (to.0 - from.0) * share, from.1 + (to.1 - from.1) * share)
    if is_wanted(tab.color_at(css("canvas"), x, y)) { found += 1 }
  }

  found
}

pub fn middle_of(tab: BrowserTab, target: Str) -> (F64, F64) {
  box = tab.bounding_box(target)
  (box.x + box.width / 2.0, box.y + box.height / 2.0)
}

// Scrolls a control to the middle of the panel, and gives how far down the window it then is.
pub fn scroll_to(tab: BrowserTab, control: Str) -> F64 {
  sheet = tab.bounding_box(css(".sheet"))
  tab.scroll_by(css(".sheet"), 0.0, middle_of(tab, control).1 - sheet.y - sheet.height / 2.0)
  wait(1s)
  middle_of(tab, control).1
}

pub fn tap_at(tab: BrowserTab, x: F64, y: F64) {
  tab.finger_down(css("main"), x, y)
  tab.finger_up()
}

pub fn press_canvas(tab: BrowserTab, x: F64, y: F64) {
  tab.point_at(css("canvas"), x, y)
  tab.pointer_down()
}

// This isn't taken from the page, so that the tests notice if older saves would no longer be found.
pub const storage_key = "time-to-repot"

pub fn stored_now(tab: BrowserTab) -> Text? { tab.stored(:local, storage_key) }

// What's stored once the page has had time to save.
pub fn saved_text(tab: BrowserTab) -> Text {
  wait(1s)
  stored_now(tab) else panic("the sill has been saved")
}

data Saved { sill: Sill, chosen: Int = 1 }
Saved is Json

pub fn saved_sill(tab: BrowserTab) -> Sill { json.decode<Saved>(saved_text(tab)).sill }

pub fn saved_names(tab: BrowserTab) -> Text {
  saved_sill(tab).residents.map(resident => resident.plant.name).join(" | ")
}

pub fn leaves_of(tab: BrowserTab, name: Str) -> List<Leaf> {
  found = saved_sill(tab).residents.first_where(resident => resident.plant.name == name)
  found?.plant.foliage.leaves else panic("that plant is on the sill")
}

// The roots that the chosen plant has in its pot.
pub fn saved_ball(tab: BrowserTab) -> Roots {
  saved = json.decode<Saved>(saved_text(tab))
  saved.sill.residents[saved.chosen].plant.ball
}

// Writes a save as another tab would. A tab that's frozen doesn't hear of it.
pub fn store_save(tab: BrowserTab, text: Str, is_heard: Bool = true) {
  tab.store(:local, storage_key, text, is_heard: is_heard)
}

pub fn remove_save(tab: BrowserTab) { tab.store(:local, storage_key, none) }

// The next tab to be opened is then a new player's.
pub fn close_and_forget(tab: BrowserTab) {
  remove_save(tab)
  tab.close()
}

// A save with nothing but the sill, as the oldest have.
pub fn save_of(sill: Sill) -> Text { "\{\"sill\":{json.encode(sill)}}" }

// A save of one plant, with other leaves than it grew.
pub fn save_with_leaves(resident: Resident, foliage: Foliage) -> Text {
  save_of(Sill { residents: [resident] })
    .replace(json.encode(resident.plant.foliage), json.encode(foliage))
}

// The same save, with another date.
pub fn redated(text: Str, from: Int, to: Int) -> Text {
  text.replace("\"day\":{from},", "\"day\":{to},")
}

// What a new player's tab saves after these presses, if it has heard from no other.
pub fn saved_elsewhere(labels: [Text]) -> Text {
  other = open_at_size(open_blank_tab(browser: "elsewhere"), 1300, 800)
  click_each(other, labels)
  text = saved_text(other)
  close_and_forget(other)
  text
}

// What a player would most mind doing again, and how many plants a new player has after it.
pub table Deed | plants: Int {
  cutting      | 4
  gift         | 2
  trim         | 3
  repotting    | 3
  division     | 4
}

pub fn Deed.presses(self) -> List<Text> {
  match self {
    :cutting => ["Pot up a cutting", "Put it on the sill"]
    :gift => ["Give it away", "Give away"]
    :trim => ["Tip it out", "Tease and trim", "Slice off the bottom", "Slide it back in"]
    :repotting => ["Tip it out", "New pot", "Repot"]
    :division => ["Tip it out", "Divide", "Divide the ball", "Pot both"]
  }
}

pub fn carry_out(tab: BrowserTab, deed: Deed) { click_each(tab, deed.presses()) }

// Whether a new player's sill shows the deed, if Old Penny was chosen for it.
pub fn Deed.shows_on(self, sill: Sill) -> Bool {
  plants = sill.residents.map(resident => resident.plant)
  match self {
    :cutting => plants.any(plant => plant.name == "Snake plant")
    :gift => plants.all(plant => plant.name != "Old Penny")
    :trim => plants[1].ball.lengths.size < 4600
    :repotting => plants[1].pots().size == 3
    :division => plants[1].divisions.size == 1 and plants[2].name == "Pilea"
  }
}
