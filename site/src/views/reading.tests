import test_tabs { BrowserTab, TestColor, css, wait }
import ../helpers {
  click_each, count_pixels, figures, open_and_click, open_page, press_canvas, start_drowning,
  text_of,
}
import ../rules/hand_me_downs

with test_tabs

fn milliliters(text: Str) -> Int {
  (number, _) = text.cut(' ')
  number.replace(",", "").to_int() else panic("{text} doesn't start with a number")
}

// Held, drained, drunk and evaporated.
fn ledger(tab: BrowserTab) -> List<Int> {
  tab.texts(css(".ledger b")).map(text => milliliters(text))
}

test "the roots and the water are hidden until the plant is tipped out" {
  tab = open_page()
  expect tab.count(css(".figures")) == 0 and tab.count(css(".ledger")) == 0
  tab.click("Tip it out")
  expect tab.count(css(".figures")) == 1 and tab.count(css(".ledger")) == 1
  expect text_of(tab, ".pots span") == "Small clay pot | Medium glazed belly jar"
  expect text_of(tab, ".pots b") == "70 days | 77 days"
  tab.click("Slide it back in")
  expect tab.count(css(".figures")) == 0
}

test "the figures are those of the plant that was tipped out" {
  set_time_limit(120s)
  monty = hand_me_downs.first_sill().residents[2].plant
  lengths = monty.ball.lengths.values()
  var millimeters = 0.0
  for length in lengths {
    millimeters += (length.end - monty.ball.start_of(length)).length()
  }

  circling = (lengths.count(length => length.circles is not none) * 100).ceil_div(lengths.size)

  tab = open_page()
  tab.click("Monty")
  tab.click("Tip it out")
  expect text_of(tab, ".figures dd")
    == "{(millimeters / 1000.0).to_fixed(1)} m | {lengths.size / 46}% | {circling}% | 0%"
  expect tab.has_text(css(".findings"), "more to like on the left")
  account = monty.bed.water.account()
  expect ledger(tab) == [account.held, account.drained, account.drunk, account.evaporated]
  expect text_of(tab, ".figures dt") == "Living root | Room used | Circling | Rotten"
  expect text_of(tab, ".ledger span")
    == "Held in the mix and saucer | Drained away | Drunk by the plant | Evaporated"
}

test "a pour shows in the ledger as held, and an emptied saucer as drained" {
  tab = open_page()
  tab.click("Lily")
  tab.click("Tip it out")
  (poured, before) = (milliliters(text_of(tab, ".poured")), ledger(tab))
  tab.click("Slide it back in")
  tab.click("Pour 90 ml")
  tab.click("Empty saucer (90 ml)")
  tab.type("How much to pour", "40")
  tab.click("Pour 40 ml")
  tab.click("Tip it out")
  expect ledger(tab) == [before[0] + 40, before[1] + 90, before[2], before[3]]
  expect milliliters(text_of(tab, ".poured")) == poured + 130 and ledger(tab).sum() == poured + 130
}

test "tipping a plant out stops the days" {
  tab = open_page()
  tab.click("A month")
  tab.click("Tip it out")
  wait(2s)
  expect text_of(tab, ".age") == "148 days old"
}

const well_spread = "Well spread. The roots found damp and air all through the pot."
const shallow = "Shallow. Few roots are near the bottom. New or trimmed ones need time, and none go down into dust or mud."
const not_rooted_in = "Not rooted in. The roots still have the shape of an earlier pot."
const sparse = "Sparse. The roots have reached only a little of this pot."

fn tipped_out(name: Str) -> BrowserTab { open_and_click([name, "Tip it out"]) }

fn verdict(tab: BrowserTab) -> List<Text> { tab.texts(css(".findings li")) }
fn room_used(tab: BrowserTab) -> Text { figures(tab)[1] }

test "each hand-me-down has its verdict" {
  set_time_limit(120s)
  expect verdict(tipped_out("Lily")) == [well_spread]
  expect verdict(tipped_out("Old Penny"))
    == ["Pot-bound. There's no room left for new roots.", well_spread]
  expect verdict(tipped_out("Monty")) == ["Lopsided. The roots found more to like on the left."]
}

test "a cutting that's never watered is sparse" {
  set_time_limit(5m)
  tab = open_page()
  tab.click("Pot up a cutting")
  tab.click("Pilea")
  tab.click("Put it on the sill")
  wait_until_day(tab, 101)
  tab.click("Tip it out")
  expect text_of(tab, ".pots li") == "Small clay hourglass 100 days"
  expect verdict(tab) == [sparse]
}

// A wait ends early whenever a plant begins to droop.
fn wait_until_day(tab: BrowserTab, wanted: Int) {
  while day(tab) < wanted {
    tab.click(if day(tab) + 7 <= wanted { "A week" } else { "Wait a day" })
    wait(2s)
  }
}

fn day(tab: BrowserTab) -> Int {
  text_of(tab, ".date strong").replace("Day ", "").to_int() else panic("the date has a number")
}

test "a ball that's trimmed to under a quarter of the room is sparse" {
  tab = tipped_out("Lily")
  tab.click("Tease and trim")
  for _ in 0..2 { tab.click("Slice off the bottom") }
  expect room_used(tab) == "22%"
  expect verdict(tab) == [sparse]
}

test "a ball that has lost its bottom is shallow, until the cut is undone" {
  tab = tipped_out("Old Penny")
  tab.click("Tease and trim")
  tab.click("Slice off the bottom")
  expect room_used(tab) == "92%" and verdict(tab) == [well_spread]
  tab.click("Slice off the bottom")
  expect room_used(tab) == "76%"
  expect verdict(tab) == [shallow]
  tab.click("Slice off the bottom")
  expect verdict(tab) == [shallow]
  for _ in 0..2 { tab.click("Undo") }
  expect verdict(tab) == [well_spread]
}

test "the verdict follows a tease, and counts the roots that hang below the pot as deep" {
  tab = tipped_out("Lily")
  click_each(tab, ["Tease and trim", "Loosen all round"])
  expect verdict(tab) == ["Deep. Most roots are near the bottom, where the damp lasts longest."]
  tab.click("Undo")
  expect verdict(tab) == [well_spread]
}

fn repotted_and_tipped_out(name: Str, shape: Str) -> BrowserTab {
  tab = tipped_out(name)
  click_each(tab, ["New pot", shape, "Large", "Repot", "Tip it out"])
  tab
}

test "a ball that's just been repotted isn't rooted in, however little room it uses" {
  tab = repotted_and_tipped_out("Lily", "Classic")
  expect room_used(tab) == "16%"
  expect verdict(tab) == [not_rooted_in]
}

test "a ball that's just been repotted is neither shallow nor lopsided, until it has rooted in" {
  set_time_limit(120s)
  tab = repotted_and_tipped_out("Monty", "Long tom")
  expect verdict(tab) == [not_rooted_in]
  tab.click("Slide it back in")
  wait_until_day(tab, 31)
  tab.click("Tip it out")
  expect verdict(tab).has("Lopsided. The roots found more to like on the left.")
}

// How many of some points down the canvas show a bright root.
fn root_pixels(tab: BrowserTab, x: F64) -> Int {
  count_pixels(tab, (x, 260.0), (x, 614.0), color => color.r > 70)
}

test "the first pot's roots are drawn in its own color, inside the second's" {
  set_time_limit(120s)
  tab = open_page()
  tab.click("Tip it out")
  expect amber_pixels(tab, 400.0) > 5
    and amber_pixels(tab, 220.0) == 0
    and root_pixels(tab, 220.0) > 3
}

fn amber_pixels(tab: BrowserTab, x: F64) -> Int {
  count_pixels(tab, (x, 260.0), (x, 540.0), color => color.r > color.b + 70)
}

test "lopsided roots are drawn on their own side, until the ball is turned or rewound" {
  set_time_limit(120s)
  tab = open_page()
  tab.click("Monty")
  tab.click("Tip it out")
  wait(400ms)
  expect root_pixels(tab, 370.0) > 2 * root_pixels(tab, 530.0) + 4
  tab.type("Turn the root ball", "180")
  wait(400ms)
  expect root_pixels(tab, 530.0) > 2 * root_pixels(tab, 370.0) + 4
  tab.type("Age of the roots", "0")
  wait(400ms)
  expect root_pixels(tab, 530.0) == 0 and text_of(tab, ".age") == "0 days old"
}

test "the slice is blue on the side that's watered, and turns with the ball" {
  tab = open_page()
  tab.click("Monty")
  tab.click("Pour 100 ml")
  tab.click("Tip it out")
  tab.click("Water")
  wait(400ms)
  expect tab.color_at(css("canvas"), 340.0, 185.0).b
    > tab.color_at(css("canvas"), 560.0, 185.0).b + 40
  tab.type("Turn the root ball", "180")
  wait(400ms)
  expect tab.color_at(css("canvas"), 560.0, 185.0).b
    > tab.color_at(css("canvas"), 340.0, 185.0).b + 40
}

test "a drag turns the ball, and a replay ends at today" {
  tab = open_page()
  tab.click("Tip it out")
  wait(400ms)
  press_canvas(tab, 450.0, 400.0)
  tab.point_at(css("canvas"), 300.0, 400.0)
  tab.pointer_up()
  tab.point_at(css("canvas"), 100.0, 400.0)

  // The ball's radius is about 302 pixels, so that drag is half a radian.
  expect tab.value("Turn the root ball") == "28"
  tab.click("Replay")
  wait(2520ms)
  expect text_of(tab, ".age") == "73 days old"
  wait(3s)
  expect text_of(tab, ".age") == "147 days old"
}

// The colors along a line through the bottom of Old Penny's roots, where a full saucer rots them.
fn lowest_roots(tab: BrowserTab) -> List<TestColor> {
  wait(400ms)
  List.filled_by(60, step => tab.color_at(css("canvas"), 270.0 + 6.0 * F64(step), 590.0))
}

test "roots that have rotted look sound when they're rewound to before that" {
  set_time_limit(120s)
  tab = tipped_out("Old Penny")
  sound = lowest_roots(tab)
  tab.click("Slide it back in")
  start_drowning(tab, ml: 280)
  wait_until_day(tab, 15)
  tab.click("Tip it out")
  expect lowest_roots(tab) != sound
  tab.type("Age of the roots", "147")
  expect lowest_roots(tab) == sound
}
