import test_tabs { BrowserTab, css, wait }
import ../helpers {
  click_each, count_pixels, figures, figures_of_halves, names, open_and_click, open_page,
  press_canvas, read_on_bench, saved_sill, stored_now, text_of, wait_days,
}

with test_tabs

fn dividing(name: Str) -> BrowserTab { open_and_click([name, "Tip it out", "Divide"]) }

// How many of 40 pixels down a line of the picture have a root in them.
fn roots_at(tab: BrowserTab, x: F64) -> Int {
  count_pixels(tab, (x, 300.0), (x, 560.0), color => color.r > 70)
}

test "the halves follow the ball as it's turned, by the slider or by a drag" {
  tab = dividing("Monty")
  expect text_of(tab, ".halves dt") == "Monty | New plant"
  expect figures_of_halves(tab) == "12.4 m | 5 | 1.4 m | 2"
  tab.type("Turn the root ball", "90")
  expect figures_of_halves(tab) == "6.9 m | 4 | 6.8 m | 3"
  tab.type("Turn the root ball", "0")
  wait(400ms)
  press_canvas(tab, 800.0, 400.0)
  tab.point_at(css("canvas"), 210.0, 400.0)
  tab.pointer_up()
  expect figures_of_halves(tab) == "1.4 m | 2 | 12.4 m | 5"
}

test "the picture has the halves apart, with the new plant's on the right" {
  set_time_limit(120s)
  tab = dividing("Monty")
  expect roots_at(tab, 170.0) > 5 and roots_at(tab, 450.0) == 0 and roots_at(tab, 570.0) == 0
  tab.type("Turn the root ball", "-180")
  expect roots_at(tab, 730.0) > 5 and roots_at(tab, 450.0) == 0 and roots_at(tab, 330.0) == 0
}

test "earlier trimming counts, and so does undoing it" {
  tab = dividing("Old Penny")
  click_each(tab, ["Tease and trim", "Slice off the bottom"])
  whole = figures(tab)[0]
  tab.click("Divide")
  meters = [whole, tab.texts(css(".halves b"))[0], tab.texts(css(".halves b"))[2]].map(text => {
    text.replace(" m", "").to_float() else panic("that's a number of meters")
  })

  expect meters[0] < 27.0 and (meters[1] + meters[2] - meters[0]).abs() < 0.15
  tab.click("Undo")
  expect figures_of_halves(tab) == "9.2 m | 6 | 19.1 m | 12"
}

test "a plant with two leaves is refused" {
  set_time_limit(120s)
  tab = open_page()
  wait_days(tab, 60, pause: 400ms)
  expect text_of(tab, ".date strong") == "Day 61"
  click_each(tab, ["Lily", "Tip it out", "Divide"])
  expect text_of(tab, ".fit") == "Too few leaves. Dividing takes 4, and it has 2."
  expect tab.is_disabled("Divide the ball")
}

fn read(tab: BrowserTab, name: Str, parts: Str) -> Text {
  tab.click(name)
  read_on_bench(tab, parts: parts)
}

fn leaf_counts(tab: BrowserTab) -> List<Int> {
  saved_sill(tab).residents.map(resident => Int(resident.plant.foliage.leaves.size))
}

fn with_tuppence() -> BrowserTab {
  tab = dividing("Old Penny")
  expect figures_of_halves(tab) == "9.2 m | 6 | 19.1 m | 12"
  tab.click("Divide the ball")
  tab.type("Name of the new plant", " Tuppence ")
  tab.click("Pot both")
  tab
}

test "the new plant stands just right of the old one, is chosen, and is saved at once" {
  set_time_limit(120s)
  tab = with_tuppence()
  expect (stored_now(tab) else "").contains("Tuppence")
  for _ in 0..2 {
    expect names(tab) == "Lily | Old Penny | Tuppence | Monty" and text_of(tab, "h2") == "Tuppence"
    tab.reload()
  }

  expect tab.browser_messages().is_empty() and leaf_counts(tab)[1..3] == [6, 12]
  balls = saved_sill(tab).residents.map(resident => resident.plant.ball)
  expect balls[1].lengths.size == 1470 and balls[2].lengths.size == 3130
}

test "the two share the water and the past, and giving one away leaves the other as it was" {
  set_time_limit(120s)
  tab = with_tuppence()
  parts = ".figures div:nth-child(2) dd, .findings strong, .poured, .ledger li:nth-child(3) b"
  expect read(tab, "Old Penny", parts) == "31% | Not rooted in. | 2,026 ml poured | 1,138 ml"
  expect read(tab, "Tuppence", parts) == "68% | Not rooted in. | 4,314 ml poured | 2,422 ml"
  for name in ["Old Penny", "Tuppence"] {
    expect read(tab, name, ".age, .pots b") == "147 days old | 70 days | 77 days | 0 days"
    expect read(tab, name, ".pots span")
      == "Small clay pot | Medium glazed belly jar | Medium glazed belly jar"
  }

  expect read(tab, "Old Penny", ".division") == "Divided from Tuppence on Day 1."
  expect read(tab, "Monty", ".division") == ""
  tuppence = saved_sill(tab).residents[2]
  click_each(tab, ["Old Penny", "Give it away", "Give away"])
  expect names(tab) == "Lily | Tuppence | Monty" and saved_sill(tab).residents[1] == tuppence
  expect read(tab, "Tuppence", ".division") == "Divided from Old Penny on Day 1."
}

test "a new plant with no name goes by its kind, and both keep the routine and its days" {
  set_time_limit(120s)
  tab = dividing("Monty")
  tab.type("Turn the root ball", "90")
  tab.click("Divide the ball")
  tab.type("Turn the root ball", "0")
  expect figures_of_halves(tab) == "6.9 m | 4 | 6.8 m | 3"
  tab.click("Pot both")
  expect names(tab) == "Lily | Old Penny | Monty | Monstera" and leaf_counts(tab)[2..] == [4, 3]
  before = saved_sill(tab).residents[2..].map(resident => resident.plant.bed.water.poured)
  for ml in [100, 100, 100, 200] {
    tab.click("Wait a day")
    for index, resident in saved_sill(tab).residents[2..] {
      expect resident.plant.bed.water.poured - before[index] == ml * 1000
      expect resident.routine.place == :left
    }
  }
}

fn with_the_new_half_trimmed() -> BrowserTab {
  tab = dividing("Old Penny")
  click_each(tab, ["Divide the ball", "New plant", "Classic"])
  expect text_of(tab, ".fit p") == "Too tight. Trimming would take 27% of this half's roots."
  expect tab.is_disabled("Pot both")
  tab.click("Trim to fit")
  expect figures_of_halves(tab) == "9.2 m | 6 | 13.5 m | 12"
  tab
}

test "calling it off gives back the whole ball, with no trim of either half" {
  set_time_limit(120s)
  tab = with_the_new_half_trimmed()
  tab.click("Call it off")
  expect figures_of_halves(tab) == "9.2 m | 6 | 19.1 m | 12" and tab.is_disabled("Undo")
  tab.click("Look")
  expect figures(tab)[0] == "28.4 m"
  tab.click("Slide it back in")
  expect names(tab) == "Lily | Old Penny | Monty" and leaf_counts(tab)[1] == 18
  expect read(tab, "Old Penny", ".pots b") == "70 days | 77 days"
}

test "a trim to fit touches one half, and costs it no leaves and no water" {
  set_time_limit(120s)
  tab = with_the_new_half_trimmed()
  tab.click("Pot both")
  parts = ".figures div:first-child dd, .pots li:last-child span, .poured"
  expect read(tab, "Pilea", parts) == "13.5 m | Medium glazed pot | 4,314 ml poured"
  expect read(tab, "Old Penny", parts) == "9.2 m | Medium glazed belly jar | 2,026 ml poured"
  expect leaf_counts(tab)[1..3] == [6, 12]
}

fn red_at(tab: BrowserTab, x: F64) -> Int {
  count_pixels(tab, (x, 300.0), (x, 520.0), color => color.r > 150 and color.g < 80)
}

test "a half that's too tight is marked and drawn so, whichever is being looked at" {
  set_time_limit(120s)
  tab = dividing("Old Penny")
  click_each(tab, ["Divide the ball", "New plant", "Classic", "Old plant"])
  expect names(tab) == "Old plant | New plant (too tight)" and tab.is_disabled("Pot both")
  expect text_of(tab, ".fit") == "It fits, and the roots would use 31% of the room."
  expect red_at(tab, 800.0) > 0 and red_at(tab, 100.0) == 0
}

test "too few roots or a full sill is a refusal, until a plant is given away" {
  set_time_limit(120s)
  tab = open_page()
  click_each(tab, ["Pot up a cutting", "Put it on the sill", "Tip it out", "Divide"])
  expect text_of(tab, ".fit")
    == "Too few roots. Each half needs 60 living lengths, and one would have 0."
  expect tab.is_disabled("Divide the ball")
  click_each(tab, ["Slide it back in", "Pot up a cutting", "Put it on the sill"])
  click_each(tab, ["Old Penny", "Tip it out", "Divide"])
  expect text_of(tab, ".fit") == "The sill is full. Give a plant away to make room for the new one."
  expect tab.is_disabled("Divide the ball")
  tab.click("Slide it back in")
  tab.click(css("[role=tab]:last-child"))
  click_each(tab, ["Give it away", "Give away", "Old Penny", "Tip it out", "Divide"])
  expect text_of(tab, ".fit") == ""
  click_each(tab, ["Divide the ball", "Pot both"])
  expect names(tab) == "Lily | Old Penny | Pilea | Monty | Snake plant"
}

fn tab_to(tab: BrowserTab, label: Str, key: Str = "tab") {
  for _ in 0..40 {
    if not tab.is_focused(label) { tab.press(key) }
  }

  expect tab.is_focused(label)
}

test "a plant can be divided with the keyboard alone" {
  set_time_limit(120s)
  tab = open_page()
  tab.press_in("Tip it out", "enter")
  tab_to(tab, "Look", key: "shift+tab")
  tab.press("end")
  tab_to(tab, "Turn the root ball", key: "shift+tab")
  tab.press("home")
  expect figures_of_halves(tab) == "19.1 m | 13 | 9.2 m | 5"
  tab_to(tab, "Divide the ball")

  // A second Enter lands on nothing that can be pressed.
  for key in ["enter", "enter", "tab", "t", "shift+tab", "shift+tab", "right"] { tab.press(key) }
  for label in ["Small", "Trim to fit", "Pot both"] {
    tab_to(tab, label)
    tab.press("enter")
  }

  expect names(tab) == "Lily | Old Penny | t | Monty" and tab.is_focused("Tip it out")
  expect tab.has_text(css(".about"), "Pilea in a small glazed belly jar.")
}

fn lengths_on_the_sill(tab: BrowserTab) -> List<Int> {
  saved_sill(tab).residents.map(resident => resident.plant.ball.living_count())
}

test "a plant that has filled a large pot asks to be divided, and then both halves grow" {
  set_time_limit(5m)
  tab = open_page()
  expect text_of(tab, ".clues li").ends_with("The roots have run out of room. Time to repot.")
  click_each(tab, ["Lily", "Repeat this", "Old Penny", "Repeat this"])
  click_each(tab, ["Tip it out", "New pot", "Repot"])
  tab.type("How much to pour", "500")
  click_each(tab, ["Pour 500 ml", "A month", "A month"])
  wait(10s)
  expect text_of(tab, ".date strong") == "Day 61"
  expect text_of(tab, ".clues li")
    .ends_with("The roots have run out of room. Time to divide it, or trim them.")
  click_each(tab, ["Tip it out", "Divide"])
  expect figures_of_halves(tab) == "24.9 m | 10 | 32.8 m | 12"
  click_each(tab, ["Divide the ball", "Pot both"])
  parts = ".figures div:nth-child(2) dd, .division"
  expect read(tab, "Old Penny", parts) == "43% | Divided from Pilea on Day 61."
  expect read(tab, "Pilea", parts) == "56% | Divided from Old Penny on Day 61."
  before = lengths_on_the_sill(tab)
  tab.click("A month")
  wait(5s)
  after = lengths_on_the_sill(tab)
  expect text_of(tab, ".date strong") == "Day 91" and after[1] > before[1] and after[2] > before[2]
}
