import test_tabs { css }
import ../helpers { names, open_page, text_of }

with test_tabs

test "a cutting goes in the pot that was chosen, watered in and with no roots yet" {
  tab = open_page()
  tab.click("Pot up a cutting")
  tab.click("Monstera")
  tab.type("Name", "  Fern ")
  tab.click("Classic")
  tab.click("Glazed")
  for layer in ["Top", "Lower", "Bottom"] { tab.click("{layer} layer: Soil") }
  tab.click("Put it on the sill")
  expect names(tab) == "Lily | Old Penny | Monty | Fern"
  expect tab.has_text(css(".about"), "Monstera in a small glazed pot.")
  tab.click("Tip it out")
  expect text_of(tab, ".figures dd") == "0.0 m | 0% | 0% | 0%"
  expect text_of(tab, ".ledger b") == "170 ml | 0 ml | 0 ml | 0 ml"
}

test "a canceled cutting isn't planted, a nameless one goes by its kind, and the sill fills" {
  tab = open_page()
  tab.click("Pot up a cutting")
  tab.type("Name", "Never")
  tab.click("Cancel")
  for _ in 0..2 {
    tab.click("Pot up a cutting")
    tab.press_in("Name", "enter")
  }

  expect names(tab) == "Lily | Old Penny | Monty | Snake plant | Snake plant"
  expect tab.is_disabled("The sill is full")
}

test "a plant is given away only if that's confirmed, and the last one stays" {
  tab = open_page()
  tab.click("Monty")
  tab.click("Give it away")
  tab.click("Cancel")
  expect names(tab) == "Lily | Old Penny | Monty"
  for _ in 0..2 {
    tab.click("Give it away")
    tab.click("Give away")
  }

  expect names(tab) == "Lily" and text_of(tab, "h2") == "Lily" and tab.is_disabled("Give it away")
}
