// One double click on a dialog's button does just what one click does.
import test_tabs { BrowserTab, css, wait }
import ./helpers { open_page, press_canvas, saved_sill, text_of }
import ./rules/hand_me_downs

with test_tabs

test "a double click puts one cutting on the sill, chooses it, and waters no other plant" {
  set_time_limit(120s)
  tab = open_page()
  tab.click("Pot up a cutting")
  tab.double_click("Put it on the sill")
  expect text_of(tab, "[role=tab]") == "Lily | Old Penny | Monty | Snake plant"
  expect text_of(tab, "h2") == "Snake plant"
  expect saved_sill(tab).residents[..3].map(resident => resident.plant.bed.water.poured)
    == hand_me_downs.first_sill().residents.map(resident => resident.plant.bed.water.poured)
}

test "a double click out of the help chooses no plant, and a single press then does" {
  tab = open_page()
  tab.click("How to play")
  tab.double_click("Back to the plants")
  expect text_of(tab, "h2") == "Old Penny"
  press_canvas(tab, 870.0, 500.0)
  tab.pointer_up()
  expect text_of(tab, "h2") == "Monty"
}
