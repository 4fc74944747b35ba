import test_tabs { css, wait }
import ../helpers { open_page, text_of }

with test_tabs

test "one root can be snipped with the keyboard alone" {
  tab = open_page()
  for label in ["Tip it out", "Tease and trim", "Snip"] { tab.press_in(label, "enter") }
  wait(400ms)
  expect tab.attribute(css("canvas"), "tabindex") == some("0")
  tab.press_in(css("canvas"), "space")
  expect tab.is_enabled("Undo") and text_of(tab, ".figures dd") != "0.0 m | 0% | 0% | 0%"
}
