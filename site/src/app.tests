import test_tabs { css, open_tab }

with test_tabs

test "each plant's leaves give their own clue" {
  tab = open_tab("/")
  expect tab.texts(css(".clues strong")) == ["New leaves are small and pale."]
  tab.click("Lily")
  expect tab.texts(css(".clues strong")) == ["The leaves are drooping."]
}
