import test_tabs { css, open_tab }
import ./helpers/reading { chart_words }

with test_tabs

test "the figures can be put largest first, by value and not by spelling" {
  tab = open_tab("/")
  tab.paste("Name 1", "A\t900\nB\tsoon\nC\t1.2k\nD\t0")
  tab.click("Largest first")
  expect [1, 2, 3, 4].map(number => tab.value("Name {number}")) == ["C", "A", "D", "B"]
}

test "a figure can be moved with the keys, and Escape calls that off" {
  tab = open_tab("/")
  for (last_key, first_name) in [("escape", "Riverside"), ("space", "Northgate")] {
    tab.press_in(css(".entries li:first-child button:not(.ghost)"), "space")
    tab.press("down")
    tab.press(last_key)
    expect tab.value("Name 1") == first_name and chart_words(tab)[2] == first_name
  }
}

test "a value that can't be read gets advice until it's mended" {
  tab = open_tab("/")
  tab.type("Value 2", "3,15")
  expect tab.texts(css(".advice")) == ["Use commas for thousands, and a point for decimals."]
  tab.type("Value 2", "3,150")
  expect tab.count(css(".advice")) == 0
}

test "a new figure gets the focus, and twelve is the most" {
  tab = open_tab("/")
  for _ in 0..6 { tab.click("Add a figure") }
  expect tab.is_focused("Name 12") and tab.is_disabled("Add a figure")
}
