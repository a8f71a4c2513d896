import test_tabs { css, open_tab }
import ./helpers/driving { homes_form, open_chart, with_letters }
import ./helpers/reading { chart_words, count_with, symbol_count }

with test_tabs

test "the space can be typed in any unit, or set by its slider" {
  tab = open_tab("/")
  tab.type("Width", "20p6")
  tab.type("Depth in millimetres", "120")
  expect tab.texts(css(".ruler")) == ["86.8 mm", "120 mm"] and tab.value("Depth") == "120 mm"
}

test "the lengths that the advice gives can be typed as they're written" {
  tab = open_tab("/")
  tab.type("Depth", "deep")
  limits = tab.texts(css(".advice"))[0].trim_prefix("Give a length from ").trim_suffix(".")
  [least, most] = limits.split_text(" to ") else panic("the advice gives two lengths")
  tab.type("Depth", each(least, most))
  expect tab.texts(css(".advice")) == []
}

test "halves are drawn only while they're allowed" {
  tab = open_chart(homes_form, with_letters(["1500", "1000"]))
  tab.click("Tree")
  tab.click("Teal")
  half_a_tree = symbols.outline(:tree, :left)
  expect count_with(tab, "d", half_a_tree) == 1 and count_with(tab, "fill", Ink.teal.color) == 3
  tab.click("Allow half symbols")
  expect chart_words(tab)[1] == "= 500 homes"
  expect count_with(tab, "d", half_a_tree) == 0 and symbol_count(tab) == 5
}
