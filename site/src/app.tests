import test_tabs { BrowserTab, css, open_tab }
import ./inks { Ink }
import ./symbols
import ./helpers/driving { enter, homes_form, houses_form, open_chart, pick, with_letters }
import ./helpers/reading { chart_words, count_with, symbol_count }

with test_tabs

test "the chart follows the figures and the words as they're typed" {
  tab = open_tab("/")
  enter(tab, [("A", "1500"), ("B", "1k")])
  tab.type("What they count", "trees")
  tab.type("Headline", "Planted")
  tab.type("Source", "Parks office")
  expect chart_words(tab)
    == ["Planted", "= 1,000 trees", "A", "1,500", "B", "1,000", "Source: Parks office"]
  expect symbol_count(tab) == 3
}

test "a value that can't be read gets advice until it's mended" {
  tab = open_tab("/")
  tab.type("Value 2", "3,15")
  expect tab.texts(css(".advice")) == ["Use commas for thousands, and a point for decimals."]
  tab.type("Value 2", "3,150")
  expect tab.count(css(".advice")) == 0
}

test "a new figure gets the focus, and twelve is the most" {
  tab = open_tab("/")
  for _ in 0..6 { tab.click("Add a figure") }
  expect tab.is_focused("Name 12") and tab.is_disabled("Add a figure")
}

test "halves are drawn only while they're allowed" {
  tab = open_chart(homes_form, with_letters(["1500", "1000"]))
  tab.click("Tree")
  tab.click("Teal")
  half_a_tree = symbols.outline(:tree, :left)
  expect count_with(tab, "d", half_a_tree) == 1 and count_with(tab, "fill", Ink.teal.color) == 3
  tab.click("Allow half symbols")
  expect chart_words(tab)[1] == "= 500 homes"
  expect count_with(tab, "d", half_a_tree) == 0 and symbol_count(tab) == 5
}

test "a hundred squares are shared out by color" {
  tab = open_tab("/")
  tab.click("Hundred squares")
  expect count_with(tab, "d", symbols.outline(:square, :all)) == 100 and symbol_count(tab) == 100

  // The exact shares are 35.52, 23.21, 15.03, 14.44, 8.92 and 2.87.
  expect Ink.all[..6].map(ink => count_with(tab, "fill", ink.color)) == [36, 23, 15, 14, 9, 3]
  expect chart_words(tab)[1] == "Each square = 1% of 13,570 homes"
}

test "the space can be typed in any unit, or set by its slider" {
  tab = open_tab("/")
  tab.type("Width", "20p6")
  tab.type("Depth in millimetres", "120")
  expect tab.texts(css(".ruler")) == ["86.8 mm", "120 mm"] and tab.value("Depth") == "120 mm"
}

test "when nothing fits, the page offers the least depth that works" {
  tab = open_tab("/")
  tab.type("Depth", "20")
  tab.click(css(".no-chart button"))
  expect symbol_count(tab) > 0
  offered = tab.value("Depth").trim_suffix(" mm").to_int() else panic("a whole number")
  tab.type("Depth", "{offered - 1}")
  expect tab.is_visible("Nothing fits that space")
}

test "the page says what's missing when there's no chart" {
  tab = open_tab("/")
  tab.type("Width", "8")
  expect tab.is_visible("That column is too narrow")
  tab.type("Width", "")
  expect tab.is_visible("How much room is there?")
  expect tab.is_visible("Give a length from 1 mm to 1000 mm.")
  tab.type("Width", "100")
  enter(tab, [("A", "0")])
  expect tab.is_visible("Start with the figures")
}

test "the best three are drawn, and any of them can be chosen" {
  tab = open_tab("/")
  expect tab.texts(css(".candidate strong")) == ["1 = 200", "1 = 250", "1 = 500"]

  // At 200, Old Town is drawn as 5 times The Marshes, for a true 5.23. At 250, Hillcrest is 3.33
  // times The Marshes for 3.10. At 500, The Marshes' 390 is drawn as 500.
  expect tab.texts(css(".score"))
    == ["Worst change 4.4%", "Worst change 7.4%", "Worst change 28.2%"]
  counts = tab.texts(css(".candidate .muted")).map(text => "{text.cut(',').0}")
  expect counts == ["68 symbols", "54½ symbols", "27½ symbols"]
  expect tab.texts(css(".candidate .badge")) == ["2 look equal"; 3]
  expect symbol_count(tab) == 24 + 16 + 10 + 10 + 6 + 2
  expect tab.count(css(".candidate:nth-child(3) .marks path")) == 29
  pick(tab, 3)
  expect chart_words(tab)[1] == "= 500 homes" and symbol_count(tab) == 10 + 7 + 4 + 4 + 3 + 1
}

test "a chosen unit outlasts a correction, and gives way while it doesn't fit" {
  tab = open_tab("/")
  pick(tab, 2)
  tab.type("Value 1", "4,810")
  expect chart_words(tab)[1] == "= 250 homes"
  tab.type("Depth", "56")
  expect tab.texts(css(".candidate[aria-pressed=true] .kicker")) == ["Best"]
  expect chart_words(tab)[1] == "= 500 homes"
}

test "another grid can be chosen, and is forgotten with its chart" {
  tab = open_tab("/")
  tab.click("Hundred squares")
  tab.type("Depth", "120")
  first_square = css(".preview .marks path:first-child")
  best = tab.attribute(first_square, "transform")
  tab.type("Grid", "1")
  expect tab.attribute(first_square, "transform") != best
  pick(tab, 2)
  pick(tab, 1)
  expect tab.attribute(first_square, "transform") == best
}

test "the chosen unit and grid are forgotten only when the kind of chart really changes" {
  tab = open_tab("/")
  grid = "5 across, labels beside, 4.6 mm tall"
  pick(tab, 3)
  at = tab.texts(css(".preview option")).find(grid) else panic("that grid is offered")
  tab.type("Grid", "{at}")
  tab.click("Rows of symbols")
  expect chart_words(tab)[1] == "= 500 homes" and tab.value("Grid") == "{at}"

  tab.click("Hundred squares")
  tab.click("Rows of symbols")
  expect tab.texts(css(".candidate[aria-pressed=true] .kicker")) == ["Best"]
  expect chart_words(tab)[1] == "= 200 homes" and tab.value("Grid") == "0"
  tab.click("Undo")
  tab.click("Undo")
  expect chart_words(tab)[1] == "= 500 homes" and tab.value("Grid") == "{at}"
  expect tab.texts(css(".preview option"))[at] == grid
}

test "a name isn't cut in two for being in another alphabet" {
  tab = open_tab("/")
  tab.type("Name 1", "Сельскохозяйственные")
  expect chart_words(tab).has("Сельскохозяйственные")
}

test "a short headline in Japanese wraps in a narrow column, as a long one does" {
  tab = open_tab("/")
  tab.type("Width", "48")
  tab.type("Headline", "新しい住宅はどこへ行")
  expect chart_words(tab).join("").starts_with("新しい住宅はどこへ行")
}

const long_name = "Transport/Communications/Storage"

// Returns the lines of the first name, which come after a key of one line and before its 400.
fn name_lines(tab: BrowserTab) -> List<Text> {
  words = chart_words(tab)
  words[1..(words.find("400") else panic("the first value is printed"))]
}

test "a long name breaks after its slashes, with as many pieces to a line as fit" {
  tab = open_chart(houses_form, [(long_name, "400"), ("Farming", "300")])
  grids = tab.texts(css(".preview option"))
  tab.type("Grid", "{grids.find_where(grid => grid.contains("beside")) else panic("none is")}")
  expect name_lines(tab) == ["Transport/Communications/", "Storage"]
}

test "in a narrow column, a long name breaks only after its slashes, in every grid" {
  set_time_limit(120s)
  tab = open_chart(houses_form, [(long_name, "400"), ("Farming", "300")])
  tab.type("Width", "35")
  tab.type("Depth", "100")
  for place in 1..=3 {
    pick(tab, place)
    for grid in 0..tab.count(css(".preview option")) {
      tab.type("Grid", "{grid}")
      lines = name_lines(tab)
      expect lines.size > 1 and lines.join("") == long_name
      expect lines[..lines.size - 1].all(line => line.ends_with("/"))
    }
  }

  unbroken = "Donaudampfschifffahrtsgesellschaften"[..35]
  tab.type("Name 1", unbroken)
  expect name_lines(tab).size > 1 and name_lines(tab).join("") == unbroken
}

test "the headline, key, legend and source break a long word in the same way" {
  tab = open_chart(houses_form, [("A", "400"), ("B", "100")])
  tab.click(each("Rows of symbols", "Hundred squares"))
  tab.type("Width", "35")
  tab.type("Depth", "150")
  tab.paste(
    each("Headline", "What they count", "Name 2", "Source"),
    "Transport-Communications-Storage-Post",
  )
  lines = chart_words(tab)
  expect ["Transport-", "Communications-", "Storage-", "Post"].all(
    piece => lines.any(line => line.contains(piece))
  )
}

test "the lengths that the advice gives can be typed as they're written" {
  tab = open_tab("/")
  tab.type("Depth", "deep")
  limits = tab.texts(css(".advice"))[0].trim_prefix("Give a length from ").trim_suffix(".")
  [least, most] = limits.split_text(" to ") else panic("the advice gives two lengths")
  tab.type("Depth", each(least, most))
  expect tab.texts(css(".advice")) == []
}
