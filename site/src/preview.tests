import test_tabs { css, open_tab }
import ./inks { Ink }
import ./symbols
import ./helpers/driving { pick }
import ./helpers/printed
import ./helpers/reading { chart_words, count_with, download, expect_picture, symbol_count }

with test_tabs

test "the paper is the whole space, in points" {
  tab = open_tab("/")
  tab.type("Width", "4in")
  tab.type("Depth", "3in")
  expect tab.attribute(css(".paper"), "viewBox") == "0 0 288 216"
}

test "each grid is drawn and downloaded as its name says, and outlasts a reload" {
  tab = open_tab("/")
  tab.type("Depth", "150")
  tab.click("Use 1 = 200")
  names = tab.texts(css(".preview option"))
  expect names.size > 2
  for i, name in names {
    tab.type("Grid", "{i}")
    tab.reload()
    expect tab.value("Grid") == "{i}"
    file = printed.read(download(tab))
    expect_picture(tab, ".paper", file)
    first = file.symbols[0]
    across = file.symbols.count(symbol => symbol.y == first.y)
    side = if first.x == 0.0 { "above" } else { "beside" }
    expect name == "{across} across, labels {side}, {first.millimetres()} mm tall"
  }
}

test "another grid can be chosen, and is forgotten with its chart" {
  tab = open_tab("/")
  tab.click("Hundred squares")
  tab.type("Depth", "120")
  first_square = css(".preview .marks path:first-child")
  best = tab.attribute(first_square, "transform")
  tab.type("Grid", "1")
  expect tab.attribute(first_square, "transform") != best
  pick(tab, 2)
  pick(tab, 1)
  expect tab.attribute(first_square, "transform") == best
}

test "a hundred squares are shared out by color" {
  tab = open_tab("/")
  tab.click("Hundred squares")
  expect count_with(tab, "d", symbols.outline(:square, :all)) == 100 and symbol_count(tab) == 100

  // The exact shares are 35.52, 23.21, 15.03, 14.44, 8.92 and 2.87.
  expect Ink.all[..6].map(ink => count_with(tab, "fill", ink.color)) == [36, 23, 15, 14, 9, 3]
  expect chart_words(tab)[1] == "Each square = 1% of 13,570 homes"
}
