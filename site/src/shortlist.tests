import test_tabs { css, open_tab }
import ./examples { Example }
import ./helpers/driving { choose, homes_form, open_chart, pick, with_letters }
import ./helpers/printed
import ./helpers/reading { chart_words, download, expect_picture, symbol_count }

with test_tabs

test "each of the best three shows the chart that picking it gives, and says how large it is" {
  tab = open_tab("/")
  choose(tab, "Examples", each(Example.homes, Example.budget).label)
  tab.click("Teal")
  tab.type("Width", "150")
  expect tab.count(css(".candidate")) == 3
  for place in 1..=3 {
    pick(tab, place)
    file = printed.read(download(tab))
    candidate = ".candidate:nth-child({place})"
    expect_picture(tab, "{candidate} svg", file)
    expect tab.attribute(css("{candidate} svg"), "viewBox")
      == tab.attribute(css(".paper"), "viewBox")
    expect tab.texts(css("{candidate} .muted"))[0].ends_with(", {file.symbols[0].millimetres()} mm")
  }
}

test "each of the best three has its own badges" {
  tab = open_chart(homes_form, with_letters(["1000", "110", "90"]))
  tab.click("Allow half symbols")
  tab.type("Depth", "50")

  // In twenties, 110 and 90 get six symbols and five. In hundreds or fifties they get the same.
  expect tab.texts(css(".candidate strong, .candidate .badge"))
    == ["1 = 20", "1 = 100", "2 look equal", "1 = 50", "2 look equal"]
}

test "the best three are drawn, and any of them can be chosen" {
  tab = open_tab("/")
  expect tab.texts(css(".candidate strong")) == ["1 = 200", "1 = 250", "1 = 500"]

  // At 200, Old Town is drawn as 5 times The Marshes, for a true 5.23. At 250, Hillcrest is 3.33
  // times The Marshes for 3.10. At 500, The Marshes' 390 is drawn as 500.
  expect tab.texts(css(".score"))
    == ["Worst change 4.4%", "Worst change 7.4%", "Worst change 28.2%"]
  counts = tab.texts(css(".candidate .muted")).map(text => "{text.cut(',').0}")
  expect counts == ["68 symbols", "54½ symbols", "27½ symbols"]
  expect tab.texts(css(".candidate .badge")) == ["2 look equal"; 3]
  expect symbol_count(tab) == 24 + 16 + 10 + 10 + 6 + 2
  expect tab.count(css(".candidate:nth-child(3) .marks path")) == 29
  pick(tab, 3)
  expect chart_words(tab)[1] == "= 500 homes" and symbol_count(tab) == 10 + 7 + 4 + 4 + 3 + 1
}

test "a chosen unit outlasts a correction, and gives way while it doesn't fit" {
  tab = open_tab("/")
  pick(tab, 2)
  tab.type("Value 1", "4,810")
  expect chart_words(tab)[1] == "= 250 homes"
  tab.type("Depth", "56")
  expect tab.texts(css(".candidate[aria-pressed=true] .kicker")) == ["Best"]
  expect chart_words(tab)[1] == "= 500 homes"
}

test "the chosen unit and grid are forgotten only when the kind of chart really changes" {
  tab = open_tab("/")
  grid = "5 across, labels beside, 4.6 mm tall"
  pick(tab, 3)
  at = tab.texts(css(".preview option")).find(grid) else panic("that grid is offered")
  tab.type("Grid", "{at}")
  tab.click("Rows of symbols")
  expect chart_words(tab)[1] == "= 500 homes" and tab.value("Grid") == "{at}"

  tab.click("Hundred squares")
  tab.click("Rows of symbols")
  expect tab.texts(css(".candidate[aria-pressed=true] .kicker")) == ["Best"]
  expect chart_words(tab)[1] == "= 200 homes" and tab.value("Grid") == "0"
  tab.click("Undo")
  tab.click("Undo")
  expect chart_words(tab)[1] == "= 500 homes" and tab.value("Grid") == "{at}"
  expect tab.texts(css(".preview option"))[at] == grid
}
