import test_tabs { css, open_tab }
import ./helpers/driving { homes_form, houses_form, open_chart, with_letters }
import ./helpers/reading { chart_words, table_rows, warnings }

with test_tabs

test "every unit is listed, and one that's off the shortlist can be used" {
  tab = open_tab("/")
  expect table_rows(tab, "tried")[..3] == [
    "1 = 2,500 | 6 | 27.6% | 1 vanishes 2 look equal | Use",
    "1 = 2,000 | 6½ | 25.5% | 1 vanishes 2 look equal | Use",
    "1 = 1,000 | 13½ | 35.5% | 2 look equal | Use",
  ]
  tab.click("Use 1 = 2,000")
  expect chart_words(tab)[1] == "= 2,000 homes" and table_rows(tab, "tried")[1].ends_with("In use")
  expect tab.is_visible("The Marshes vanishes: 390 gets no symbols.")
}

test "the page offers the next better chart that more depth would allow" {
  tab = open_tab("/")

  // Hillcrest is then drawn as 12 to The Marshes' 4, or 3 times for a true 3.103.
  expect tab.has_text(css(".tip"), "With more room, 1 = 100 would cut the worst change to 3.3%.")
  tab.click(css(".tip button"))
  expect chart_words(tab)[1] == "= 100 homes" and tab.value("Depth") != "70 mm"
}

test "the tip says when more depth would bring back a figure, and it does" {
  tab = open_chart(homes_form, with_letters(["1000", "4"]))
  tab.type("Depth", "40")
  expect tab.is_visible("B vanishes: 4 gets no symbols.")
  expect tab.has_text(css(".tip"), "With more room, 1 = 10 would bring back 1 lost figure.")
  tab.click(css(".tip button"))
  expect chart_words(tab)[1] == "= 10 homes" and warnings(tab) == []
}

test "the tip chooses the best of the charts that its depth allows, and a row's button its own" {
  tab = open_chart(houses_form, [
    ("A", "4810"), ("B", "4660"), ("C", "3800"), ("D", "450"), ("E", "370"), ("F", "250"),
  ])
  for (field, length) in [("Width", "152"), ("Depth", "60"), ("Smallest symbol", "6")] {
    tab.type(field, length)
  }

  expect tab.texts(css(".tip"))
    == ["With more room, 1 = 250 would bring back 3 lost figures. Make it 64 mm deep"]
  tab.click(css(".tip button"))
  expect tab.texts(css(".candidate[aria-pressed=true] .kicker")) == ["Best"]
  expect tab.texts(css("#figures tbody tr > :nth-child(3)")) == ["19", "18½", "15", "2", "1½", "1"]
  expect tab.value("Depth") == "64 mm" and warnings(tab) == []

  tab.click("Undo")
  tab.click("Make it 64 mm deep, for 1 = 1,000")
  expect chart_words(tab)[0] == "= 1,000"
}

test "an offer of more depth gives its own chart, though a better one fits too" {
  tab = open_chart(homes_form, with_letters(["1000", "500"]))
  tab.type("Depth", "40")
  tab.click(css("#tried [aria-label$='deep, for 1 = 10']"))
  expect tab.texts(css(".candidate strong"))[0] == "1 = 1,000"
    and chart_words(tab)[1] == "= 10 homes"
}

test "on a phone, an entry says what its numbers are" {
  set_time_limit(120s)
  tab = open_tab("/")
  tab.resize(390, 800)
  expect tab.texts(css("#tried tbody tr:nth-child(4) > *"))[..3]
    == ["1 = 500", "Symbols: 27½", "Worst change: 28.2%"]
  expect not tab.overflows_horizontally(css("html"))
}

test "a shape that's too wide isn't offered" {
  tab = open_tab("/")
  tab.click("Hundred squares")
  expect table_rows(tab, "tried").last() == "50 × 2 | 100 | 7.1% |  | Needs more width"
  expect tab.count(css(".tip")) == 0
}

test "a chart that draws four figures alike doesn't beat one that draws two and two" {
  tab = open_chart(homes_form, with_letters(["306", "453", "926", "840", "929", "815"]))
  tab.type("Smallest symbol", "12")
  tab.type("Width", "56")
  tab.type("Depth", "130")
  expect table_rows(tab, "tried")[..2] == [
    "1 = 500 | 8½ | 35.1% | 4 look equal | In use",
    "1 = 250 | 17 | 35.1% | 4 look equal | Make it 146 mm deep",
  ]
  expect tab.texts(css(".tip")) == []

  tab.type("Depth", "200")
  expect tab.texts(css(".candidate strong")) == ["1 = 500", "1 = 250"]
}

test "the tip says what would be gained over the chart that's in use" {
  tab = open_chart(homes_form, with_letters(["1000", "500", "63"]))
  expect tab.has_text(css(".tip"), "With more room, 1 = 2 would cut the worst change to 0%.")

  // This chart's worst change is 0% already, since it has lost C.
  tab.click("Use 1 = 500")
  expect tab.has_text(css(".tip"), "With more room, 1 = 2 would bring back 1 lost figure.")
}
