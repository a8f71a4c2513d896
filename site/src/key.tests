// How large the key's symbol is, on the page and in the file.
import test_tabs { BrowserTab, css, open_tab }
import ./helpers/driving { houses_form, open_chart }
import ./helpers/reading { chart_words, download }

with test_tabs

// An outline is 100 tall and a drawing is in points, so these make it 3, 4 and 8 mm tall.
const three_mm = "scale(0.085)"
const four_mm = "scale(0.1134)"
const eight_mm = "scale(0.2268)"

fn samples_at(tab: BrowserTab, scale: Str) -> Int {
  tab.count(css(".preview .samples path[transform$='{scale}']"))
}

test "the key's house is as tall as the smallest symbol, but never under 3 mm" {
  tab = open_tab("/")
  expect tab.texts(css(".candidate strong"))[0] == "1 = 200" and samples_at(tab, four_mm) == 1
  tab.type("Smallest symbol", "2 mm")
  expect samples_at(tab, three_mm) == 1
}

test "a tall key is clear of its words and the first row, on the page and in the file" {
  set_time_limit(120s)
  tab = open_chart(houses_form, [("A", "52,300"), ("B", "31,400")])
  tab.click("Person")
  tab.type("Smallest symbol", "8 mm")
  expect samples_at(tab, eight_mm) == 1

  person = tab.bounding_box(css(".preview .samples path"))
  words = tab.bounding_box(css(".preview text", text: chart_words(tab)[0]))
  expect tab.bounding_boxes(css(".paper text, .paper .marks")).all(box => not box.overlaps(person))
  expect (words.y + words.height / 2.0 - person.y - person.height / 2.0).abs() <= 1.0

  svg = download(tab)
  expect between(svg, `<g id="key">`, "</g>").contains(eight_mm)
  depth = between(svg, `height="`, "pt").to_float() else panic("the file has no depth")
  expect depth <= 80.0 * 72.0 / 25.4
}

fn between(text: Str, start: Str, end: Str) -> Str {
  (text.cut_text(start).1 else panic("there's no {start}")).cut_text(end).0
}

test "a legend's patches stay at 3 mm" {
  tab = open_chart(houses_form, [("A", "€12.50"), ("B", "€37")])
  tab.click("Hundred squares")
  tab.type("Smallest symbol", each("2 mm", "4 mm", "6 mm"))
  expect samples_at(tab, three_mm) == 2
}
