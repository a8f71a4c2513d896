import test_tabs { BrowserTab, css, open_tab }
import ./helpers/driving { homes_form, open_chart, pick, with_letters }
import ./helpers/printed
import ./helpers/reading { all_clear, chart_words, warnings }

with test_tabs

test "values that look equal are named, and the key and note can be copied" {
  tab = open_tab("/")
  expect warnings(tab) == ["Old Town and Harbour look equal: 2,040 and 1,960 each get 10 symbols."]
  expect not tab.is_visible(all_clear)
  tab.click("Copy the key")
  expect tab.copied() == "Each symbol = 200 homes"
  tab.click("Copy the note")
  expect tab.copied()
    == "Rounded to the nearest half symbol. Old Town and Harbour look equal but are not."
}

test "a category that vanishes is named on the page and on the chart, in both kinds" {
  tab = open_chart(homes_form, with_letters(["10,000", "3"]))
  expect warnings(tab) == ["B vanishes: 3 gets no symbols."]
  expect chart_words(tab).has("Rounded to the nearest half symbol. B is too small to show.")
  tab.click("Hundred squares")
  expect warnings(tab) == ["B vanishes: 3 gets no squares."]
  expect chart_words(tab).has("Shares are rounded to fill 100 squares. B is too small to show.")
}

test "an exact chart is all clear, until a figure is left out of it" {
  tab = open_chart(homes_form, with_letters(["300", "200", "100"]))
  expect tab.is_visible(all_clear)
    and tab.is_visible("Nothing is rounded, so the chart needs no note.")
  tab.type("Value 3", "")
  expect warnings(tab) == ["C is left out of the chart. Give it a value."]
  expect not tab.is_visible(all_clear)
}

test "every entry that's left out is reported, even when there's no chart" {
  tab = open_chart(homes_form, with_letters(["lots", each("0", "7"), "-2"]))
  expect warnings(tab) == [
    "A is left out of the chart. Write a number, such as 4,820 or 1.2m.",
    "C is left out of the chart. Symbols can't show a value below zero.",
  ]
}

test "percentages that miss a hundred are pointed out" {
  tab = open_chart(homes_form, with_letters(["45%", "30%"]))
  tab.click("Hundred squares")
  expect warnings(tab) == [
    "These percentages add up to 75%, so they've been scaled to fill 100 squares. Show them out of 100%",
  ]

  // These can't be shown out of 100%, so there's no button.
  tab.type("Value 2", "56%")
  expect warnings(tab)
    == ["These percentages add up to 101%, so they've been scaled to fill 100 squares."]
}

// Writes these attributes of an element in the preview as they'd be in a file.
fn attributes(tab: BrowserTab, selector: Str, names: [Str]) -> Text {
  shown = css(".preview {selector}")
  names.map(name => "{name}=\"{tab.attribute(shown, name) else "?"}\"").join(" ")
}

test "the download is the chart that's shown, at its printed size" {
  tab = open_tab("/")
  tab.type("Width", "4in")
  tab.type("Headline", "Bricks & <mortar>")
  pick(tab, 3)
  tab.click("Download SVG")
  [file] = tab.downloads() else panic("one download")
  svg = file.text()
  expect file.name == "pictogram.svg"
    and svg.contains(`width="288pt"`)
    and svg.contains(`viewBox="0 0 288 `)
  expect svg.contains(">Bricks &amp; &lt;mortar&gt;</text>") and svg.contains(">= 500 homes</text>")
  expect svg.count("<text") == chart_words(tab).size and svg.count("<path") == 1 + 29
  for number in 1..=chart_words(tab).size {
    expect svg.contains(attributes(tab, "text:nth-child({number})", [
      "x", "y", "font-size", "font-weight", "fill",
    ]))
  }

  for number in 1..=29 {
    expect svg.contains(attributes(tab, ".marks path:nth-child({number})", [
      "d", "fill", "transform",
    ]))
  }
}

test "a chart that's missing a figure can't be downloaded" {
  tab = open_tab("/")
  tab.type("Value 2", "lots")
  expect tab.is_disabled("Download SVG")
  tab.click("Remove figure 2")
  expect tab.is_enabled("Download SVG")
}

test "a control character that's pasted into a name doesn't spoil the file" {
  tab = open_tab("/")
  tab.paste("Name 1", "\u{1}")
  words = printed.read(reading.download(tab)).words
  expect words.any(line => line.text == "Riverside\u{fffd}")
}

test "a key of one keeps the million in what the figures count" {
  tab = open_chart(homes_form, with_letters(["3", "5", "2"]))
  tab.type("What they count", "million people")
  tab.click("Use 1 = 1")
  expect chart_words(tab)[1] == "= 1 million people"
}
