import test_tabs { BrowserTab, css, open_tab }
import unicode
import ./examples { Example }
import ./typeset { Style }
import ./helpers/driving { choose, enter }
import ./helpers/reading { symbol_count }

with test_tabs

test "the page and its tables fit a phone" {
  set_time_limit(120s)
  tab = open_tab("/")
  tab.resize(390, 800)
  expect not tab.overflows_horizontally(css("html"))
  expect tab.bounding_boxes(css("table")).all(box => box.x + box.width <= 390.0)
}

// A table may turn into cards, which have no headings, so this tries widths on both sides of that.
test "at any width, each number in a table is named once, by its heading or in its cell" {
  set_time_limit(120s)
  tab = open_tab("/")
  tab.click(each("Rows of symbols", "Hundred squares"))
  sections = ["figures", "comparisons", "tried"]
  expect tab.count(css("table")) == sections.size
  wide =
    sections.map(id => (tab.texts(css("#{id} thead th")), tab.texts(css("#{id} tbody tr > *"))))
  for width in [320, 390, 575, 576, 577, 639, 640, 641, 767, 768, 769, 960] {
    tab.resize(width, 800)
    expect not tab.overflows_horizontally(css("html"))
    for i, id in sections {
      (headings, cells) = wide[i]
      has_headings = tab.texts(css("#{id} thead th")) == headings
      shown = tab.texts(css("#{id} tbody tr > *"))
      expect shown.size == cells.size
      for at, cell in cells {
        is_bare_number =
          not cell.is_empty() and not cell.contains(" ") and cell.bytes.any(c => c.is_digit())
        needs_name = is_bare_number and not has_headings
        expect shown[at] == if needs_name { "{headings[at % headings.size]}: {cell}" } else { cell }
      }
    }
  }
}

test "in a real browser, every example's words and symbols stay inside the rulers" {
  set_time_limit(120s)
  tab = open_tab("/")
  for example in Example.all {
    choose(tab, "Examples", example.label)
    across = tab.bounding_box(css(".ruler.across"))
    down = tab.bounding_box(css(".ruler.down"))
    boxes = tab.bounding_boxes(css(".paper text, .paper .marks"))
    expect boxes.size > 6

    // A browser rounds a line of text out to whole pixels.
    expect boxes.all(box => box.x + box.width <= across.x + across.width + 1.0)
    expect boxes.all(box => box.y + box.height <= down.y + down.height + 1.0)
  }
}

test "random clicking and typing doesn't break the page" {
  set_time_limit(120s)
  open_tab("/").run_random_steps(120)
}

// Returns the first letter of each line that runs past the column by more than a pixel.
fn overlong_lines(tab: BrowserTab) -> List<Text> {
  across = tab.bounding_box(css(".ruler.across"))
  lines = tab.texts(css(".paper text"))
  expect lines.size > 6
  var found = List<Text>()
  for i, box in tab.bounding_boxes(css(".paper text")) {
    if box.x + box.width > across.x + across.width + 1.0 {
      found.push(unicode.first_graphemes(lines[i], 1))
    }
  }

  found
}

test "in a real browser, a line of accented letters stays inside the rulers" {
  set_time_limit(120s)
  tab = open_tab("/")
  tab.type("Width", "83.6")
  tab.type(
    "Source",
    "Ministerstvo životního prostředí, Státní fond rozvoje bydlení, vlastní měření",
  )
  expect overlong_lines(tab) == []
}

// A word that fills a line by the page's own measure shows up an error in any one letter.
test "in a real browser, no Latin, Greek or Cyrillic letter is wider than it was measured" {
  set_time_limit(120s)
  letters = each(
    "abcdefghijklmnopqrstuvwxyzABCDEFGHIJKLMNOPQRSTUVWXYZ0123456789ƠơƯư".char_list(),
    chars_from(0xc0, 0xff),
    chars_from(0x100, 0x13f),
    chars_from(0x140, 0x17f),
    chars_from(0x3a3, 0x3ce) + chars_from(0x391, 0x3a1),
    chars_from(0x400, 0x45f),
  )

  tab = open_tab("/")
  tab.type("Depth", "1000")
  for (field, style) in [("Headline", Style.headline), ("Source", Style.note)] {
    words = letters.map(letter => "{letter}".repeat(98_000 / style.width("{letter}")))
    tab.type(field, "")
    tab.paste(field, words.join(" "))
  }

  expect overlong_lines(tab) == []
}

fn chars_from(first: Int, last: Int) -> List<Char> {
  List.filled_by(last - first + 1, i => Char(first + i))
}

test "when nothing fits, the page offers the least depth that works" {
  tab = open_tab("/")
  tab.type("Depth", "20")
  tab.click(css(".no-chart button"))
  expect symbol_count(tab) > 0
  offered = tab.value("Depth").trim_suffix(" mm").to_int() else panic("a whole number")
  tab.type("Depth", "{offered - 1}")
  expect tab.is_visible("Nothing fits that space")
}

test "the page says what's missing when there's no chart" {
  tab = open_tab("/")
  tab.type("Width", "8")
  expect tab.is_visible("That column is too narrow")
  tab.type("Width", "")
  expect tab.is_visible("How much room is there?")
  expect tab.is_visible("Give a length from 1 mm to 1000 mm.")
  tab.type("Width", "100")
  enter(tab, [("A", "0")])
  expect tab.is_visible("Start with the figures")
}
