// Where long words break in a chart on the page. typeset.tests has the rule's own tests.
import test_tabs { BrowserTab, css, open_tab }
import ./helpers/driving { houses_form, open_chart, pick }
import ./helpers/reading { chart_words }

with test_tabs

test "a name isn't cut in two for being in another alphabet" {
  tab = open_tab("/")
  tab.type("Name 1", "Сельскохозяйственные")
  expect chart_words(tab).has("Сельскохозяйственные")
}

test "a short headline in Japanese wraps in a narrow column, as a long one does" {
  tab = open_tab("/")
  tab.type("Width", "48")
  tab.type("Headline", "新しい住宅はどこへ行")
  expect chart_words(tab).join("").starts_with("新しい住宅はどこへ行")
}

const long_name = "Transport/Communications/Storage"

// Returns the lines of the first name, which come after a key of one line and before its 400.
fn name_lines(tab: BrowserTab) -> List<Text> {
  words = chart_words(tab)
  words[1..(words.find("400") else panic("the first value is printed"))]
}

test "a long name breaks after its slashes, with as many pieces to a line as fit" {
  tab = open_chart(houses_form, [(long_name, "400"), ("Farming", "300")])
  grids = tab.texts(css(".preview option"))
  tab.type("Grid", "{grids.find_where(grid => grid.contains("beside")) else panic("none is")}")
  expect name_lines(tab) == ["Transport/Communications/", "Storage"]
}

test "in a narrow column, a long name breaks only after its slashes, in every grid" {
  set_time_limit(120s)
  tab = open_chart(houses_form, [(long_name, "400"), ("Farming", "300")])
  tab.type("Width", "35")
  tab.type("Depth", "100")
  for place in 1..=3 {
    pick(tab, place)
    for grid in 0..tab.count(css(".preview option")) {
      tab.type("Grid", "{grid}")
      lines = name_lines(tab)
      expect lines.size > 1 and lines.join("") == long_name
      expect lines[..lines.size - 1].all(line => line.ends_with("/"))
    }
  }

  unbroken = "Donaudampfschifffahrtsgesellschaften"[..35]
  tab.type("Name 1", unbroken)
  expect name_lines(tab).size > 1 and name_lines(tab).join("") == unbroken
}

test "the headline, key, legend and source break a long word in the same way" {
  tab = open_chart(houses_form, [("A", "400"), ("B", "100")])
  tab.click(each("Rows of symbols", "Hundred squares"))
  tab.type("Width", "35")
  tab.type("Depth", "150")
  tab.paste(
    each("Headline", "What they count", "Name 2", "Source"),
    "Transport-Communications-Storage-Post",
  )
  lines = chart_words(tab)
  expect ["Transport-", "Communications-", "Storage-", "Post"].all(
    piece => lines.any(line => line.contains(piece))
  )
}
