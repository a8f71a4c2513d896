import test_tabs { BrowserTab, css, open_tab, role }
import ./printed
import ./reading { begin_chart, download, form_rows }

with test_tabs

fn listed(tab: BrowserTab) -> List<Text> {
  if tab.is_disabled("Earlier charts") { return [] }
  tab.click("Earlier charts")
  titles = tab.texts(role(:menuitem))
  tab.press("escape")
  expect not titles.is_empty()
  titles
}

fn choose(tab: BrowserTab, menu: Str, item: Str) {
  tab.click(menu)
  tab.click(role(:menuitem, item))
}

fn charts_down(newest: Int, oldest: Int) -> List<Text> {
  List.filled_by(newest - oldest + 1, i => "Chart {newest - i}")
}

test "a finished chart comes back after a reload, whichever tab began the next" {
  tab = open_tab("/")
  begin_chart(tab, [("Leeds", "1,500"), ("York", "500")])
  (headline, title) = each(("Two cities", "Two cities"), ("", "Leeds"))
  tab.type("Headline", headline)
  tab.type("Width", "65 mm")
  tab.click("Navy")
  tab.click("Use 1 = 250")
  file = download(tab)

  other = if each(false, true) { open_tab("/") } else { tab }
  other.click("New chart")
  tab.reload()
  expect form_rows(tab) == [""; 6] and listed(tab) == [title]
  tab.click("Teal")
  tab.type("Width", "100")
  choose(tab, "Earlier charts", title)
  expect download(tab) == file
  symbols = printed.read(file).symbols
  expect symbols.size == 8
  expect tab.texts(css("#figures tbody tr > :nth-child(3)")) == ["6", "2"]
}

test "an unchanged example and an empty chart aren't kept, and no chart is kept twice" {
  tab = open_tab("/")
  choose(tab, "Examples", "A council's budget")
  tab.click("New chart")
  tab.click("New chart")
  expect tab.is_disabled("Earlier charts")
  tab.type("Name 1", "Ely")
  tab.type("Value 1", "40")
  for button in ["New chart", "Undo", "New chart"] { tab.click(button) }
  expect listed(tab) == ["Ely"]
}

test "the last ten charts are kept, and one that's opened keeps its place" {
  tab = open_tab("/")
  tab.click("New chart")
  for number in 1..=11 {
    tab.type("Headline", "Chart {number}")
    tab.type("Value 1", "{number}")
    tab.click("New chart")
  }

  expect listed(tab) == charts_down(11, 2)
  tab.type("Headline", "Chart 12")
  choose(tab, "Earlier charts", "Chart 2")
  expect tab.value("Headline") == "Chart 2" and tab.value("Value 1") == "2"
  expect listed(tab) == charts_down(12, 3)
  tab.click("New chart")
  expect listed(tab) == ["Chart 2"] + charts_down(12, 4)
}
