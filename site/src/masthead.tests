import json
import test_tabs { BrowserTab, css, open_tab, role }
import ./draft { Draft }
import ./examples { Example }
import ./printed
import ./reading { begin_chart, download, form_rows }

with test_tabs

fn listed(tab: BrowserTab) -> List<Text> {
  if tab.is_disabled("Earlier charts") { return [] }
  tab.click("Earlier charts")
  titles = tab.texts(role(:menuitem))
  tab.press("escape")
  expect not titles.is_empty()
  titles
}

fn choose(tab: BrowserTab, menu: Str, item: Str) {
  tab.click(menu)
  tab.click(role(:menuitem, item))
}

fn charts_down(newest: Int, oldest: Int) -> List<Text> {
  List.filled_by(newest - oldest + 1, i => "Chart {newest - i}")
}

test "a finished chart comes back after a reload, whichever tab began the next" {
  tab = open_tab("/")
  begin_chart(tab, [("Leeds", "1,500"), ("York", "500")])
  (headline, title) = each(("Two cities", "Two cities"), ("", "Leeds"))
  tab.type("Headline", headline)
  tab.type("Width", "65 mm")
  tab.click("Navy")
  tab.click("Use 1 = 250")
  file = download(tab)

  other = if each(false, true) { open_tab("/") } else { tab }
  other.click("New chart")
  tab.reload()
  expect form_rows(tab) == [""; 6] and listed(tab) == [title]
  tab.click("Teal")
  tab.type("Width", "100")
  choose(tab, "Earlier charts", title)
  expect download(tab) == file
  symbols = printed.read(file).symbols
  expect symbols.size == 8
  expect tab.texts(css("#figures tbody tr > :nth-child(3)")) == ["6", "2"]
}

test "an unchanged example and an empty chart aren't kept, and no chart is kept twice" {
  tab = open_tab("/")
  choose(tab, "Examples", "A council's budget")
  tab.click("New chart")
  tab.click("New chart")
  expect tab.is_disabled("Earlier charts")
  tab.type("Name 1", "Ely")
  tab.type("Value 1", "40")
  for button in ["New chart", "Undo", "New chart"] { tab.click(button) }
  expect listed(tab) == ["Ely"]
}

test "the last ten charts are kept, and one that's opened keeps its place" {
  tab = open_tab("/")
  tab.click("New chart")
  for number in 1..=11 {
    tab.type("Headline", "Chart {number}")
    tab.type("Value 1", "{number}")
    tab.click("New chart")
  }

  expect listed(tab) == charts_down(11, 2)
  tab.type("Headline", "Chart 12")
  choose(tab, "Earlier charts", "Chart 2")
  expect tab.value("Headline") == "Chart 2" and tab.value("Value 1") == "2"
  expect listed(tab) == charts_down(12, 3)
  tab.click("New chart")
  expect listed(tab) == ["Chart 2"] + charts_down(12, 4)
}

table Field  | label: Str {
  headline   | "Headline"
  name       | "Name 1"
  later_name | "Name 2"
  value      | "Value 2"
  noun       | "What they count"
  width      | "Width"
}

// With so few words, charts often come out the same.
table Word | typed: Str {
  ayr      | "Ayr"
  ely      | "Ely"
  space    | " "
}

type Step =
  | new_chart
  | choose(u8)
  | typed(Field, Word)
  | example(Example)
  | navy
  | undo
  | redo
  | reload
  | switch_tabs

type Steps = List<Step> where it.size <= 12

fn open_chart(tab: BrowserTab) -> Draft {
  saved = tab.stored(:local, "draft") else return Example.homes.draft()
  json.try_decode<Draft>(saved) else panic("the draft can be read")
}

// Returns the headline and then the names, leaving out those that are blank.
fn titles_for(chart: Draft) -> List<Text> {
  ([chart.headline] + chart.entries.map(entry => entry.label)).filter(text => not text.is_blank())
}

// Sets a chart aside, in the ticket's words.
fn keep(edit kept: List<Draft>, chart: Draft) {
  if titles_for(chart).is_empty() and chart.entries.all(entry => entry.value.is_blank()) { return }
  if Example.all.any(example => example.draft() == chart) { return }
  if kept.find(chart) is some(at) { kept.remove(at) }
  kept.insert(0, chart)
  if kept.size == 11 { _ = kept.pop() }
}

test "whatever is done in two tabs, the menu holds the last ten charts, exactly as they were" (
  is_nearly_full: Bool,
  steps: Steps,
) {
  set_time_limit(120s)
  var tab = open_tab("/"), other = open_tab("/"), kept = List<Draft>()
  tab.click("New chart")
  for number in 1..=if is_nearly_full { 9 } else { 2 } {
    tab.type("Headline", "{number}")
    keep(edit kept, open_chart(tab))
    tab.click("New chart")
  }

  for step in steps {
    before = open_chart(tab)
    match step {
      :new_chart => {
        tab.click("New chart")
        keep(edit kept, before)
      }
      :example(example) => {
        choose(tab, "Examples", example.label)
        keep(edit kept, before)
      }
      :choose(place) => {
        at = Int(place) % kept.size
        tab.click("Earlier charts")
        tab.click(css("[role=menuitem]:nth-child({at + 1})"))
        expect open_chart(tab) == kept[at]
        keep(edit kept, before)
      }
      :typed(field, word) => tab.type(field.label, word.typed)
      :navy => tab.click("Navy")
      :undo => if not tab.is_disabled("Undo") { tab.click("Undo") }
      :redo => if not tab.is_disabled("Redo") { tab.click("Redo") }
      :reload => tab.reload()
      :switch_tabs => (tab, other) = (other, tab)
    }

    expect listed(tab) == kept.map(chart => titles_for(chart).first() else "Untitled")
  }
}
