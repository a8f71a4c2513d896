import json
import test_tabs { css, open_tab, role }
import ./draft { Draft, numbered }
import ./earlier { Earlier }
import ./examples { Example }
import ./helpers/driving { choose, enter, open_draft, pick }
import ./helpers/printed
import ./helpers/reading { download, earlier_titles, form_rows, key, saved_draft, squares }

with test_tabs

fn charts_down(newest: Int, oldest: Int) -> List<Text> {
  List.filled_by(newest - oldest + 1, i => "Chart {newest - i}")
}

test "a finished chart comes back after a reload, whichever tab began the next" {
  tab = open_tab("/")
  tab.click("New chart")
  tab.type("Depth", "80 mm")
  enter(tab, [("Leeds", "1,500"), ("York", "500")])
  (headline, title) = each(("Two cities", "Two cities"), ("", "Leeds"))
  tab.type("Headline", headline)
  tab.type("Width", "65 mm")
  tab.click("Navy")
  tab.click("Use 1 = 250")
  file = download(tab)

  other = if each(false, true) { open_tab("/") } else { tab }
  other.click("New chart")
  tab.reload()
  expect form_rows(tab) == [""; 6] and earlier_titles(tab) == [title]
  tab.click("Teal")
  tab.type("Width", "100")
  choose(tab, "Earlier charts", title)
  expect download(tab) == file
  expect printed.read(file).symbols.size == 8
  expect tab.texts(css("#figures tbody tr > :nth-child(3)")) == ["6", "2"]
}

test "a hundred squares come back in the rectangle that was chosen" {
  tab = open_tab("/")
  choose(tab, "Examples", "A council's budget")
  pick(tab, 2)
  tab.reload()
  tab.click("New chart")
  choose(tab, "Earlier charts", "How the council spends its money")
  expect tab.texts(css(".candidate[aria-pressed=true] strong")) == ["20 × 5"]
  expect key(tab) == "Each square = 1% of £412m"
  expect squares(tab) == ["41", "30", "13", "9", "5", "2"]
}

test "an unchanged example and an empty chart aren't kept, and no chart is kept twice" {
  tab = open_tab("/")
  choose(tab, "Examples", "A council's budget")
  tab.click("New chart")
  tab.click("New chart")
  expect tab.is_disabled("Earlier charts")
  tab.type("Name 1", "Ely")
  tab.type("Value 1", "40")
  for button in ["New chart", "Undo", "New chart"] { tab.click(button) }
  expect earlier_titles(tab) == ["Ely"]
}

test "the last ten charts are kept, and one that's opened keeps its place" {
  tab = open_tab("/")
  tab.click("New chart")
  for number in 1..=11 {
    tab.type("Headline", "Chart {number}")
    tab.type("Value 1", "{number}")
    tab.click("New chart")
  }

  expect earlier_titles(tab) == charts_down(11, 2)
  tab.type("Headline", "Chart 12")
  choose(tab, "Earlier charts", "Chart 2")
  expect tab.value("Headline") == "Chart 2" and tab.value("Value 1") == "2"
  expect earlier_titles(tab) == charts_down(12, 3)
  tab.click("New chart")
  expect earlier_titles(tab) == ["Chart 2"] + charts_down(12, 4)
}

test "opening a chart is one step to undo, and Undo and Redo leave the menu alone" {
  tab = open_tab("/")
  tab.type("Headline", "First")
  choose(tab, "Examples", "A council's budget")
  tab.type("Headline", "Second")
  choose(tab, "Earlier charts", "First")
  for (button, headline) in [("Undo", "Second"), ("Redo", "First")] {
    tab.click(button)
    expect tab.value("Headline") == headline and earlier_titles(tab) == ["Second", "First"]
  }
}

test "if a chart can't be saved, the page says so, and the menu has it until a reload" {
  tab = open_tab("/")
  tab.store(:local, "earlier", "not a list")
  tab.type("Headline", "Still here")
  tab.set_storage_full(true)
  tab.click("New chart")
  expect tab.is_visible("Your changes couldn't be saved on this device.")
  tab.type("Headline", "The next")
  choose(tab, "Earlier charts", "Still here")
  expect tab.value("Headline") == "Still here" and earlier_titles(tab) == ["The next", "Still here"]
}

test "a long title wraps, so that the menu fits a phone" {
  set_time_limit(120s)
  tab = open_draft(Draft { entries: [], headline: each("W".repeat(90), "Long words ".repeat(12)) })
  tab.resize(320, 700)
  tab.click("New chart")
  tab.click("Earlier charts")
  expect not tab.overflows_horizontally(role(:menu))
  expect not tab.overflows_horizontally(role(:menuitem))
}

table Field  | label: Str {
  headline   | "Headline"
  name       | "Name 1"
  later_name | "Name 2"
  value      | "Value 2"
  out_of     | "Out of"
  noun       | "What they count"
  width      | "Width"
}

// With so few words, charts often come out the same.
table Word | typed: Str {
  ayr      | "Ayr"
  ely      | "Ely"
  space    | " "
}

type Step =
  | new_chart
  | choose(u8)
  | typed(Field, Word)
  | example(Example)
  | navy
  | undo
  | redo
  | reload
  | switch_tabs

type Steps = List<Step> where it.size <= 12

// Returns the headline and then the names, leaving out those that are blank.
fn titles_for(chart: Draft) -> List<Text> {
  ([chart.headline] + chart.entries.map(entry => entry.label)).filter(text => not text.is_blank())
}

// Sets a chart aside, by README.md's rules.
fn keep(edit kept: List<Draft>, chart: Draft) {
  values = chart.entries.map(entry => entry.value) + [chart.out_of]
  if titles_for(chart).is_empty() and values.all(value => value.is_blank()) { return }
  if Example.all.any(example => example.draft() == chart) { return }
  if kept.find(chart) is some(at) { kept.remove(at) }
  kept.insert(0, chart)
  if kept.size == 11 { _ = kept.pop() }
}

test "whatever is done in two tabs, the menu holds the last ten charts, exactly as they were" (
  is_nearly_full: Bool,
  steps: Steps,
) {
  set_time_limit(120s)
  var saved = Earlier(), kept = List<Draft>()
  for number in 1..=if is_nearly_full { 9 } else { 2 } {
    chart = Draft { entries: numbered([("", ""); 2]), headline: "{number}" }
    saved.set_aside(chart)
    keep(edit kept, chart)
  }

  var tab = open_draft(Draft { entries: numbered([("Ayr", ""), ("", "")]) }), other = open_tab("/")
  tab.store(:local, "earlier", json.encode(saved))
  for step in steps {
    before = saved_draft(tab)
    match step {
      :new_chart => {
        tab.click("New chart")
        keep(edit kept, before)
      }
      :example(example) => {
        choose(tab, "Examples", example.label)
        keep(edit kept, before)
      }
      :choose(place) => {
        at = Int(place) % kept.size
        tab.click("Earlier charts")
        tab.click(css("[role=menuitem]:nth-child({at + 1})"))
        expect saved_draft(tab) == kept[at]
        keep(edit kept, before)
      }
      :typed(field, word) => tab.type(field.label, word.typed)
      :navy => tab.click("Navy")
      :undo => if not tab.is_disabled("Undo") { tab.click("Undo") }
      :redo => if not tab.is_disabled("Redo") { tab.click("Redo") }
      :reload => tab.reload()
      :switch_tabs => (tab, other) = (other, tab)
    }

    expect earlier_titles(tab) == kept.map(chart => titles_for(chart).first() else "Untitled")
  }
}
