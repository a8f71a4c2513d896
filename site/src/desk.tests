import test_tabs { BrowserTab, css, open_tab }
import ./helpers/driving { choose, enter, pick }
import ./helpers/reading { chart_words, form_rows }

with test_tabs

test "a half-filled form and the chosen chart outlast a reload" {
  tab = open_tab("/")
  pick(tab, 2)
  tab.type("Value 2", "3,1")
  tab.reload()
  expect tab.value("Value 2") == "3,1" and chart_words(tab)[1] == "= 250 homes"
}

test "a run of typing in one field is one step to undo" {
  tab = open_tab("/")
  for text in ["5", "50", "500"] { tab.type("Value 1", text) }
  tab.click("Remove figure 2")
  tab.click("Undo")
  expect tab.value("Name 2") == "Northgate" and tab.value("Value 1") == "500"
  tab.click("Undo")
  expect tab.value("Value 1") == "4,820" and tab.is_disabled("Undo")
  tab.click("Redo")
  expect tab.value("Value 1") == "500"
}

test "typing after an undo is a new step" {
  tab = open_tab("/")
  for text in ["5", "6"] {
    tab.type("Value 1", text)
    tab.click("Undo")
    expect tab.value("Value 1") == "4,820"
  }
}

fn erase(tab: BrowserTab, field: Str) {
  tab.press_in(field, "ctrl+a")
  tab.press("backspace")
}

test "the keys undo a paste and then a deletion, and redo both" {
  mod = each("ctrl", "meta")
  tab = open_tab("/")
  erase(tab, "Value 2")
  tab.paste("Value 1", "50\n40\n30\n")
  for (keys, values) in [
    ("z", "4,820 |  | 2,040"),
    ("z", "4,820 | 3,150 | 2,040"),
    ("z", "4,820 | 3,150 | 2,040"),
    ("shift+z", "4,820 |  | 2,040"),
    ("y", "50 | 40 | 30"),
    ("y", "50 | 40 | 30"),
  ] {
    tab.press("{mod}+{keys}")
    expect [1, 2, 3].map(row => tab.value("Value {row}")).join(" | ") == values
  }
}

test "Ctrl+Z brings back a removed figure, and has nothing to undo after a reload" {
  tab = open_tab("/")
  tab.type("Value 2", "3300")
  tab.click("Remove figure 5")
  tab.press("ctrl+z")
  expect tab.value("Name 5") == "Hillcrest" and tab.value("Value 2") == "3300"
  tab.press("ctrl+z")
  rows = form_rows(tab)
  expect rows[1] == "Northgate 3,150"
  tab.reload()
  tab.press_in("Value 2", "ctrl+z")
  expect form_rows(tab) == rows
}

test "Ctrl+Z carries nothing from one chart into another" {
  tab = open_tab("/")
  tab.click("New chart")
  enter(tab, [("Leeds", "150"), ("York", "50")])
  tab.click("New chart")
  enter(tab, [("Cats", "70"), ("Dogs", "45")])
  erase(tab, "Value 2")
  choose(tab, "Earlier charts", "Leeds")
  tab.press("ctrl+z")
  expect form_rows(tab)[..2] == ["Cats 70", "Dogs"]
  tab.click("Redo")
  expect form_rows(tab)[..2] == ["Leeds 150", "York 50"]
}

test "a new chart clears the figures and the words, and keeps the space" {
  tab = open_tab("/")
  choose(tab, "Examples", "Football crowds, in one column")
  tab.click("New chart")
  expect tab.is_focused("Name 1") and tab.count(css(".entry")) == 6
  expect ["Value 1", "Headline", "Source", "What they count"].all(field => tab.value(field) == "")
  expect tab.value("Width") == "48 mm"
  tab.click("Undo")
  expect chart_words(tab)[0] == "Saturday's crowds"
}

test "two tabs share a draft, and neither undoes the other's work" {
  (first, second) = (open_tab("/"), open_tab("/"))
  first.type("Value 1", "5,000")
  second.type("Value 2", "3,000")
  expect first.value("Value 2") == "3,000" and second.value("Value 1") == "5,000"
  expect first.is_disabled("Undo")
}

test "the page works with storage that's damaged or full" {
  tab = open_tab("/")
  tab.store(:local, "draft", "not a draft")
  tab.reload()
  tab.set_storage_full(true)
  tab.type("Headline", "Still here")
  expect chart_words(tab)[0] == "Still here"
}
