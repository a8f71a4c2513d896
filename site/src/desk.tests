import test_tabs { css, open_tab }
import ./reading { chart_words, pick }

with test_tabs

test "a half-filled form and the chosen chart outlast a reload" {
  tab = open_tab("/")
  pick(tab, 2)
  tab.type("Value 2", "3,1")
  tab.reload()
  expect tab.value("Value 2") == "3,1" and chart_words(tab)[1] == "= 250 homes"
}

test "a run of typing in one field is one step to undo" {
  tab = open_tab("/")
  for text in ["5", "50", "500"] { tab.type("Value 1", text) }
  tab.click("Remove figure 2")
  tab.click("Undo")
  expect tab.value("Name 2") == "Northgate" and tab.value("Value 1") == "500"
  tab.click("Undo")
  expect tab.value("Value 1") == "4,820" and tab.is_disabled("Undo")
  tab.click("Redo")
  expect tab.value("Value 1") == "500"
}

test "typing after an undo is a new step" {
  tab = open_tab("/")
  for text in ["5", "6"] {
    tab.type("Value 1", text)
    tab.click("Undo")
    expect tab.value("Value 1") == "4,820"
  }
}

test "a new chart clears the figures and the words, and keeps the space" {
  tab = open_tab("/")
  tab.click("Examples")
  tab.click("Football crowds, in one column")
  tab.click("New chart")
  expect tab.is_focused("Name 1") and tab.count(css(".entry")) == 6
  expect ["Value 1", "Headline", "Source", "What they count"].all(field => tab.value(field) == "")
  expect tab.value("Width") == "48 mm"
  tab.click("Undo")
  expect chart_words(tab)[0] == "Saturday's crowds"
}

test "two tabs share a draft, and neither undoes the other's work" {
  (first, second) = (open_tab("/"), open_tab("/"))
  first.type("Value 1", "5,000")
  second.type("Value 2", "3,000")
  expect first.value("Value 2") == "3,000" and second.value("Value 1") == "5,000"
  expect first.is_disabled("Undo")
}

test "the page works with storage that's damaged or full" {
  tab = open_tab("/")
  tab.store(:local, "draft", "not a draft")
  tab.reload()
  tab.set_storage_full(true)
  tab.type("Headline", "Still here")
  expect chart_words(tab)[0] == "Still here"
}
