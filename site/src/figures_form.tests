import test_tabs { css, open_tab }
import ./reading { chart_words }

with test_tabs

test "two pasted columns replace the figures from there on, as one step" {
  tab = open_tab("/")
  tab.paste("Value 2", "Leeds\t1,500\r\nYork\t500\r\n")
  expect tab.count(css(".entry")) == 3
  expect chart_words(tab)[2..8] == ["Riverside", "4,820", "Leeds", "1,500", "York", "500"]
  tab.click("Undo")
  expect tab.count(css(".entry")) == 6 and tab.value("Name 2") == "Northgate"
}

test "one pasted column leaves the other alone" {
  tab = open_tab("/")
  tab.paste("Value 6", "10\n20")
  expect ["Name 6", "Value 6", "Name 7", "Value 7"].map(field => tab.value(field))
    == ["The Marshes", "10", "", "20"]
  tab.paste("Name 1", "Leeds\nYork")
  expect ["Name 2", "Value 2", "Name 3"].map(field => tab.value(field))
    == ["York", "3,150", "Old Town"]
}

test "a single cell is pasted as it is in any field" {
  tab = open_tab("/")
  tab.type("Name 1", "East ")
  tab.paste("Name 1", "Bank")
  expect tab.value("Name 1") == "East Bank"
}

test "a paste that's too long or too wide changes nothing, and says why" {
  tab = open_tab("/")
  tab.paste("Name 2", "A\t1\n".repeat(12))
  expect tab.is_visible("That would make more than twelve figures, so nothing was pasted.")
  tab.paste("Name 1", "A\t1\t2")
  expect tab.is_visible("Paste one column, or two with the names and then the values.")
  expect tab.is_disabled("Undo")
  tab.paste("Name 1", "A\t1\n".repeat(12))
  expect tab.count(css(".entry")) == 12
}

test "the figures can be put largest first, by value and not by spelling" {
  tab = open_tab("/")
  tab.paste("Name 1", "A\t900\nB\tsoon\nC\t1.2k\nD\t0")
  tab.click("Largest first")
  expect [1, 2, 3, 4].map(number => tab.value("Name {number}")) == ["C", "A", "D", "B"]
}

test "a figure can be moved with the keys, and Escape calls that off" {
  tab = open_tab("/")
  for (last_key, first_name) in [("escape", "Riverside"), ("space", "Northgate")] {
    tab.press_in(css(".entries li:first-child button:not(.ghost)"), "space")
    tab.press("down")
    tab.press(last_key)
    expect tab.value("Name 1") == first_name and chart_words(tab)[2] == first_name
  }
}

test "pasted figures get their own best chart, and not the unit that was picked before" {
  tab = open_tab("/")
  tab.click("Use 1 = 1,000")
  tab.paste("Name 1", "A\t1,250\nB\t250")
  expect chart_words(tab)[1] == "= 500 homes"
}

test "the empty rows below a spreadsheet's figures don't count toward twelve" {
  tab = open_tab("/")
  tab.paste("Name 1", "Leeds\t1,500\nYork\t500\n" + "\t\n".repeat(20))
  expect chart_words(tab)[2..] == ["Leeds", "1,500", "York", "500", "Source: made-up figures"]
}
