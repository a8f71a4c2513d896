// Pasting in a figure's name or value, case by case on the page.
import test_tabs { css, open_tab }
import ./draft { Draft, numbered }
import ./helpers/driving { open_draft }
import ./helpers/printed
import ./helpers/reading { chart_words, download, form_rows, messages }

with test_tabs

const homes: List<Text> = [
  "Riverside 4,820", "Northgate 3,150", "Old Town 2,040",
  "Harbour 1,960", "Hillcrest 1,210", "The Marshes 390",
]

const two_cities = "Leeds\t1,500\r\nYork\t500\r\n"
const cities: List<Text> = ["Leeds 1,500", "York 500"]

test "one pasted row corrects just that figure, even if it's the first" {
  tab = open_tab("/")
  tab.paste("Name 3", "Old Town\t2,400")
  expect form_rows(tab) == homes[..2] + ["Old Town 2,400"] + homes[3..] and messages(tab) == []
  tab.click("Undo")
  expect form_rows(tab) == homes
  tab.paste("Name 1", "Riverside\t5,000")
  expect form_rows(tab) == ["Riverside 5,000"] + homes[1..] and messages(tab) == []
}

test "two pasted columns change the rows that they cover and add any more, as one step" {
  tab = open_tab("/")
  tab.paste(each("Name 2", "Value 2"), two_cities)
  expect form_rows(tab) == homes[..1] + cities + homes[3..] and messages(tab) == []
  expect chart_words(tab)[2..8] == ["Riverside", "4,820", "Leeds", "1,500", "York", "500"]
  tab.click("Undo")
  expect form_rows(tab) == homes
  tab.paste("Name 6", two_cities)
  expect form_rows(tab) == homes[..5] + cities and messages(tab) == []
}

test "two rows pasted at the first figure replace the list, and the page says how many went" {
  tab = open_tab("/")
  tab.paste("Name 1", two_cities)
  expect form_rows(tab) == cities
  expect messages(tab) == ["4 figures were removed. Undo brings them back."]
  tab.click("Undo")
  expect form_rows(tab) == homes
}

test "a paste that removes only empty rows has no message" {
  tab = open_tab("/")
  tab.click("New chart")
  tab.paste("Name 1", two_cities)
  expect form_rows(tab) == cities and messages(tab) == []
}

test "a pasted empty row clears the figure that it covers, and the page says so" {
  tab = open_tab("/")
  tab.paste("Name 3", "Old Town\t2,400\n" + each("\t\n", "\n"))
  expect form_rows(tab) == homes[..2] + ["Old Town 2,400", ""] + homes[4..]
  expect messages(tab) == ["1 figure was removed. Undo brings it back."]
}

test "a blank cell that's pasted over all that a row has is owned up to as well" {
  tab = open_tab("/")
  tab.type("Value 3", "")
  tab.type("Name 3", "Ely")
  tab.press_in("Name 3", "ctrl+a")
  tab.paste("Name 3", " ")
  expect form_rows(tab)[2] == ""
  expect messages(tab) == ["1 figure was removed. Undo brings it back."]
  tab.click("Undo")
  expect form_rows(tab)[2] == "Ely"
}

test "a line from a web page changes one name, and a paste that erases another says so" {
  tab = open_tab("/")
  tab.press_in("Name 2", "ctrl+a")
  tab.paste("Name 2", "Eastgate\n\n")
  corrected = homes[..1] + ["Eastgate 3,150"] + homes[2..]
  expect form_rows(tab) == corrected and messages(tab) == []
  tab.paste("Name 1", "East\n\nWest\n")
  expect form_rows(tab) == ["East 4,820", "3,150", "West 2,040"] + homes[3..]
  expect messages(tab) == ["1 name was erased. Undo brings it back."]
  tab.click("Undo")
  expect form_rows(tab) == corrected
}

test "a line from a web page goes over the selection, as one step, and the cursor follows it" {
  tab = open_tab("/")
  tab.press_in("Name 3", "end")
  for _ in 0..4 { tab.press("shift+left") }
  tab.paste("Name 3", "Quay\n\n")
  tab.press("s")
  expect form_rows(tab) == homes[..2] + ["Old Quays 2,040"] + homes[3..] and messages(tab) == []
  tab.click("Undo")
  expect tab.value("Name 3") == "Old Quay"
  tab.click("Undo")
  expect form_rows(tab) == homes
}

test "a value that a paste clears is warned of as left out, and isn't called a loss" {
  tab = open_tab("/")
  tab.paste("Value 2", "4,000\n\n")
  expect form_rows(tab) == homes[..1] + ["Northgate 4,000", "Old Town"] + homes[3..]
  expect messages(tab) == [] and tab.is_disabled("Download SVG")
  expect tab.is_visible("Old Town is left out of the chart. Give it a value.")
  tab.click("Undo")
  expect form_rows(tab) == homes
}

test "a new list can both remove figures and erase names, and the page says both" {
  tab = open_tab("/")
  tab.paste("Name 1", "\t10\n\t20\nEly\t30\n")
  expect messages(tab).sorted() == [
    "2 names were erased. Undo brings them back.",
    "3 figures were removed. Undo brings them back.",
  ]
}

test "a row that's pasted with only a value owns up to the name that it erased" {
  tab = open_tab("/")
  tab.paste("Name 1", "\t5,000\n")
  expect form_rows(tab) == ["5,000"] + homes[1..]
  expect messages(tab) == ["1 name was erased. Undo brings it back."]
}

test "a space that's pasted over a name just typed erases it as a step of its own" {
  tab = open_tab("/")
  tab.type("Name 3", "Ely")
  tab.press_in("Name 3", "ctrl+a")
  tab.paste("Name 3", " ")
  expect messages(tab) == ["1 name was erased. Undo brings it back."]
  tab.click("Undo")
  expect form_rows(tab)[2] == "Ely 2,040"
}

test "a lone cell is part of a run of typing, unless it's blank and its row is left with no name" {
  (name, field, typed, pasted, is_own_step) = each(
    ("Ely", "Name 1", "Ayr", "Hull", false),
    ("Ely", "Name 1", "Ayr", " ", true),
    ("Ely", "Name 1", "", " ", true),
    ("Ely", "Value 1", "5", " ", false),
    ("", "Value 1", "5", "6", false),
    ("", "Value 1", "5", " ", true),
    ("", "Value 1", "", " ", true),
  )

  tab = open_draft(Draft { entries: numbered([(name, "40")]) })
  at_first = tab.value(field)
  tab.type(field, typed)
  tab.press_in(field, "ctrl+a")
  tab.paste(field, pasted)
  expect tab.value(field) == pasted
  tab.click("Undo")
  expect tab.value(field) == if is_own_step { typed } else { at_first }
}

test "one pasted column leaves the other alone" {
  tab = open_tab("/")
  tab.paste("Value 6", "10\n20")
  expect ["Name 6", "Value 6", "Name 7", "Value 7"].map(field => tab.value(field))
    == ["The Marshes", "10", "", "20"]
  tab.paste("Name 1", "Leeds\nYork")
  expect ["Name 2", "Value 2", "Name 3"].map(field => tab.value(field))
    == ["York", "3,150", "Old Town"]
}

test "a single cell is pasted as it is in any field" {
  tab = open_tab("/")
  tab.type("Name 1", "East ")
  tab.paste("Name 1", "Bank")
  expect tab.value("Name 1") == "East Bank"
}

test "a paste that's too long or too wide changes nothing, and says why" {
  tab = open_tab("/")
  tab.paste("Name 2", "A\t1\n".repeat(12))
  expect tab.is_visible("That would make more than twelve figures, so nothing was pasted.")
  tab.paste("Name 1", "A\t1\t2")
  expect tab.is_visible("Paste one column, or two with the names and then the values.")
  expect tab.is_disabled("Undo")
  tab.paste("Name 1", "A\t1\n".repeat(12))
  expect tab.count(css(".entry")) == 12
}

test "a paste with several faults is refused as too wide, then as too long, and then for a value" {
  tab = open_tab("/")
  row = "A\t\"482\n315\""
  (text, advice) = each(
    ("{row}\tx\n".repeat(8), "Paste one column, or two with the names and then the values."),
    ("{row}\n".repeat(8), "That would make more than twelve figures, so nothing was pasted."),
    ("{row}\n".repeat(7), "A value has more than one line, so nothing was pasted."),
  )

  tab.paste("Name 6", text)
  expect messages(tab) == [advice] and form_rows(tab) == homes and tab.is_disabled("Undo")
}

test "pasted figures get their own best chart, and not the unit that was picked before" {
  tab = open_tab("/")
  tab.click("Use 1 = 1,000")
  tab.paste("Name 1", "A\t1,250\nB\t250")
  expect chart_words(tab)[1] == "= 500 homes"
}

test "a paste that corrects some figures keeps the chosen unit and grid" {
  tab = open_tab("/")
  tab.type("Depth", "150")
  tab.click("Use 1 = 1,000")
  tab.type("Grid", "1")
  (field, text) =
    each(("Name 1", "Riverside\t4,900"), ("Name 2", two_cities), ("Value 1", "4,900\n3,100"))

  tab.paste(field, text)
  expect form_rows(tab) != homes
  expect chart_words(tab)[1] == "= 1,000 homes" and tab.value("Grid") == "1"
}

test "the empty rows below a spreadsheet's figures don't count toward twelve" {
  tab = open_tab("/")
  tab.paste("Name 1", "Leeds\t1,500\nYork\t500\n" + "\t\n".repeat(20))
  expect chart_words(tab)[2..] == ["Leeds", "1,500", "York", "500", "Source: made-up figures"]
}

test "a name from a cell of two lines keeps its words apart, and loses the cell's quotation marks" {
  tab = open_tab("/")
  tab.click("New chart")
  tab.paste("Name 1", "\"Health and\nsocial care\"\t168\nSchools\t121\n")
  tab.press_in("Name 1", "end")
  tab.press("*")
  name = "Health and social care*"
  expect tab.value("Name 1") == name and chart_words(tab).has(name)
  expect printed.read(download(tab)).words.any(line => line.text == name)

  tab.click("Add a figure")
  tab.click("Add a figure")
  tab.paste("Name 3", "\"Roads and\n\nbridges\"\n")
  tab.paste("Name 4", "\"Don't know\"")
  expect form_rows(tab)[2..] == ["Roads and bridges", "\"Don't know\""]
}

test "a cell of two lines goes where the cursor is, and the cursor follows it" {
  tab = open_tab("/")
  tab.type("Name 1", "Dún , east")
  for _ in 0..6 { tab.press("left") }
  tab.paste("Name 1", "\"Laoghaire\nharbour\"\n")
  tab.press("*")
  expect tab.value("Name 1") == "Dún Laoghaire harbour*, east"
}

test "a value of two lines isn't read as one number" {
  tab = open_tab("/")
  (field, text) = each(("Name 1", "A\t\"482\n315\"\nB\t121\n"), ("Value 1", "\"482\n315\"\n"))
  tab.paste(field, text)
  expect messages(tab) == ["A value has more than one line, so nothing was pasted."]
  expect form_rows(tab) == homes and tab.is_disabled("Undo")
}
