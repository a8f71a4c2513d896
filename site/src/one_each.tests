// The switch "At least one square each", on the page and in the file.
import test_tabs { css }
import ./helpers/driving { choose, open_chart, squares_form }
import ./helpers/printed
import ./helpers/reading { download, expect_picture, note, squares, table_rows, warnings }

with test_tabs

const one_each = "At least one square each"
const rounded = "Shares are rounded to fill 100 squares."

const budget: List<(Str, Str)> = [
  ("Schools", "£520m"), ("Roads", "£310m"), ("Waste", "£167m"), ("Arts", "£3m"),
]

test "a small budget line gets a square from the largest, as one step of Undo" {
  tab = open_chart(squares_form, budget)
  expect not tab.is_checked(one_each) and squares(tab) == ["52", "31", "17", "0"]
  expect warnings(tab) == ["Arts vanishes: £3m gets no squares."]

  tab.click(one_each)
  expect squares(tab) == ["51", "31", "17", "1"] and warnings(tab) == []
  expect tab.count(css(".badge")) == 0
  expect note(tab) == "{rounded} Arts is less than a square but is shown as one."
  expect table_rows(tab, "figures") == [
    "Schools | 52.00% | 51 | 51% | −1.9%",
    "Roads | 31.00% | 31 | 31% | 0%",
    "Waste | 16.70% | 17 | 17% | +1.8%",
    "Arts | 0.30% | 1 | 1% | +233.3%",
  ]
  expect table_rows(tab, "comparisons").has("Schools to Arts | 173.33× | 51.00× | −70.6%")
  expect tab.texts(css(".score"))[0] == "Worst change 233.3%"
  expect_picture(tab, ".candidate:first-child svg", printed.read(download(tab)))

  tab.click("Undo")
  expect not tab.is_checked(one_each) and squares(tab) == ["52", "31", "17", "0"]
  tab.click("Redo")
  expect tab.is_checked(one_each) and squares(tab) == ["51", "31", "17", "1"]
}

test "several figures get one each, and a true zero gets none" {
  tab = open_chart(squares_form, [
    ("Car", "80%"), ("Bus", "19.6%"), ("Tram", "0.2%"), ("Ferry", "0.2%"), ("Boat", "0%"),
  ])

  tab.click(one_each)
  expect squares(tab) == ["78", "20", "1", "1", "0"] and warnings(tab) == []
  expect note(tab) == "{rounded} Tram and Ferry are less than a square but are shown as one each."
}

test "the rest can give a square, or be given one" {
  tab = open_chart(squares_form, [("Upheld", "0.3%")], out_of: "100")
  tab.click(one_each)
  expect squares(tab) == ["1", "99 pale"]
  expect note(tab) == "{rounded} Upheld is less than a square but is shown as one."
  tab.type("Value 1", "99.7%")
  expect squares(tab) == ["99", "1 pale"] and warnings(tab) == []
  expect note(tab) == "{rounded} The rest is less than a square but is shown as one."
}

test "different figures that get one each are still said to look equal" {
  tab = open_chart(squares_form, [("Yes", "99.7%"), ("No", "0.1%")], out_of: "100")
  tab.click(one_each)
  expect squares(tab) == ["98", "1", "1 pale"]
  expect warnings(tab) == ["No and the rest look equal: 0.1% and 0.2% each get 1 square."]
  expect note(tab)
    == "{rounded} No and the rest are less than a square but are shown as one each. "
      + "No and the rest look equal but are not."
}

test "of two equal figures the later gives, and the page says that they're equal" {
  tab = open_chart(squares_form, [("For", "49.9%"), ("Against", "49.9%"), ("Spoilt", "0.2%")])
  tab.click(one_each)
  expect squares(tab) == ["50", "49", "1"]
  expect warnings(tab) == ["For and Against are equal at 49.9%, but get 50 and 49 squares."]
  expect note(tab)
    == "{rounded} Spoilt is less than a square but is shown as one. "
      + "For and Against are equal, but the squares do not divide evenly."
}

test "a rest that gives a square is said to equal its twin, under the name that it has" {
  tab = open_chart(squares_form, [("Yes", "49.9%"), ("No", "0.2%")], out_of: "100")
  expect squares(tab) == ["50", "0", "50 pale"]
  tab.click(one_each)
  expect squares(tab) == ["50", "1", "49 pale"]
  for (typed, shown) in [("", "the rest"), ("The rest", "the rest"), ("The Rest", "The Rest")] {
    tab.type("Call the rest", typed)
    expect warnings(tab) == ["Yes and {shown} are equal at 49.9%, but get 50 and 49 squares."]
  }
}

test "a small figure that won its square in the sharing isn't named, and the file is the same" {
  tab = open_chart(squares_form, [("Yes", "99.4%"), ("No", "0.6%")])
  file = download(tab)
  tab.click(one_each)
  expect squares(tab) == ["99", "1"] and note(tab) == rounded and download(tab) == file
}

test "the switch is off in an example, and changes nothing if nothing would vanish" {
  tab = open_chart(squares_form, [("Yes", "1")])
  tab.click(one_each)
  choose(tab, "Examples", "A council's budget")
  expect not tab.is_checked(one_each)
  file = download(tab)
  tab.click(one_each)
  expect tab.is_checked(one_each) and download(tab) == file
}

test "the switch does nothing to rows, carries to a new chart, and is set aside with its own" {
  tab = open_chart(squares_form, budget)
  tab.click(one_each)
  file = download(tab)
  expect not tab.is_visible("Allow half symbols")
  tab.click("Rows of symbols")
  tab.click("Use 1 = £50m")
  expect not tab.is_visible(one_each) and warnings(tab) == ["Arts vanishes: £3m gets no symbols."]

  tab.click("Hundred squares")
  tab.click("New chart")
  expect tab.is_checked(one_each)
  tab.click(one_each)
  tab.reload()
  expect not tab.is_checked(one_each)
  choose(tab, "Earlier charts", "Schools")
  expect tab.is_checked(one_each) and download(tab) == file
  tab.reload()
  expect tab.is_checked(one_each)
}

test "the smallest figure can be given a square beside eleven of the largest" {
  tab = open_chart(squares_form, List.filled(11, ("", "500tn")) + [("Speck", "0.001")])
  tab.click(one_each)
  expect squares(tab) == List.filled(11, Text("9")) + ["1"]

  // It's drawn 55 million billion times too large.
  expect table_rows(tab, "figures")[11] == "Speck | 0.00% | 1 | 1% | +5499999999999999901.0%"
  expect tab.texts(css(".score"))[0] == "Worst change 5499999999999999901.0%"
}

test "in a real browser, a very large change stays in its cell and its card" {
  set_time_limit(120s)
  tab = open_chart(squares_form, [("Schools", each("£520m", "£500tn")), ("Arts", "£3,000")])
  tab.click(one_each)
  for width in [1400, 960, 390] {
    tab.resize(width, 800)
    for part in ["html", ".candidate:first-child", "#figures tr:last-child td:last-child"] {
      expect not tab.overflows_horizontally(css(part))
    }
  }
}
