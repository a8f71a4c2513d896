// Figures that are part of a whole, on the page and in the file.
import test_tabs { BrowserTab, css, open_tab }
import ./draft { Draft }
import ./examples { Example }
import ./inks { Ink }
import ./symbols { Symbol }
import ./helpers/driving { choose, enter, open_chart, open_draft, people_form, squares_form }
import ./helpers/printed
import ./helpers/reading {
  chart_words, download, expect_picture, key_and_note, note, squares, table_rows, warnings,
}

with test_tabs

const poll = Draft { ..Example.poll.draft(), out_of: "100" }

// Returns why there's no chart, which the field has to say too.
fn refusal(tab: BrowserTab) -> Text {
  expect tab.count(css(".paper, .candidate")) == 0 and tab.is_visible("Check “Out of”")
  expect tab.attribute("Out of", "aria-invalid") == "true"
  expect tab.texts(css(".no-chart p")) == tab.texts(css("#whole-advice"))
  tab.texts(css(".no-chart p"))[0]
}

test "one press shows a lone percentage out of 100%, and the rest can be named" {
  tab = open_chart(Draft { ..squares_form, noun: "children" }, [("Can't swim", "27%")])
  expect squares(tab) == ["100"] and warnings(tab).size == 1
  tab.click("Show them out of 100%")
  expect tab.value("Out of") == "100%" and squares(tab) == ["27", "73 pale"]
  expect chart_words(tab)
    == ["Each square = 1% of children", "Can't swim", "27%", "The rest", "73%"]
  expect key_and_note(tab) == ["Each square = 1% of children"] and warnings(tab) == []
  tab.type("Call the rest", "Can swim")
  expect chart_words(tab)[3..] == ["Can swim", "73%"] and squares(tab) == ["27", "73 pale"]
  tab.click("Undo")
  tab.click("Undo")
  expect squares(tab) == ["100"]
}

test "the button is its own step to undo, even between two runs of typing in the field" {
  tab = open_chart(squares_form, [("Yes", "27%")], out_of: "9")
  tab.type("Out of", " ")
  tab.click("Show them out of 100%")
  tab.type("Out of", "100")
  for expected in ["100%", " ", ""] {
    tab.click("Undo")
    expect tab.value("Out of") == expected
  }
}

test "the rest can be named only in a hundred squares that have a whole" {
  tab = open_chart(squares_form, [("Yes", "49.6%")])
  expect not tab.is_visible("Call the rest")
  tab.type("Out of", "100")
  tab.type("Call the rest", " Don't  know ")
  expect note(tab).ends_with("Yes and Don't know look equal but are not.")
  tab.click("Rows of symbols")
  expect not tab.is_visible("Call the rest")
  tab.click("Hundred squares")
  expect tab.value("Out of") == "100" and tab.value("Call the rest") == " Don't  know "
  tab.type("Call the rest", " ")
  expect chart_words(tab)[3] == "The rest"
}

test "both fields outlast a paste and a reload, and are set aside with their chart" {
  tab = open_chart(squares_form, [("Reds", "326")], out_of: "650")
  tab.type("Call the rest", "Others")
  tab.paste("Name 1", "Leeds\t300\nYork\t100")
  tab.reload()
  expect tab.value("Out of") == "650" and tab.value("Call the rest") == "Others"
  file = download(tab)
  tab.click("New chart")
  expect tab.value("Out of") == ""
  tab.type("Out of", "10")
  expect tab.value("Call the rest") == ""
  choose(tab, "Earlier charts", "Leeds")
  expect download(tab) == file and chart_words(tab).has("Others")
}

test "a poll that adds up to 99% gets one pale square, and nothing is rounded" {
  tab = open_draft(poll)
  expect squares(tab) == ["41", "41", "17", "1 pale"] and warnings(tab) == []
  expect tab.texts(css(".score"))[0] == "Worst change 0%"
  expect key_and_note(tab) == ["Each square = 1% of voters"]
}

test "figures that add up to more than the whole can be rows, but not a hundred squares" {
  tab = open_draft(poll)
  tab.type("Value 3", "19%")
  expect refusal(tab) == "The figures add up to 101%, which is more than the whole, 100%."
  tab.click("Rows of symbols")
  expect tab.count(css(".paper")) == 1 and tab.count(css(".advice")) == 0
}

test "a whole that can't be read, or doesn't suit percentages, gives no chart of either kind" {
  tab = open_draft(poll)
  tab.click(each("Hundred squares", "Rows of symbols"))
  for (typed, advice) in [
    ("1,200", "With percentages, the whole must be 100%."),
    ("£100", "An earlier value is in %, so use that here too."),
    ("lots", "Write a number, such as 4,820 or 1.2m."),
    ("-100", "Symbols can't show a value below zero."),
  ] {
    tab.type("Out of", typed)
    expect refusal(tab) == advice
  }

  tab.type("Out of", " \u{a0}")
  expect tab.count(css(".paper")) == 1
}

test "in rows, a whole that's too small is set against the largest figure" {
  tab = open_chart(people_form, [("Bike", "110"), ("Car", "120"), ("Boat", "0")], out_of: "100")
  expect refusal(tab) == "Car is 120, which is more than the whole, 100."
  tab.type("Out of", "50%")
  expect refusal(tab)
    == "Car is 120%, which is more than the whole, 50%. With percentages, the whole must be 100%."
  tab.type("Out of", "120")
  expect tab.count(css(".paper")) == 1
}

test "a sign that's typed only in the whole goes for the figures too" {
  tab = open_chart(squares_form, [("Rent", "4")], out_of: "£10.50")
  expect chart_words(tab)[..5]
    == ["Each square = 1% of £10.50", "Rent", "£4.00", "The rest", "£6.50"]
  tab.type("Out of", "100%")
  expect chart_words(tab) == ["Each square = 1%", "Rent", "4%", "The rest", "96%"]
}

test "the rest is one more figure in the sharing, the key, the legend and the tables" {
  tab = open_chart(
    Draft { ..squares_form, noun: "seats" },
    [("Reds", "326"), ("Blues", "121")],
    out_of: "650",
  )
  expect squares(tab) == ["50", "19", "31 pale"]
  expect chart_words(tab)[..7]
    == ["Each square = 1% of 650 seats", "Reds", "326", "Blues", "121", "The rest", "203"]
  expect table_rows(tab, "figures")[2] == "The rest | 31.23% | 31 | 31% | −0.7%"
  expect table_rows(tab, "comparisons") == [
    "The rest to Blues | 1.68× | 1.63× | −2.7%",
    "Reds to Blues | 2.69× | 2.63× | −2.3%",
    "Reds to the rest | 1.61× | 1.61× | +0.4%",
  ]
}

test "figures that make up the whole have no rest, and the file is as it is without one" {
  tab = open_chart(
    Draft { ..squares_form, noun: "seats" },
    [("Reds", "326"), ("Blues", "121")],
    out_of: "447",
  )
  expect squares(tab) == ["73", "27"]
  file = download(tab)
  tab.type("Out of", "")
  expect download(tab) == file
}

test "the rest doesn't count toward the twelve, and takes none of their inks" {
  tab = open_chart(squares_form, [("", "5"); 12], out_of: "100")
  expect squares(tab) == List.filled(12, Text("5")) + ["40 pale"]
  expect printed.read(download(tab)).samples[..12].map(patch => patch.color)
    == Ink.all.map(ink => Text(ink.color))
}

test "a rest that vanishes, or looks like a figure, is owned up to" {
  tab = open_chart(squares_form, [("Yes", "99.7%")], out_of: "100")
  expect squares(tab) == ["100", "0 pale"]
  expect warnings(tab) == ["The rest vanishes: 0.3% gets no squares."]
  expect note(tab) == "Shares are rounded to fill 100 squares. The rest is too small to show."
  tab.type("Value 1", "49.6%")
  expect squares(tab) == ["50", "50 pale"]
  expect warnings(tab) == ["Yes and the rest look equal: 49.6% and 50.4% each get 50 squares."]
  expect note(tab)
    == "Shares are rounded to fill 100 squares. Yes and the rest look equal but are not."
}

test "a figure that she calls \"The rest\" keeps its capital and its ink" {
  tab = open_chart(squares_form, [("Yes", "49.6%"), ("The rest", "50.4%")], out_of: each("", "100"))
  expect squares(tab) == ["50", "50"]
  expect note(tab).ends_with("Yes and The rest look equal but are not.")
}

test "a whole with no figure above zero has no chart yet" {
  tab = open_chart(each(squares_form, people_form), [("Yes", "0")], out_of: "100")
  expect tab.is_visible("Start with the figures")
}

// Returns each row of the file, with a "#" for each half in ink and a "-" for each pale one.
fn rows(tab: BrowserTab, drawn_as: Symbol = :person) -> List<Text> {
  file = printed.read(download(tab))
  expect_picture(tab, ".paper", file)
  values = file.words.filter(line => line.is_bold)
  var found = List.filled(values.size, Text(""))
  for symbol in file.symbols {
    at = values.count(line => line.y - line.size < symbol.y + symbol.height) - 1
    half = if symbol.color == inks.pale { "-" } else { "#" }
    found[at] += half.repeat(if symbol.outline == symbols.outline(drawn_as, :all) { 2 } else { 1 })
  }

  found
}

fn row(in_ink: F64, pale: F64) -> Text {
  "#".repeat((2.0 * in_ink).to_int_clamped(0, 999))
    + "-".repeat((2.0 * pale).to_int_clamped(0, 999))
}

fn best(tab: BrowserTab) -> Text { tab.texts(css(".candidate strong"))[0] }

test "every row is as long as the whole, and a half symbol is completed in pale" {
  tab = open_chart(people_form, [("Car", "70%"), ("Bike", "40%"), ("Boat", "0%")], out_of: "100%")
  expect best(tab) == "1 = 20%"
    and tab.texts(css(".candidate .muted"))[0].starts_with("15 symbols,")
  expect table_rows(tab, "tried").has("1 = 20% | 15 | 0% |  | In use")
  expect rows(tab) == [row(3.5, 1.5), row(2.0, 3.0), row(0.0, 5.0)]
  expect key_and_note(tab) == ["Each symbol = 20%"]
  expect chart_words(tab) == ["= 20%", "Car", "70%", "Bike", "40%", "Boat", "0%"]

  file = printed.read(download(tab))
  expect_picture(tab, ".candidate:first-child svg", file)
  (left, right) = (file.symbols[3], file.symbols[4])
  expect left.outline == symbols.outline(:person, :left) and left.color == Ink.red.color
  expect right.outline == symbols.outline(:person, :right) and right.color == inks.pale
  expect left.transform == right.transform

  tab.click("Allow half symbols")
  expect best(tab) == "1 = 10%" and key_and_note(tab) == ["Each symbol = 10%"]
  expect rows(tab) == [row(7.0, 3.0), row(4.0, 6.0), row(0.0, 10.0)]
}

test "a figure that looks like the whole, and isn't, is owned up to" {
  tab = open_chart(people_form, [("Vaccinated", "98%")], out_of: "100%")
  expect best(tab) == "1 = 2%" and rows(tab) == [row(49.0, 1.0)] and warnings(tab) == []
  tab.click("Use 1 = 10%")
  expect rows(tab) == [row(10.0, 0.0)]
  expect warnings(tab) == ["Vaccinated and the whole look equal: 98% and 100% each get 10 symbols."]
  expect note(tab)
    == "Rounded to the nearest half symbol. Vaccinated and the whole look equal but are not."
  tab.type("Value 1", "100%")
  expect rows(tab) == [row(10.0, 0.0)] and warnings(tab) == [] and key_and_note(tab).size == 1
}

test "the whole is rounded as a figure is, and is the last figure in the tables" {
  tab = open_chart(Draft { ..people_form, noun: "homes" }, [("Leeds", "300")], out_of: "1,240")
  expect tab.texts(css("#tried tbody tr > :first-child"))
    == [250, 200, 100, 50, 25, 20, 10, 5, 2].map(unit => "1 = {unit}")
  expect best(tab) == "1 = 20" and rows(tab) == [row(15.0, 47.0)]
  expect note(tab) == "Each figure is out of 1,240 homes."
  tab.click("Use 1 = 100")
  expect rows(tab) == [row(3.0, 9.5)]
  expect note(tab) == "Each figure is out of 1,240 homes. Rounded to the nearest half symbol."
  expect table_rows(tab, "figures")
    == ["Leeds | 300 | 3 | 300 | 0%", "The whole | 1,240 | 12½ | 1,250 | +0.8%"]
  expect table_rows(tab, "comparisons") == ["The whole to Leeds | 4.13× | 4.17× | +0.8%"]
  tab.click("Allow half symbols")
  expect rows(tab) == [row(3.0, 9.0)]
}

test "a half symbol isn't completed if the row ends there" {
  tab = open_chart(people_form, [("Leeds", "250")], out_of: "250")
  tab.click("Use 1 = 100")
  expect rows(tab) == [row(2.5, 0.0)]
  expect table_rows(tab, "comparisons") == ["Leeds to the whole | 1.00× | 1.00× | 0%"]
}

test "a figure that she calls \"The whole\" keeps its capital, its ink and its row" {
  tab = open_tab("/")
  tab.click("New chart")
  enter(tab, [("Leeds", "130"), ("The whole", "240")])
  tab.type("Out of", "250")
  tab.click("Use 1 = 100")
  expect rows(tab, drawn_as: :house) == [row(1.5, 1.0), row(2.5, 0.0)]
  (all, left, right) =
    (symbols.outline(:house, :all), symbols.outline(:house, :left), symbols.outline(:house, :right))
  expect printed.read(download(tab)).symbols.map(symbol => symbol.outline)
    == [all, left, right, left, all, all, left]
  expect note(tab)
    == "Each figure is out of 250. Rounded to the nearest half symbol. "
      + "The whole and the whole look equal but are not."
  tab.click("Hundred squares")
  expect refusal(tab) == "The figures add up to 370, which is more than the whole, 250."
}

test "the note words the whole as the key words a unit" {
  (value, out_of, noun, expected) = each(
    ("4", "10", "", "10"),
    ("£4.50", "10", "rent", "£10 of rent"),
    ("1.2m", "3m", "homes", "3m homes"),
    ("4", "10", "million people", "10 million people"),
  )

  tab = open_chart(Draft { ..people_form, noun }, [("A", value)], out_of: out_of)
  expect note(tab).starts_with("Each figure is out of {expected}.")
}

test "figures are too small if every unit would take over a thousand symbols" {
  too_small = "The figures are too small to draw out of that whole"
  tab = open_chart(people_form, [("Leeds", "3"), ("York", "0")], out_of: "10,000")
  expect tab.is_visible(too_small) and tab.count(css(".paper")) == 0
  tab.type("Out of", "1,001")
  expect tab.is_visible(too_small)
  tab.type("Out of", "1,000")
  expect not tab.is_visible(too_small)
  tab.click("Remove figure 2")
  tab.type("Out of", "10,000")
  expect tab.is_visible(too_small)
}

test "a corrected chart keeps its unit and its whole, and comes back as the same file" {
  tab = open_chart(people_form, [("Leeds", "300")], out_of: "1,240")
  tab.click("Use 1 = 100")
  tab.paste("Name 1", "Leeds\t400")
  expect chart_words(tab)[0] == "= 100" and rows(tab) == [row(4.0, 8.5)]
  file = download(tab)
  tab.click("New chart")
  expect tab.value("Out of") == ""
  tab.reload()
  choose(tab, "Earlier charts", "Leeds")
  expect tab.value("Out of") == "1,240" and download(tab) == file
}
