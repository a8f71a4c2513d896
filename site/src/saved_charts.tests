// Charts that older versions of the page saved still open.
import test_tabs { open_tab }
import ./draft { Draft, numbered }
import ./helpers/driving { choose, open_draft }
import ./helpers/reading { chart_words, earlier_titles, form_rows, squares }

with test_tabs

test "a draft that was saved before there was a menu opens, and comes back with its grid" {
  tab = open_tab("/")
  tab.store(
    :local,
    "draft",
    `{"entries":[{"id":0,"label":"Leeds","value":"1,500"},{"id":1,"label":"York","value":"500"}],`
      + `"headline":"Two cities","noun":"","source":"","width":"100 mm","depth":"70 mm",`
      + `"smallest":"4 mm","allows_halves":true,"kind":"rows","symbol":"house","ink":"red",`
      + `"picked_id":250000,"picked_shape":{"per_line":5,"labels":"beside"}}`,
  )
  tab.reload()
  expect form_rows(tab) == ["Leeds 1,500", "York 500"] and earlier_titles(tab) == []
  choose(tab, "Examples", "A council's budget")
  choose(tab, "Earlier charts", "Two cities")
  expect chart_words(tab)[..2] == ["Two cities", "= 250"] and tab.value("Grid") == "1"
}

test "a draft and an earlier chart from before wholes, or the switch, open with those unset" {
  (value, out_of, depth, later_fields, expected) = each(
    ("27%", "", "70 mm", "", "100"),
    ("0.3%", "100", "120 mm", `"out_of":"100","rest_name":"",`, "0, 100 pale"),
  )

  chart = `{"entries":[{"id":0,"label":"Leeds","value":"`
    + value
    + `"}],`
    + later_fields
    + `"headline":"","noun":"","source":"","width":"100 mm","depth":"`
    + depth
    + `",`
    + `"smallest":"4 mm","allows_halves":true,"kind":"hundred","symbol":"house","ink":"red",`
    + `"picked_id":null,"picked_shape":null}`
  tab = open_tab("/")
  tab.store(:local, "draft", chart)
  tab.store(:local, "earlier", `{"charts":[` + chart.replace("Leeds", "York") + "]}")
  tab.reload()
  for name in ["Leeds", "York"] {
    expect tab.value("Name 1") == name and tab.value("Out of") == out_of
    expect not tab.is_checked("At least one square each") and squares(tab).join(", ") == expected
    tab.type("Out of", "100")
    expect tab.value("Call the rest") == ""
    tab.click("At least one square each")
    choose(tab, "Earlier charts", "York")
  }
}

test "a name that was saved with a line break opens with a space" {
  tab = open_draft(Draft { entries: numbered([("Health and\nsocial care", "168")]) })
  expect form_rows(tab) == ["Health and social care 168"]
}
