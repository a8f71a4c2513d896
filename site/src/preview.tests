import test_tabs { css, open_tab }
import ./helpers/printed
import ./helpers/reading { download, expect_picture }

with test_tabs

test "the paper is the whole space, in points" {
  tab = open_tab("/")
  tab.type("Width", "4in")
  tab.type("Depth", "3in")
  expect tab.attribute(css(".paper"), "viewBox") == "0 0 288 216"
}

test "each grid is drawn and downloaded as its name says, and outlasts a reload" {
  tab = open_tab("/")
  tab.type("Depth", "150")
  tab.click("Use 1 = 200")
  names = tab.texts(css(".preview option"))
  expect names.size > 2
  for i, name in names {
    tab.type("Grid", "{i}")
    tab.reload()
    expect tab.value("Grid") == "{i}"
    file = printed.read(download(tab))
    expect_picture(tab, ".paper", file)
    first = file.symbols[0]
    across = file.symbols.count(symbol => symbol.y == first.y)
    side = if first.x == 0.0 { "above" } else { "beside" }
    expect name == "{across} across, labels {side}, {first.millimetres()} mm tall"
  }
}
