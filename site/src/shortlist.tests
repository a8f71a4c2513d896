import test_tabs { css, open_tab }
import ./examples { Example }
import ./helpers/driving { choose, homes_form, open_chart, pick, with_letters }
import ./helpers/printed
import ./helpers/reading { download, expect_picture }

with test_tabs

test "each of the best three shows the chart that picking it gives, and says how large it is" {
  tab = open_tab("/")
  choose(tab, "Examples", each(Example.homes, Example.budget).label)
  tab.click("Teal")
  tab.type("Width", "150")
  expect tab.count(css(".candidate")) == 3
  for place in 1..=3 {
    pick(tab, place)
    file = printed.read(download(tab))
    candidate = ".candidate:nth-child({place})"
    expect_picture(tab, "{candidate} svg", file)
    expect tab.attribute(css("{candidate} svg"), "viewBox")
      == tab.attribute(css(".paper"), "viewBox")
    expect tab.texts(css("{candidate} .muted"))[0].ends_with(", {file.symbols[0].millimetres()} mm")
  }
}

test "each of the best three has its own badges" {
  tab = open_chart(homes_form, with_letters(["1000", "110", "90"]))
  tab.click("Allow half symbols")
  tab.type("Depth", "50")

  // In twenties, 110 and 90 get six symbols and five. In hundreds or fifties they get the same.
  expect tab.texts(css(".candidate strong, .candidate .badge"))
    == ["1 = 20", "1 = 100", "2 look equal", "1 = 50", "2 look equal"]
}
