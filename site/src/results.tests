import test_tabs { css, open_tab }
import ./examples { Example }

with test_tabs

test "the page and its tables fit a phone" {
  set_time_limit(120s)
  tab = open_tab("/")
  tab.resize(390, 800)
  expect not tab.overflows_horizontally(css("html"))
  expect tab.bounding_boxes(css("table")).all(box => box.x + box.width <= 390.0)
}

test "in a real browser, every example's words and symbols stay inside the rulers" {
  set_time_limit(120s)
  tab = open_tab("/")
  for example in Example.all {
    tab.click("Examples")
    tab.click(example.label)
    across = tab.bounding_box(css(".ruler.across"))
    down = tab.bounding_box(css(".ruler.down"))
    boxes = tab.bounding_boxes(css(".paper text, .paper .marks"))
    expect boxes.size > 6

    // A browser rounds a line of text out to whole pixels.
    expect boxes.all(box => box.x + box.width <= across.x + across.width + 1.0)
    expect boxes.all(box => box.y + box.height <= down.y + down.height + 1.0)
  }
}

test "random clicking and typing doesn't break the page" {
  set_time_limit(120s)
  open_tab("/").run_random_steps(120)
}
