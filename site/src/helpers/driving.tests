// Helpers that set a chart up and work the page, as the designer would.
import json
import test_tabs { BrowserTab, css, open_blank_tab, role }
import ../draft { Draft }

// Opens the page in a browser that has this draft saved.
pub fn open_draft(saved: Draft) -> BrowserTab {
  tab = open_blank_tab()
  tab.store(:local, "draft", json.encode(saved))
  tab.visit("/")
  tab
}

// Replaces the figures with ones that are called A, B, C and so on.
pub fn enter(tab: BrowserTab, values: [Str]) {
  while tab.count(css(".entry")) > 0 { tab.click("Remove figure 1") }
  for i, value in values {
    tab.click("Add a figure")
    tab.type("Name {i + 1}", "{Char(u8(65 + i))}")
    tab.type("Value {i + 1}", value)
  }
}

// Begins a chart that has these names and values, no other words, and a space of 100 mm by 80 mm.
pub fn begin_chart(tab: BrowserTab, figures: [(Str, Str)]) {
  tab.click("New chart")
  tab.type("Depth", "80 mm")
  for i, figure in figures {
    tab.type("Name {i + 1}", figure.0)
    tab.type("Value {i + 1}", figure.1)
  }
}

pub fn pick(tab: BrowserTab, place: Int) { tab.click(css(".candidate:nth-child({place})")) }

pub fn choose(tab: BrowserTab, menu: Str, item: Str) {
  tab.click(menu)
  tab.click(role(:menuitem, item))
}
