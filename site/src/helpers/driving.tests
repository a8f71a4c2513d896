// Helpers that set a chart up and work the page, as the designer would.
import json
import test_tabs { BrowserTab, css, open_blank_tab, role }
import ../draft { Draft, numbered }
import ../examples { Example }

// These are forms to put figures in. The first has the first example's words, and its 70 mm.
pub const homes_form = Example.homes.draft()

// The others have no words. All are 100 mm wide, with 4 mm symbols that may be cut in half.
pub const houses_form = Draft { entries: [], symbol: :house, depth: "80 mm" }
pub const people_form = Draft { entries: [], symbol: :person, depth: "120 mm" }
pub const squares_form = Draft { entries: [], kind: :hundred, depth: "120 mm" }

// Opens the page in a browser that has this draft saved.
pub fn open_draft(saved: Draft) -> BrowserTab {
  tab = open_blank_tab()
  tab.store(:local, "draft", json.encode(saved))
  tab.visit("/")
  tab
}

// Opens the page at this form, with these names and values in place of its own.
pub fn open_chart(form: Draft, figures: [(Str, Str)], out_of: Str = "") -> BrowserTab {
  tab = open_draft(Draft { ..form, entries: numbered(figures) })
  if not out_of.is_empty() { tab.type("Out of", out_of) }
  tab
}

// Types names and values in a page that's already open, in place of the rows that it has.
pub fn enter(tab: BrowserTab, figures: [(Str, Str)]) {
  while tab.count(css(".entry")) > 0 { tab.click("Remove figure 1") }
  for i, figure in figures {
    tab.click("Add a figure")
    tab.type("Name {i + 1}", figure.0)
    tab.type("Value {i + 1}", figure.1)
  }
}

// Names the values A, B, C and so on.
pub fn with_letters(values: [Str]) -> List<(Str, Str)> {
  List.filled_by(values.size, i => ("ABCDEFGHIJKL"[i..i + 1], values[i]))
}

pub fn pick(tab: BrowserTab, place: Int) { tab.click(css(".candidate:nth-child({place})")) }

pub fn choose(tab: BrowserTab, menu: Str, item: Str) {
  tab.click(menu)
  tab.click(role(:menuitem, item))
}
