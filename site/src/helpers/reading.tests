// Helpers that read a chart back from the page, as a reader of the newspaper would.
import json
import test_tabs { BrowserTab, css, role }
import ../draft { Draft }
import ../examples { Example }
import ../inks
import ./printed { Printed, Shape }

pub const all_clear = "Nothing vanishes, and no two different values look equal."

// Nothing is saved until the first example has been changed.
pub fn saved_draft(tab: BrowserTab) -> Draft {
  saved = tab.stored(:local, "draft") else return Example.homes.draft()
  json.try_decode<Draft>(saved) else panic("the draft can be read")
}

pub fn chart_words(tab: BrowserTab) -> List<Text> { tab.texts(css(".preview text")) }

pub fn symbol_count(tab: BrowserTab) -> Int { tab.count(css(".preview .marks path")) }

// Returns each row of the form, as its name and then its value.
pub fn form_rows(tab: BrowserTab) -> List<Text> {
  List.filled_by(tab.count(css(".entry")), i => {
    "{tab.value("Name {i + 1}")} {tab.value("Value {i + 1}")}".trim()
  })
}

// Returns what each toast says, without its button.
pub fn messages(tab: BrowserTab) -> List<Text> {
  tab.texts(css("[data-kind]")).map(toast => Text(toast.trim_suffix(" ×")))
}

// Counts the symbols whose attribute has this value, such as a color or an outline.
pub fn count_with(tab: BrowserTab, attribute: Str, value: Str) -> Int {
  tab.count(css(".preview .marks path[{attribute}='{value}']"))
}

// Returns each row of the table in this section, with bars between its cells.
pub fn table_rows(tab: BrowserTab, section: Str) -> List<Text> {
  cells = tab.texts(css("#{section} tbody tr > *"))
  cells.chunks(tab.count(css("#{section} thead th"))).list().map(row => row.join(" | "))
}

// Downloads the chart, and returns the file's text.
pub fn download(tab: BrowserTab) -> Text {
  tab.click("Download SVG")
  files = tab.downloads()
  (files.last() else panic("nothing was downloaded")).text()
}

pub fn key_and_note(tab: BrowserTab) -> List<Text> { tab.texts(css(".wording p")) }

pub fn key(tab: BrowserTab) -> Text { key_and_note(tab)[0] }

pub fn note(tab: BrowserTab) -> Text { key_and_note(tab)[1] }

pub fn warnings(tab: BrowserTab) -> List<Text> { tab.texts(css(".caution")) }

// Returns how many squares are in each run of one color, as in "27" or "73 pale".
pub fn squares(tab: BrowserTab) -> List<Text> {
  file = printed.read(download(tab))
  expect_picture(tab, ".paper", file)
  colors = file.samples.map(patch => patch.color)
  counts = colors.map(color => file.symbols.count(square => square.color == color))
  expect file.symbols.map(square => square.color)
    == List.filled_by(colors.size, i => List.filled(counts[i], colors[i])).flat_map(run => run)
  List.filled_by(colors.size, i => "{counts[i]}{if colors[i] == inks.pale { " pale" } else { "" }}")
}

// Expects a picture on the screen to have just the file's words and symbols, in the same places.
pub fn expect_picture(tab: BrowserTab, picture: Str, file: Printed) {
  expect tab.attribute(css(picture), "font-family") == file.fonts
  expect tab.texts(css("{picture} text")) == file.words.map(line => line.text)
  expect_children(tab, picture, "text", file.words.map(line => {
    style = "[font-size='{line.size}'][font-weight='{if line.is_bold { 700 } else { 400 }}']"
    "[x='{line.x}'][y='{line.y}'][fill='{line.color}']{style}"
  }))

  for (group, shapes) in [("samples", file.samples), ("marks", file.symbols)] {
    expect_children(
      tab,
      "{picture} .{group}",
      "path",
      shapes.map(
        shape => "[transform='{shape.transform}'][fill='{shape.color}'][d='{shape.outline}']"
      ),
    )
  }
}

// Each child matches its own selector. A question for each of a thousand symbols would be slow.
fn expect_children(tab: BrowserTab, parent: Str, tag: Str, selectors: [Text]) {
  expect tab.count(css("{parent} > {tag}")) == selectors.size
  placed = List.filled_by(selectors.size, i => "{selectors[i]}:nth-child({i + 1})")
  expect tab.count(css("{parent} > {tag}:is({placed.join(", ")})")) == selectors.size
}

// Returns the titles in the "Earlier charts" menu.
pub fn earlier_titles(tab: BrowserTab) -> List<Text> {
  if tab.is_disabled("Earlier charts") { return [] }
  tab.click("Earlier charts")
  titles = tab.texts(role(:menuitem))
  tab.press("escape")
  expect not titles.is_empty()
  titles
}
