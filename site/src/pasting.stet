// What a paste in a figure's name or value does. It's read as a Clipping, which `paste` applies.
import extra/data_table/clipboard_text
import ./draft { Entry }
import ./edits { add_entry, max_entries }
import ./line_breaks { is_one_line, lines_of, on_one_line }
import ./losses

pub type Column = names | values

// Any other paste is plain text, which is left to the browser and counts as typing.
pub type Clipping =
  // A spreadsheet's rows, which fill the form from the field down.
  | cells(List<List<Text>>)
  // Words that go in a name, in place of what's selected.
  | words(words: Text, selection: (Int, Int))
  // All that the browser's own paste has left in the field.
  | blank(Text)

pub data Pasted {
  entries: List<Entry>,
  is_new_list: Bool = false,
  // What the designer has to be told.
  messages: List<Text> = [],
  // The part of the name that the cursor goes after, if it has to be moved.
  before_cursor: Text? = none,
}

pub table Refusal | advice: Str {
  too_wide        | "Paste one column, or two with the names and then the values."
  too_long        | "That would make more than twelve figures, so nothing was pasted."
  split_value     | "A value has more than one line, so nothing was pasted."
}

// Reads the clipboard, before the browser has pasted it.
pub fn read(text: Str, column: Column, selection: (Int, Int)) -> Clipping? {
  copied = clipboard_text.read(text)
  [[cell]] = copied else {
    if column == :names and only_line(text) is some(line) {
      return :words(on_one_line(line), selection)
    }

    return :cells(copied)
  }

  // A spreadsheet puts a cell of several lines in quotation marks, which the browser would keep.
  if is_one_line(cell) or not text.starts_with("\"") { return none }
  if column == :names { :words(on_one_line(cell), selection) } else { :cells(copied) }
}

// A line that's copied from a web page has empty ones after it, which aren't cells to clear.
fn only_line(text: Str) -> Str? {
  (line, rest) = text.cut('\n')
  if text.has('\t') or line.is_blank() or not (try rest).is_blank() { return none }
  line
}

// Reads the field's text, after the browser has pasted plain text in it. That counts as typing,
// unless it would have been a loss had the field been filled.
pub fn read_result(text: Str, entry: Entry, column: Column) -> Clipping? {
  claim if result is none {
    losses.are_none([entry], [Patch.of_one(column, text).over(entry)])
  }

  filled = Patch.of_one(column, "anything").over(entry)
  if losses.in_row(filled, Patch.of_one(column, text).over(entry)) is none { return none }
  :blank(text)
}

// Pastes at the entry `at`, in one of its two fields.
pub fn paste(entries: [Entry], at: Size, column: Column, clipping: Clipping) -> Pasted {
  // There's a message just when something was lost.
  claim if succeeds {
    result.messages.is_empty() == losses.are_none(entries, result.entries)
  }

  // No paste puts a line break in a name.
  claim if succeeds and have_one_line_names(entries) { have_one_line_names(result.entries) }

  // Cells keep the claims of paste_cells, and nothing else reaches beyond its own entry.
  claim if succeeds and clipping is :cells(copied) {
    result == Pasted { ..paste_cells(entries, at, column, copied), messages: result.messages }
  }

  claim if succeeds and clipping is not :cells(_) {
    not result.is_new_list
      and every i, entry in entries { i == at or result.entries.get(i) == entry }
  }

  pasted = match clipping {
    :cells(copied) => paste_cells(entries, at, column, copied)
    :words(words, selection) => paste_words(entries, at, words, selection)
    :blank(text) => Pasted { entries: patched(entries, at, [Patch.of_one(column, text)]) }
  }

  messages = losses.messages(entries, pasted.entries)
  Pasted { ..pasted, messages }
}

spec fn have_one_line_names(entries: [Entry]) -> Bool {
  every entry in entries { is_one_line(entry.label) }
}

fn paste_words(entries: [Entry], at: Size, words: Str, selection: (Int, Int)) -> Pasted {
  name = entries[at].label
  before_cursor = name[..selection.0] + words
  patch = Patch { label: before_cursor + name[selection.1..] }
  Pasted { entries: patched(entries, at, [patch]), before_cursor }
}

// Two or more filled rows, in two columns, at the first figure.
spec fn is_a_new_list(at: Size, copied: [List<Text>]) -> Bool {
  at == 0
    and copied.any(cells => cells.size == 2)
    and copied.count(cells => cells.any(cell => not cell.is_blank())) >= 2
}

// A new list takes the place of all the entries, so that no figure from an earlier chart is left at
// the bottom.
fn paste_cells(entries: [Entry], at: Size, column: Column, copied: [List<Text>]) -> Pasted {
  // Only a new list touches an entry that it doesn't cover.
  claim if succeeds and not is_a_new_list(at, copied) {
    every i, entry in entries { at <= i < at + copied.size or result.entries.get(i) == entry }
  }

  // Nor is any other paste called one, which would cost the designer her chosen unit and grid.
  claim if succeeds and result.is_new_list { is_a_new_list(at, copied) }

  // Each name and value that are pasted together arrive together, in their place.
  claim if succeeds {
    every i, cells in copied {
      if cells.size == 2 and not (cells[0].is_blank() and cells[1].is_blank()) {
        at + i < result.entries.size
          and result.entries[at + i].label == on_one_line(cells[0])
          and result.entries[at + i].value == on_one_line(cells[1])
      }
    }
  }

  rows = without_spare_rows(copied, entries.size - at)
  patches = read_patches(rows, at, column)
  is_new_list = at == 0 and has_two_columns(rows) and copied.count(cells => is_filled(cells)) >= 2
  kept = if is_new_list { entries[..min(entries.size, rows.size)] } else { entries }
  Pasted { entries: patched(kept, at, patches), is_new_list }
}

// Empty rows at the end clear the entries that they cover, but don't add any.
fn without_spare_rows(copied: [List<Text>], entries_left: Int) -> [List<Text>] {
  last_filled = copied.find_last_where(cells => is_filled(cells)) else 0
  copied[..min(copied.size, max(last_filled + 1, entries_left))]
}

// If there are several reasons to refuse the rows, it gives the first.
fn read_patches(rows: [List<Text>], at: Size, column: Column) -> List<Patch> {
  if rows.any(cells => cells.size > 2) { fail Refusal.too_wide }
  if at + rows.size > max_entries { fail Refusal.too_long }
  patches = if has_two_columns(rows) {
    rows.map(cells => Patch { label: cell_at(cells, 0), value: cell_at(cells, 1) })
  } else {
    rows.map(cells => Patch.of_one(column, cell_at(cells, 0)))
  }

  if patches.any(patch => is_split(patch.value else "")) { fail Refusal.split_value }
  patches
}

fn has_two_columns(rows: [List<Text>]) -> Bool { rows.any(cells => cells.size == 2) }

fn is_filled(cells: [Text]) -> Bool { cells.any(cell => not cell.is_blank()) }

fn cell_at(cells: [Text], at: Size) -> Text { cells.get(at) else "" }

// On one line, "482" above "315" would be read as 482,315.
fn is_split(value: Str) -> Bool { lines_of(value).count(line => not line.is_blank()) >= 2 }

// The new text for one entry. A field that has none is left as it is.
data Patch { label: Text? = none, value: Text? = none }

fn Patch.of_one(column: Column, text: Str) -> Patch {
  if column == :names { Patch { label: Text(text) } } else { Patch { value: Text(text) } }
}

fn Patch.over(self, entry: Entry) -> Entry {
  Entry {
    ..entry,
    label: if @label is some(label) { on_one_line(label) } else { entry.label },
    value: if @value is some(value) { on_one_line(value) } else { entry.value },
  }
}

// Patches the entries from `at` down, and adds any more that it needs.
fn patched(take entries: List<Entry>, at: Size, patches: [Patch]) -> List<Entry> {
  while entries.size < at + patches.size { add_entry(edit entries) }
  for i, patch in patches { entries[at + i] = patch.over(entries[at + i]) }
  entries
}
