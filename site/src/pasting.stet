// Fills the form from cells that were copied in a spreadsheet.
import extra/data_table/clipboard_text
import ./draft { Entry, is_one_line, lines_of, on_one_line }
import ./edits { add_entry, max_entries }

pub type Column = names | values

// Plain text is left to the browser, and words go in a name where the cursor is.
pub type Clipping = plain_text | words(Text) | cells(List<List<Text>>)

pub data Pasted { entries: List<Entry>, is_new_list: Bool }

pub table Refusal | advice: Str {
  too_wide        | "Paste one column, or two with the names and then the values."
  too_long        | "That would make more than twelve figures, so nothing was pasted."
  split_value     | "A value has more than one line, so nothing was pasted."
}

pub fn read(text: Str, column: Column) -> Clipping {
  copied = clipboard_text.read(text)
  [[cell]] = copied else {
    if column == :names and only_line(text) is some(line) { return :words(on_one_line(line)) }
    return :cells(copied)
  }

  // A spreadsheet puts a cell of several lines in quotation marks, which the browser would keep.
  if is_one_line(cell) or not text.starts_with("\"") { return :plain_text }
  if column == :names { :words(on_one_line(cell)) } else { :cells(copied) }
}

// A line that's copied from a web page has empty ones after it, which aren't cells to clear.
fn only_line(text: Str) -> Str? {
  (line, rest) = text.cut('\n')
  if text.has('\t') or line.is_blank() or not (try rest).is_blank() { return none }
  line
}

// Two or more filled rows, in two columns, at the first figure.
spec fn is_a_new_list(at: Size, copied: [List<Text>]) -> Bool {
  at == 0
    and copied.any(cells => cells.size == 2)
    and copied.count(cells => cells.any(cell => not cell.is_blank())) >= 2
}

// Pastes from the entry `at` down. One column changes only that column. A new list takes the place
// of all the entries, so that no figure from an earlier chart is left at the bottom.
pub fn paste(take entries: List<Entry>, at: Size, column: Column, copied: [List<Text>]) -> Pasted {
  // Only a new list touches an entry that it doesn't cover.
  claim if succeeds and not is_a_new_list(at, copied) {
    every i, entry in old entries { at <= i < at + copied.size or result.entries.get(i) == entry }
  }

  // Nor is any other paste called one, which would cost the designer her chosen unit and grid.
  claim if succeeds and result.is_new_list { is_a_new_list(at, copied) }

  // Each name and value that are pasted together arrive together, in their place.
  claim if succeeds {
    every i, cells in copied {
      if cells.size == 2 and not (cells[0].is_blank() and cells[1].is_blank()) {
        at + i < result.entries.size
          and result.entries[at + i].label == on_one_line(cells[0])
          and result.entries[at + i].value == on_one_line(cells[1])
      }
    }
  }

  // No paste puts a line break in a name.
  claim if succeeds and every entry in old entries { is_one_line(entry.label) } {
    every entry in result.entries { is_one_line(entry.label) }
  }

  // Empty rows at the end clear the entries that they cover, but don't add any.
  last_filled = copied.find_last_where(cells => is_filled(cells)) else 0
  lines = copied[..min(copied.size, max(last_filled + 1, entries.size - at))]
  if lines.any(cells => cells.size > 2) { fail Refusal.too_wide }
  if at + lines.size > max_entries { fail Refusal.too_long }
  has_both = lines.any(cells => cells.size == 2)
  if has_both or column == :values {
    values = lines.filter_map(cells => cells.get(if has_both { 1 } else { 0 }))
    if values.any(value => is_split(value)) { fail Refusal.split_value }
  }

  is_new_list = at == 0 and has_both and copied.count(cells => is_filled(cells)) >= 2
  if is_new_list { entries.truncate(lines.size) }
  while entries.size < at + lines.size { add_entry(edit entries) }
  for i, cells in lines {
    edit entry = entries[at + i]
    (first, second) = (on_one_line(cells.get(0) else ""), on_one_line(cells.get(1) else ""))
    if has_both {
      (entry.label, entry.value) = (first, second)
    } else if column == :names {
      entry.label = first
    } else {
      entry.value = first
    }
  }

  Pasted { entries, is_new_list }
}

fn is_filled(cells: [Text]) -> Bool { cells.any(cell => not cell.is_blank()) }

// On one line, "482" above "315" would be read as 482,315.
fn is_split(value: Str) -> Bool { lines_of(value).count(line => not line.is_blank()) >= 2 }

// Counts the entries that had something in them, and that a paste has removed or left empty.
fn count_lost(before: [Entry], after: [Entry]) -> Int {
  // The count is zero only if each of them is still there, with something in it.
  claim (result == 0) == every i, entry in before {
    entry.is_blank() or (i < after.size and not after[i].is_blank())
  }

  var lost = 0
  for i, entry in before {
    is_empty = after.get(i)?.is_blank() else true
    if is_empty and not entry.is_blank() { lost += 1 }
  }

  lost
}

// Counts the names that a paste has emptied, in rows that it has left with a value.
fn count_erased(before: [Entry], after: [Entry]) -> Int {
  claim (result == 0) == every i, entry in before {
    entry.label.is_blank()
      or i >= after.size
      or after[i].is_blank()
      or not after[i].label.is_blank()
  }

  var erased = 0
  for i, entry in before {
    now = after.get(i) else continue
    if not entry.label.is_blank() and now.label.is_blank() and not now.value.is_blank() {
      erased += 1
    }
  }

  erased
}

// Returns what the designer has to be told about a paste.
pub fn losses(before: [Entry], after: [Entry]) -> List<Text> {
  // Nothing is said only if every name is still there or has new text, and no row was emptied.
  claim result.is_empty() == every i, entry in before {
    entry.is_blank()
      or (i < after.size
        and not after[i].is_blank()
        and (entry.label.is_blank() or not after[i].label.is_blank()))
  }

  report(count_lost(before, after), "figure", "removed")
    + report(count_erased(before, after), "name", "erased")
}

fn report(count: Int, noun: Str, fate: Str) -> List<Text> {
  match count {
    0 => []
    1 => ["1 {noun} was {fate}. Undo brings it back."]
    else => ["{count} {noun}s were {fate}. Undo brings them back."]
  }
}
