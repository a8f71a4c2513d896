// Makes generated pastes into generated forms, and compares the page with a plain model.
import test_tabs
import ./draft { Draft, Entry }
import ./grid { Shape }
import ./helpers/driving { open_draft }
import ./helpers/reading { form_rows, messages, saved_draft }

with test_tabs

// Which of a row's two cells have anything in them.
type Filled = both | name | value | neither
type Rows = List<Filled> where 1 <= it.size <= 6
type Columns = two | names | values

fn cells(filled: Filled, word: Str) -> (Text, Text) {
  (
    if filled is :both | :name { "{word}-name" } else { "" },
    if filled is :both | :value { "{word}-value" } else { "" },
  )
}

fn replaces_the_list(at: Size, columns: Columns, pasted: [(Text, Text)]) -> Bool {
  at == 0 and columns == :two and pasted.count(row => row != ("", "")) >= 2
}

fn is_one_name(columns: Columns, pasted: [(Text, Text)]) -> Bool {
  columns == :names and pasted[0].0 != "" and pasted[1..].all(row => row.0 == "")
}

// Says what a paste should leave, by README.md's rules.
fn rows_after(
  before: [(Text, Text)],
  at: Size,
  columns: Columns,
  pasted: [(Text, Text)],
) -> List<(Text, Text)> {
  var rows = List<(Text, Text)>()
  rows.extend(before)
  if replaces_the_list(at, columns, pasted) { rows.truncate(pasted.size) }
  for i, row in pasted[..if is_one_name(columns, pasted) { 1 } else { pasted.size }] {
    under: (Text, Text) = rows.get(at + i) else ("", "")
    covered = match columns {
      :two => row
      :names => (row.0, under.1)
      :values => (under.0, row.0)
    }

    if at + i < rows.size { rows[at + i] = covered } else { rows.push(covered) }
  }

  while rows.size > before.size and rows.last() == ("", "") { _ = rows.pop() }
  rows
}

fn written(rows: [(Text, Text)]) -> List<Text> { rows.map(row => Text("{row.0} {row.1}".trim())) }

test "any paste changes just what it should, and owns up to each figure and name that went" (
  form: Rows,
  copied: Rows,
  start: u8,
  columns: Columns,
) {
  set_time_limit(120s)
  before = List.filled_by(form.size, i => cells(form[i], "old{i}"))
  pasted = List.filled_by(copied.size, i => cells(copied[i], "new{i}"))
  at = Int(start) % form.size
  entries = List.filled_by(form.size, id => Entry { id, label: before[id].0, value: before[id].1 })
  shape = Shape { per_line: 5, labels: :above }
  tab = open_draft(Draft { entries, picked_id: 2000, picked_shape: shape })
  field = if columns == :values { "Value {at + 1}" } else { "Name {at + 1}" }
  lines = pasted.map(row => if columns == :two { "{row.0}\t{row.1}" } else { row.0 })

  // The browser pastes a single cell over what's selected, and may ignore a bare line break.
  tab.press_in(field, "ctrl+a")
  tab.paste(field, if lines == [""] { " " } else { lines.join("\n") + "\n" })

  (was, now) = (written(before), form_rows(tab))
  after = rows_after(before, at, columns, pasted)
  expect now == written(after)
  gone = List.filled_by(was.size, i => was[i] != "" and (now.get(i) else "") == "").count(it => it)
  erased = List
    .filled_by(min(before.size, after.size), i => {
      before[i].0 != "" and after[i].0 == "" and after[i].1 != ""
    })
    .count(it => it)
  said = [
    "{gone} {if gone == 1 { "figure was" } else { "figures were" }} removed",
    "{erased} {if erased == 1 { "name was" } else { "names were" }} erased",
  ]
  expect messages(tab).map(message => Text(message.cut('.').0)).sorted()
    == said.filter(message => not message.starts_with("0")).sorted()

  saved = saved_draft(tab)
  picked: (Int?, Shape?) = if replaces_the_list(at, columns, pasted) {
    (none, none)
  } else {
    (2000, shape)
  }

  expect (saved.picked_id, saved.picked_shape) == picked
  if now != was { tab.click("Undo") }
  expect form_rows(tab) == was
}
