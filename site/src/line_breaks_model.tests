// Brings generated cells with line breaks into the page by every route, and compares what arrives
// with a plain model.
import json
import test_tabs
import ./draft { Draft, numbered }
import ./helpers/driving { choose, open_draft }
import ./helpers/reading { form_rows, messages }

with test_tabs

const two_lines = "A value has more than one line, so nothing was pasted."

table Piece | text: Str | is_break: Bool {
  digits    | "482"     | false
  line_feed | "\n"      | true
  space     | " "       | false
  both      | "\r\n"    | true
  carriage  | "\r"      | true
  quoted    | "é\"s\""  | false
}

type Cell = List<Piece> where 1 <= it.size <= 6
type Route = alone | in_a_column | in_a_row | saved | set_aside

// Returns the cell's lines, leaving out those that have no characters at all.
fn lines_in(cell: Cell) -> List<Text> {
  var lines: List<Text> = [""]
  for piece in cell {
    if piece.is_break { lines.push("") } else { lines[lines.size - 1].add(piece.text) }
  }

  lines.filter(line => line != "")
}

fn text_of(cell: Cell) -> Text { cell.map(piece => piece.text).join("") }

fn in_quotes(cell: Cell) -> Text { "\"{text_of(cell).replace("\"", "\"\"")}\"" }

fn copied_alone(cell: Cell) -> Text {
  (if cell.any(piece => piece.is_break) { in_quotes(cell) } else { text_of(cell) }) + "\n"
}

test "however a name arrives, each run of line breaks inside it is one space" (
  cell: Cell,
  route: Route,
) {
  set_time_limit(120s)
  chart = Draft { entries: numbered([(text_of(cell), "")]), headline: "Old" }
  tab = open_draft(if route == :saved { chart } else { Draft { entries: numbered([("", "")]) } })
  match route {
    :alone => tab.paste("Name 1", copied_alone(cell))
    :in_a_column => tab.paste("Name 1", "{in_quotes(cell)}\nEly\n")
    :in_a_row => tab.paste("Name 1", "{in_quotes(cell)}\tsoon\n")
    :saved => {}
    :set_aside => {
      tab.store(:local, "earlier", `{"charts":[` + json.encode(chart) + "]}")
      choose(tab, "Earlier charts", "Old")
    }
  }

  expect tab.value("Name 1") == lines_in(cell).join(" ")
}

test "however a value is pasted, it's refused if it has two filled lines, and else is its one line" (
  cell: Cell,
) {
  set_time_limit(120s)
  (field, text) = each(
    ("Value 2", copied_alone(cell)),
    ("Value 1", "\n{in_quotes(cell)}\n"),
    ("Name 2", "Ely\t{in_quotes(cell)}\n"),
  )

  tab = open_draft(Draft { entries: numbered([("", ""); 2]), width: "" })
  tab.paste(field, text)
  filled = lines_in(cell).filter(line => not line.is_blank())
  if filled.size >= 2 {
    expect messages(tab) == [two_lines] and form_rows(tab) == ["", ""] and tab.is_disabled("Undo")
  } else {
    expect messages(tab) == [] and tab.value("Value 2").trim() == filled.join("").trim()
  }
}
