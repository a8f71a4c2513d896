import ./draft { numbered }

test read {
  "\"Don't know\"\n", :names, (1, 2)               => none
  "\"Roads\r\nand bridges\n\"\r\n", :names, (1, 2) => :words("Roads and bridges", (1, 2))
  "\"\r\"\n", :names, (1, 2)                       => :words("", (1, 2))
  "\"\n\"\n", :values, (1, 2)                      => :cells([["\n"]])
  "482\r315\r", :values, (1, 2)                    => none
  "\"Don't know\"\r\n\r\n \r\n", :names, (1, 2)    => :words("\"Don't know\"", (1, 2))
  "Ely\n\t\n", :names, (1, 2)                      => :cells([["Ely"], ["", ""]])
  "40\n\n", :values, (1, 2)                        => :cells([["40"], [""]])
}

test "a paste is too long only if a figure would come after the twelfth" (
  size: u8,
  start: u8,
  filled: u8,
  empty: u8,
  column: Column,
  has_both: Bool,
) {
  entries = numbered(List.filled(1 + Int(size) % 12, ("Old", "1")))
  at = Int(start) % entries.size
  figures = 1 + Int(filled) % 14
  width = if has_both { 2 } else { 1 }
  lines = List.filled(figures, List.filled(width, Text("7")))
    + List.filled(Int(empty), List.filled(width, Text("")))
  if at + figures > 12 {
    expect paste(entries, at, column, :cells(lines)) fails :too_long
    return
  }

  pasted = paste(entries, at, column, :cells(lines)).entries
  expect at + figures <= pasted.size <= 12

  // An empty cell still clears what it's pasted over, so that no old figure is left in its place.
  for i, entry in pasted {
    cell = if column == :names { entry.label } else { entry.value }
    old_cell = if column == :names { "Old" } else { "1" }
    is_covered = at <= i < at + lines.size
    expect cell == if not is_covered { old_cell } else if i < at + figures { "7" } else { "" }
  }
}
