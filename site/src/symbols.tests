// Returns each of an outline's commands, as its letter and its numbers.
fn commands(path: Str) -> List<(Char, List<F64>)> {
  spaced = path.char_list().map(c => if c is 'A'..='Z' { ";{c} " } else { "{c}" }).join("")
  spaced.split_text(";")[1..].map(
    command => (
      command.char_list()[0],
      command[1..].words().list().map(word => word.utf8_lossy().to_float() else panic("a number")),
    )
  )
}

fn mirrored(letter: Char, numbers: [F64], width: F64) -> List<F64> {
  List.filled_by(numbers.size, i => match (letter, i) {
    ('A', 4) => 1.0 - numbers[i]  // An arc turns the other way.
    ('A', 5) | ('M' | 'L' | 'H' | 'Q' | 'C', 0 | 2 | 4) => width - numbers[i]
    else => numbers[i]
  })
}

test "a symbol's right half is the mirror image of its left" (symbol: Symbol) {
  expect commands(outline(symbol, :right)) == commands(outline(symbol, :left))
    .map(((letter, numbers)) => (letter, mirrored(letter, numbers, F64(symbol.width))))
}
