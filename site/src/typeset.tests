table Letter | written: Str {
  narrow     | "i"
  wide       | "m"
  accented   | "e\u{301}"
  cyrillic   | "ж"
}

table Mark       | written: Str {
  slash          | "/"
  hyphen         | "-"
  typeset_hyphen | "\u{2010}"
  accented_slash | "/\u{301}"
}

// These lengths make words and pieces on both sides of thirty letters.
const lengths: List<Int> = [9, 14, 29, 30, 31, 0, 1, 15, 45]

// A run of one letter, and the mark after it. A word's last run has no mark.
data Run { letter: Letter, length: u8, mark: Mark }
type Word = List<Run> where 1 <= it.size <= 5
type Words = List<Word> where it.size <= 3

// Returns the letters of each piece of the word.
fn pieces_of(word: Word) -> List<List<Text>> {
  var all = List<List<Text>>()
  for i, run in word {
    var letters = List.filled(lengths[Int(run.length) % lengths.size], Text(run.letter.written))
    if i < word.size - 1 { letters.push(run.mark.written) }
    if not letters.is_empty() { all.push(letters) }
  }

  all
}

// Returns the parts of a word that a line may end after, by README.md's rules.
fn parts_of(word: Word, style: Style, room: Int) -> List<Text> {
  pieces = pieces_of(word)
  joined = pieces.map(letters => letters.join("")).join("")
  if joined.is_empty() { return [] }
  if pieces.sum(letters => letters.size) <= 30 or style.width(joined) <= room { return [joined] }
  var parts = List<Text>()
  for letters in pieces {
    piece = letters.join("")
    if letters.size > 30 and style.width(piece) > room {
      parts.extend(letters)
    } else {
      parts.push(piece)
    }
  }

  parts
}

test "any text breaks only where it may, as late as it can, and with nothing added or dropped" (
  words: Words,
  style: Style,
  millimetres: u8,
) {
  room = (Int(millimetres) + 30) % 128 * 1000
  var text = "", lines = List<Text>()
  for word in words {
    for i, part in parts_of(word, style, room) {
      added = if i == 0 { " {part}" } else { part }
      text += added
      if edit lines.last() is some(line) and style.width(line + added) <= room {
        line += added
      } else {
        lines.push(part)
      }
    }
  }

  expect style.wrap(text, room) == lines
}
