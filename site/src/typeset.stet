// Measures and wraps a chart's words, since they take their share of its space.
import unicode

// Sizes are in thousandths of a millimetre, and come to 11, 7.5 and 6.5 points.
pub table Style | size: Int | is_bold: Bool | color: Literal {
  headline      | 3880      | true          | "#161412"
  label         | 2646      | false         | "#161412"
  value         | 2646      | true          | "#161412"
  note          | 2293      | false         | "#55504a"
}

// These fonts all have the same widths.
pub const fonts: Literal = "Helvetica, Arial, Liberation Sans, sans-serif"

// The widths of the characters from " " to "~", in thousandths of the type's size.
const regular_widths: List<Int> = [
  278, 278, 355, 556, 556, 889, 667, 191, 333, 333, 389, 584, 278, 333, 278, 278, 556, 556, 556,
  556, 556, 556, 556, 556, 556, 556, 278, 278, 584, 584, 584, 556, 1015, 667, 667, 722, 722, 667,
  611, 778, 722, 278, 500, 667, 556, 833, 722, 778, 667, 778, 722, 667, 611, 722, 667, 944, 667,
  667, 611, 278, 278, 278, 469, 556, 333, 556, 556, 500, 556, 556, 278, 556, 556, 222, 222, 500,
  222, 833, 556, 556, 556, 556, 333, 500, 278, 556, 500, 722, 500, 500, 500, 334, 260, 334, 584,
]

const bold_widths: List<Int> = [
  278, 333, 474, 556, 556, 889, 722, 238, 333, 333, 389, 584, 278, 333, 278, 278, 556, 556, 556,
  556, 556, 556, 556, 556, 556, 556, 333, 333, 584, 584, 584, 611, 975, 722, 722, 722, 722, 667,
  611, 778, 722, 278, 556, 722, 611, 833, 722, 778, 667, 778, 722, 667, 611, 722, 667, 944, 667,
  667, 611, 333, 278, 333, 584, 556, 333, 556, 611, 556, 611, 556, 333, 611, 611, 278, 278, 556,
  278, 889, 611, 611, 611, 611, 389, 556, 333, 611, 556, 778, 556, 556, 500, 389, 280, 389, 584,
]

pub fn Style.weight(self) -> Int {
  if @is_bold { 700 } else { 400 }
}

pub fn Style.line_depth(self) -> Int { @size * 6 / 5 }

pub fn Style.width(self, text: Str) -> Int {
  unicode.nfc(text).char_list().sum(c => @letter_width(c)) * @size / 1000
}

// Most accents take no room, so any other accented letter is split from its accent.
fn Style.letter_width(self, letter: Char) -> Int {
  match letter {
    ' '..='~' => @char_width(letter)
    'ì' | 'í' | 'î' | 'ï' | 'ĩ' | 'ī' | 'ĭ' => 278
    'ď' => 743
    'ľ' => 400
    'ť' => 479
    else => unicode.nfd("{letter}").char_list().sum(c => @char_width(c))
  }
}

// Outside ASCII this is a guess, which errs on the wide side for Europe's alphabets.
fn Style.char_width(self, c: Char) -> Int {
  match c {
    ' '..='~' => if @is_bold { bold_widths[Int(c) - 32] } else { regular_widths[Int(c) - 32] }
    '£' | '€' | '¥' | '–' => 556
    '‘' | '’' => 278
    'Љ' | 'Њ' | 'Ш' | 'Щ' | 'Ю' => 1100
    '\u{31b}' => 140  // This is the horn of "ơ" and "ư".
    else => min(unicode.char_width(c) * 1000, 1300)
  }
}

// Breaks text into lines that fit the room. An ordinary word or a number is never split, so one
// that's too wide gives a line that's too wide.
pub fn Style.wrap(self, text: Str, room: Int) -> List<Text> {
  var lines = List<Text>()
  for word in unicode.words(text) {
    for i, part in @unbreakable_parts(word, room) {
      joint = if i == 0 { " " } else { "" }
      if edit lines.last() is some(line) and @width("{line}{joint}{part}") <= room {
        line.add("{joint}{part}")
      } else {
        lines.push(part)
      }
    }
  }

  lines
}

// Anything longer is taken to be several words run together, or a web address.
const max_word_letters = 30

fn is_long(word: Str) -> Bool { unicode.grapheme_count(word) > max_word_letters }

fn is_ordinary(word: Str) -> Bool {
  not is_long(word) and not word.char_list().any(c => is_written_without_spaces(c))
}

fn is_written_without_spaces(c: Char) -> Bool {
  unicode.script(c) is :han | :hiragana | :katakana | :thai | :lao | :khmer | :myanmar | :tibetan
}

fn Style.stays_unbroken(self, word: Str, room: Int) -> Bool {
  is_ordinary(word) or @width(word) <= room
}

fn Style.unbreakable_parts(self, word: Str, room: Int) -> List<Str> {
  if @stays_unbroken(word, room) { return [word] }
  pieces: List<Str> = if is_long(word) { split_after_marks(word) } else { [word] }
  pieces.flat_map(piece => if @stays_unbroken(piece, room) {
    [piece]
  } else {
    unicode.graphemes(piece).list()
  })
}

// Splits a word after each slash and hyphen. U+2010 is the hyphen that typeset copy may have.
fn split_after_marks(word: Str) -> List<Str> {
  var pieces = List<Str>(), start = 0, end = 0
  for letter in unicode.graphemes(word) {
    end += letter.size
    if end == word.size or letter.char_list()[0] is '/' | '-' | '\u{2010}' {
      pieces.push(word[start..end])
      start = end
    }
  }

  pieces
}

test "widths are Helvetica's" {
  expect Style.label.width("Ill") == 1910 and Style.value.width("Ill") == 2206
  expect Style.label.width("Café") == Style.label.width("Cafe")
}

test "lines break between words, and inside a web address" {
  expect Style.label.wrap(" one  two three ", 10_000) == ["one two", "three"]
  expect Style.label.wrap("= 1,000,000", 5000) == ["=", "1,000,000"]
  expect Style.label.wrap("x".repeat(35), 26_460) == ["x".repeat(20), "x".repeat(15)]
  expect Style.label.wrap(" ", 5000) == []
}

test "a long word's pieces share their lines with the words around it" {
  expect Style.note.wrap("Source: https://example.org/homes/new-builds by us", 30_000)
    == ["Source: https://example.org/", "homes/new-builds by us"]
}

test "only a word of over thirty letters breaks at a slash, which counts as one of them" {
  (first, second) = ("x".repeat(14) + "/", "x".repeat(15))
  expect Style.label.wrap(first + second, 3000) == [first + second]
  expect Style.label.wrap(first + second + "x", 3000) == [first, second + "x"]
}

test "a word of up to thirty letters is never split, in any alphabet" {
  word = each("x", "é", "e\u{301}", "ж", "λ", "ש", "कि", "한").repeat(each(1..=30))
  expect Style.label.wrap(word, 3000) == [word]
}

test "a phrase in a language that has no spaces wraps, however short it is" {
  phrase = each("家", "の", "カ", "ก", "ກ", "ក", "က", "ཀ").repeat(each(1..=30))
  lines = Style.label.wrap(phrase, 4000)
  expect lines.join("") == phrase and lines.all(line => Style.label.width(line) <= 4000)
}
