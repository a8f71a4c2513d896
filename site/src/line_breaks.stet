// A field can't show a line break, and would run the words on each side of it together.

pub fn is_one_line(text: Str) -> Bool { not text.has('\n') and not text.has('\r') }

// Returns the text's lines, leaving out those that have no characters.
pub fn lines_of(text: Str) -> List<Text> {
  claim every line in result { is_one_line(line) }
  claim if is_one_line(text) {
    result == if text.is_empty() { [] } else { [text] }
  }

  text.replace("\r", "\n")
    .split('\n')
    .list()
    .filter(line => not line.is_empty())
    .map(line => Text(line))
}

pub fn on_one_line(text: Str) -> Text {
  claim is_one_line(result)
  claim if is_one_line(text) { result == text }

  lines_of(text).join(" ")
}
