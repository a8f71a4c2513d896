// Reads a downloaded file back, knowing only what a layout program would. Lengths are in points.
import html { Tag }

// `y` is the baseline.
pub data Words { text: Text, x: F64, y: F64, size: F64, is_bold: Bool, color: Text }

pub data Shape { outline: Text, color: Text, transform: Text, x: F64, y: F64, height: F64 }

// Writes its height to a tenth of a millimetre.
pub fn Shape.millimetres(self) -> Text {
  (@height * 25.4 / 72.0).to_fixed(1).without_trailing_zeros()
}

pub data Printed {
  width: F64 = 0.0,
  depth: F64 = 0.0,
  fonts: Text = "",
  words: List<Words> = [],
  // The key's symbol, or the legend's patches.
  samples: List<Shape> = [],
  symbols: List<Shape> = [],
}

pub fn read(svg: Str) -> Printed {
  // XML forbids control characters.
  expect svg.bytes.all(c => c >= ' ' or c == '\n')
  var printed = Printed {}, group = "", open = List<Text>()
  for token in html.tokens(svg) {
    match token {
      :start(tag) => {
        if not tag.is_self_closing { open.push(tag.name) }
        if tag.name == "g" { group = attribute(tag, "id") }
        printed.add(tag, group)
      }
      :text(text) if open.last() == "text" => printed.words[printed.words.size - 1].text += text
      :text(text) | :comment(text) => expect text.is_blank()
      :end(name) => expect open.pop() == name
    }
  }

  expect open.is_empty()
  printed
}

fn Printed.add(edit self, tag: Tag, group: Str) {
  match (tag.name[..], group) {
    ("svg", "") => {
      expect tag.get("xmlns") == "http://www.w3.org/2000/svg"
      ["0", "0", width, depth] =
        attribute(tag, "viewbox").split_text(" ") else panic("a bad viewBox")
      expect tag.get("width") == "{width}pt" and tag.get("height") == "{depth}pt"
      (@width, @depth) = (number(width), number(depth))
    }
    ("g", "words") => @fonts = attribute(tag, "font-family")
    ("g", _) => expect tag.attributes.size == 1
    ("text", "words") => @words.push(words(tag))
    ("path", "key") => @samples.push(shape(tag))
    ("path", "symbols") => @symbols.push(shape(tag))
    else => panic("there's a {tag.name} in {group}")
  }
}

fn words(tag: Tag) -> Words {
  Words {
    text: "",
    x: number(attribute(tag, "x")),
    y: number(attribute(tag, "y")),
    size: number(attribute(tag, "font-size")),
    is_bold: tag.get("font-weight") == "700",
    color: attribute(tag, "fill"),
  }
}

// An outline is 100 tall.
fn shape(tag: Tag) -> Shape {
  transform = attribute(tag, "transform")
  moves = transform.replace("(", " ").replace(")", "")
  ["translate", x, y, "scale", scale] = moves.split_text(" ") else panic("a bad transform")
  Shape {
    outline: attribute(tag, "d"),
    color: attribute(tag, "fill"),
    transform,
    x: number(x),
    y: number(y),
    height: number(scale) * 100.0,
  }
}

fn attribute(tag: Tag, name: Str) -> Text { tag.get(name) else panic("a {tag.name} has no {name}") }

fn number(text: Str) -> F64 { text.to_float() else panic("{text} isn't a number") }

// Lengths are written to a hundredth of a point.
pub fn is_near(a: F64, b: F64) -> Bool { (a - b).abs() <= 0.00501 }
