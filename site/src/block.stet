// A block is some words that have been set, with the sample symbols of any key among them.
import ./lengths { Extent }
import ./symbols { Part }
import ./typeset { Style }

// `y` is the top of the line.
pub data Line { text: Text, style: Style, x: Int = 0, y: Int = 0 }

pub fn Line.baseline(self) -> Int { @y + @style.size * 19 / 20 }

// One symbol on the page, or half of one. `row` is the position of its figure, which gives it its
// color unless it's pale.
pub data Mark {
  row: Size = 0,
  part: Part = :all,
  is_pale: Bool = false,
  size: Int,
  x: Int = 0,
  y: Int = 0,
}

// What to multiply a symbol's outline by, to draw it in points.
pub fn Mark.scale(self) -> F64 { (lengths.points(@size) * 100.0).round() / 10_000.0 }

pub data Block {
  lines: List<Line> = [],
  samples: List<Mark> = [],
  width: Int = 0,
  depth: Extent = 0,
}

pub spec fn are_legible(marks: [Mark], smallest: Int) -> Bool {
  every mark in marks { mark.size >= smallest }
}

spec fn Block.sample_sizes(self) -> [Int] { @samples.map(mark => mark.size) }

pub spec fn Block.texts(self) -> [Text] { @lines.map(line => line.text) }

pub fn Block.line(text: Str, style: Style) -> Block {
  Block { lines: [Line { text, style }], width: style.width(text), depth: style.line_depth() }
}

pub fn Block.paragraph(text: Str, style: Style, room: Int) -> Block {
  claim result.samples.is_empty()

  Block.stack(style.wrap(text, room).map(line => Block.line(line, style)), 0)
}

// An empty part gets no gap.
pub fn Block.stack(parts: [Block], gap: Int) -> Block {
  claim result.sample_sizes()
    == parts.filter(part => part.depth > 0).flat_map(part => part.sample_sizes())

  var stacked = Block {}
  for part in parts {
    if part.depth > 0 {
      stacked.add(part, 0, if stacked.depth == 0 { 0 } else { stacked.depth + gap })
    }
  }

  stacked
}

// Puts the part's top left corner at (x, y), and grows to hold it.
pub fn Block.add(edit self, part: Block, x: Int, y: Int) {
  claim @texts() == (old self).texts() + part.texts()
  claim every smallest: Int {
    if are_legible(old @samples, smallest) and are_legible(part.samples, smallest) {
      are_legible(@samples, smallest)
    }
  }

  for line in part.lines { @lines.push(Line { ..line, x: x + line.x, y: y + line.y }) }
  for mark in part.samples { @samples.push(Mark { ..mark, x: x + mark.x, y: y + mark.y }) }
  @width = max(@width, x + part.width)
  @depth = max(@depth, y + part.depth)
}

test "a stack is as wide as its widest part, and has gaps only between parts that show" {
  (short, long) = (Block.line("a", :label), Block.line("aaa", :label))
  stack = Block.stack([Block {}, long, Block.paragraph("", :note, 9000), short], 1000)
  expect stack.width == long.width and stack.depth == 3175 + 1000 + 3175
  expect stack.lines.map(line => line.y) == [0, 4175]
}
