// Sets the words around a chart's symbols: the headline, the key, the labels and the notes.
import ./block { Block, Mark, are_legible }
import ./grid { Space }
import ./lengths { mm }
import ./scale { Scale }
import ./story { Story }
import ./symbols { Symbol }
import ./tally { Figure }

const least_key_size = 3 * mm
const patch_size = 3 * mm
const word_gap = 6 * mm / 5
const column_gap = 4 * mm

// The headline and the key. Its depth includes the gap before the symbols.
pub fn header(story: Story, scale: Scale, symbol: Symbol, space: Space) -> Block {
  claim are_legible(result.samples, space.smallest)

  headline = Block.paragraph(story.headline, :headline, space.width)
  words = Block.stack([headline, key(story, scale, symbol, space)], mm)
  Block { ..words, depth: words.depth + 3 * mm }
}

// A hundred-square chart's key has no sample, which would look like one more entry in its legend.
fn key(story: Story, scale: Scale, symbol: Symbol, space: Space) -> Block {
  if scale is :hundredths(_) {
    return Block.paragraph(story.key(scale), :label, space.width)
  }

  size = max(Int(space.smallest), least_key_size)
  indent = sample_room(symbol, size)
  worth = Block.paragraph("= {story.worth(scale)}", :label, space.width - indent)

  // The symbol and its words are centered on each other, whichever is deeper.
  depth = max(size, worth.depth)
  var block = Block { samples: [Mark { size, y: (depth - size) / 2 }], depth }
  block.add(worth, indent, (depth - worth.depth) / 2)
  block
}

// The note and the source. Its depth includes the gap after the symbols.
pub fn footer(story: Story, note: Str, room: Int) -> Block {
  claim result.samples.is_empty()

  source = if story.source.is_empty() { "" } else { "Source: {story.source}" }
  words = Block.stack([Block.paragraph(note, :note, room), Block.paragraph(source, :note, room)], 0)
  var spaced = Block {}
  if words.depth > 0 { spaced.add(words, 0, 3 * mm) }
  spaced
}

// A label for each figure, with its value just after its name.
pub fn labels(story: Story, room: Int) -> List<Block> {
  claim every words in result { words.samples.is_empty() }

  story.drawn_figures().map(figure => label(story, figure, room, 0))
}

// A label for each figure, with the values lined up on the right.
pub fn aligned_labels(story: Story, room: Int) -> List<Block> {
  claim every words in result { words.samples.is_empty() }

  width = widest(labels(story, room))
  story.drawn_figures().map(figure => label(story, figure, room, width))
}

fn label(story: Story, figure: Figure, room: Int, least_width: Int) -> Block {
  claim result.samples.is_empty()

  value = Block.line(story.write_figure(figure.value), :value)
  var words = Block.paragraph(figure.label, :label, room - value.width - word_gap)
  words.add(value, max(words.width + word_gap, least_width - value.width), 0)
  words
}

// Names the colors of a hundred-square chart, in as many columns as there's room for.
pub fn legend(story: Story, room: Int, max_columns: Int) -> Block {
  // Beside another column, a value that's lined up on the right would seem to belong to that one.
  name_room = room - sample_room(:square, patch_size)
  names = if max_columns == 1 { aligned_labels(story, name_room) } else { labels(story, name_room) }
  figures = story.drawn_figures()
  entries = List.filled_by(names.size, i => after_patch(i, figures[i], names[i]))
  pitch = widest(entries) + column_gap
  columns = ((room + column_gap) / pitch).clamp(1, max_columns)
  var side_by_side = Block {}, x = 0
  for column in entries.chunks(entries.size.ceil_div(columns)) {
    side_by_side.add(Block.stack(column, mm), x, 0)
    x += pitch
  }

  Block { ..side_by_side, depth: side_by_side.depth + 2 * mm }
}

fn after_patch(row: Size, figure: Figure, words: Block) -> Block {
  patch = Mark { row, is_pale: figure.role == :rest, size: patch_size }
  var entry = Block { samples: [patch], depth: patch_size }
  entry.add(words, sample_room(:square, patch_size), 0)
  entry
}

fn sample_room(symbol: Symbol, size: Int) -> Int { size * symbol.width / 100 + word_gap }

fn widest(blocks: [Block]) -> Int { blocks.map(part => part.width).max() else 0 }
