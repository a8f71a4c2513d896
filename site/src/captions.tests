import ./helpers/samples { lettered }

fn texts(words: Block) -> List<Text> { words.lines.map(line => line.text) }

test "a chart with no note or source has no footer" {
  story = Story { figures: lettered([5]) }
  expect footer(story, "", 50 * mm).depth == 0
  sourced = Story { ..story, source: "Census" }
  expect texts(footer(sourced, "Rounded.", 50 * mm)) == ["Rounded.", "Source: Census"]
}

test "aligned labels end at the same edge" {
  [long, short] =
    aligned_labels(Story { figures: lettered([12_000, 5]) }, 50 * mm) else panic("two")
  expect texts(long) == ["A", "12,000"] and texts(short) == ["B", "5"]
  expect long.width == short.width
}

test "a legend runs down its columns, with each figure's color" {
  story = Story { figures: lettered([5, 4, 3]) }
  swatches = legend(story, 25 * mm, 3).samples
  expect swatches.map(mark => (mark.row, mark.x > 0, mark.y > 0))
    == [(0, false, false), (1, false, true), (2, true, false)]
  expect legend(story, 25 * mm, 1).samples.all(mark => mark.x == 0)
}
