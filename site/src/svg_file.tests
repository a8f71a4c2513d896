import ./search
import ./helpers/printed { Printed, is_near }
import ./helpers/proofreading { proofread, vanished }
import ./helpers/samples { Job }

fn in_points(length: Int) -> F64 { F64(length) * 72.0 / 25_400.0 }

// Expects the file to have everything where the drawing put it, and at that size.
fn expect_faithful(file: Printed, drawn: Drawing) {
  expect is_near(file.width, in_points(drawn.width)) and is_near(file.depth, in_points(drawn.depth))
  expect file.fonts.starts_with("Helvetica, Arial")
  expect file.words.map(line => line.text) == drawn.words.lines.map(line => line.text)
  for i, line in drawn.words.lines {
    words = file.words[i]
    expect is_near(words.x, in_points(line.x)) and is_near(words.size, in_points(line.style.size))
    expect words.is_bold == line.style.is_bold and words.color == line.style.color

    // Helvetica's capitals rise 0.72 of its size above the baseline, and its tails fall 0.21.
    expect words.y - 0.72 * words.size >= in_points(line.y)
    expect words.y + 0.21 * words.size <= in_points(line.y + line.style.line_depth())
  }

  shapes = file.samples + file.symbols
  expect file.samples.size == drawn.words.samples.size and file.symbols.size == drawn.marks.size
  for i, mark in drawn.words.samples + drawn.marks {
    expect is_near(shapes[i].x, in_points(mark.x)) and is_near(shapes[i].y, in_points(mark.y))
    expect is_near(shapes[i].height, in_points(mark.size))
  }
}

// Reads back the file of each chart that fits, in one of its grids.
fn expect_true_files(job: Job, grid: Int) {
  for tried in search.rank(search.try_all(job.draft().brief() else panic("the job can be read"))) {
    drawn = Drawing(tried, tried.layouts[grid % tried.layouts.size], job.ink)
    file = printed.read(write(drawn))
    expect_faithful(file, drawn)
    _ = proofread(file, job)
  }
}

test "any chart's file has the right symbols for its key, and a note that owns up to every flaw" (
  job: Job,
  grid: u8,
) {
  set_time_limit(120s)
  expect_true_files(job, grid)
}

test "the file of a chart of twelve figures has the right symbols, and owns up to every flaw" {
  expect_true_files(samples.each_crowded_job(), each(0, 1))
}

test "the switch changes a file just when it has a hundred squares and something vanishes" (
  job: Job,
) {
  set_time_limit(120s)
  var files = List<List<Text>>()
  for gives_one_each in [false, true] {
    brief = Job { ..job, gives_one_each }.draft().brief() else panic("the job can be read")
    ranked = search.rank(search.try_all(brief))
    files.push(ranked.map(tried => write(Drawing(tried, tried.layouts[0], job.ink))))
  }

  before = files[0].first() else return
  counts = proofread(printed.read(before), Job { ..job, gives_one_each: false }).counts
  expect (files[0] != files[1]) == (job.kind == :hundred and not vanished(counts).is_empty())
}
