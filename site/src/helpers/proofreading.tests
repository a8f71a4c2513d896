// Checks a printed chart against the form, as a proofreader would: by counting its symbols and
// reading its words. It never calls the code that counts, finds flaws or writes the note.
import ../amounts
import ../inks
import ./printed { Printed, Shape, Words }
import ./samples { Job }
import ../symbols { Symbol }
import ../tally { Figure }

// A figure, how its value is printed, and how many halves of a symbol were counted for it.
pub data Count { name: Text, value: Int, written: Text, halves: Int }

// `key` is as it's printed, but with no spaces.
pub data Proof { key: Text, counts: List<Count>, note: Text }

pub fn proofread(chart: Printed, job: Job) -> Proof {
  (form, figures) = (job.draft(), job.figures() + rest_of(job))
  expect chart.words.all(line => [11.0, 7.5, 6.5].has(line.size))
  expect run_on(chart.words.filter(line => line.size == 11.0)) == squeezed(form.headline)

  // After the key, each figure has its name and then its value in bold.
  body = chart.words.filter(line => line.size == 7.5)
  values = body.filter(line => line.is_bold)
  expect values.map(line => thousandths(line.text)) == figures.map(figure => Int(figure.value))
  labels = List.filled_by(figures.size, i => squeezed(figures[i].label + values[i].text)).join("")
  key = run_on(body).strip_suffix(labels) else panic("the labels are wrong in {run_on(body)}")

  halves = if job.kind == :rows {
    count_rows(chart, values, job)
  } else {
    count_squares(chart, values, job)
  }

  var counts = List.filled_by(figures.size, i => Count {
    name: figures[i].label,
    value: figures[i].value,
    written: values[i].text,
    halves: halves[i],
  })

  // The whole has no label, so its value is as the note gives it.
  small_print = run_on(chart.words.filter(line => line.size == 6.5))
  if job.kind == :rows and job.whole() is some(value) {
    written = first_amount(small_print.trim_prefix("Eachfigureisoutof"))
    expect thousandths(written) == value
    counts.push(Count { name: "The whole", value, written, halves: halves[figures.size] })
  }

  for a in counts {
    expect counts.all(b => a.value <= b.value or a.halves >= b.halves)
  }

  given = if job.kind == :hundred and job.gives_one_each { expect_one_each(counts) } else { [] }
  is_exact = expect_true_key(key.trim_suffix(form.noun), counts, given, job)
  var note = note_for(counts, given, is_exact, job)
  if job.kind == :rows and job.whole() is not none {
    out_of = "{counts[figures.size].written} {form.noun}".trim()
    note = "Each figure is out of {out_of}. {note}".trim()
  }

  source = if form.source.is_empty() { "" } else { "Source: {form.source}" }
  expect small_print == squeezed(note + source)
  Proof { key, counts, note }
}

fn rest_of(job: Job) -> List<Figure> {
  rest = (job.whole() else 0) - job.figures().sum(figure => Int(figure.value))
  if job.kind == :rows or rest <= 0 { return [] }
  [
    Figure {
      label: if job.has_words { "Everyone else" } else { "The rest" },
      value: amounts.Amount(rest),
    },
  ]
}

// Lines may break anywhere, so words are compared without their spaces.
pub fn squeezed(text: Str) -> Text { text.replace(" ", "") }

fn run_on(lines: [Words]) -> Text { squeezed(lines.map(line => line.text).join("")) }

fn first_amount(text: Str) -> Text {
  number = text.trim_suffix(text.trim_start_chars(ascii_set("0123456789,.mbtn")))
  number.trim_suffix(".")
}

fn thousandths(written: Str) -> Int {
  if written == "oneofthe" { return 1000 }
  number = written.trim_end_chars(ascii_set("mbtn"))
  zeros = match written.trim_prefix(number) {
    "m" => 9
    "bn" => 12
    "tn" => 15
    else => 3
  }

  (integer_part, decimals) = number.cut('.')
  digits = integer_part.replace(",", "") + (decimals else "").pad_end(zeros, '0')
  digits.to_int() else panic("{written} isn't a number")
}

// Returns each row's halves in ink and then, if there's a whole, how long all the rows are. A
// symbol belongs to the last label that begins above its foot.
fn count_rows(chart: Printed, values: [Words], job: Job) -> List<Int> {
  (uncut, left) = (symbols.outline(job.symbol, :all), symbols.outline(job.symbol, :left))
  expect chart.samples.map(sample => (sample.outline, sample.color)) == [(uncut, job.ink.color)]
  var inked = List.filled(values.size, 0), lengths = List.filled(values.size, 0)
  for i, symbol in chart.symbols {
    at = values.count(line => line.y - line.size < symbol.y + symbol.height) - 1
    halves = if symbol.outline == uncut { 2 } else { 1 }
    expect halves == 2 or job.allows_halves
    if lengths[at] % 2 == 0 {
      expect symbol.outline == uncut or symbol.outline == left
    } else {
      // Nothing follows a half symbol, unless it's in ink and its other half is pale.
      expect symbol.outline == symbols.outline(job.symbol, :right) and symbol.color == inks.pale
      expect inked[at] == lengths[at] and symbol.transform == chart.symbols[i - 1].transform
    }

    if symbol.color != inks.pale {
      expect symbol.color == job.ink.color and inked[at] == lengths[at]
      inked[at] += halves
    }

    lengths[at] += halves
  }

  has_whole = job.whole() is not none
  expect lengths == if has_whole { List.filled(values.size, lengths[0]) } else { inked }
  if has_whole { inked + [lengths[0]] } else { inked }
}

// A square belongs to the label that has a patch of its color.
fn count_squares(chart: Printed, values: [Words], job: Job) -> List<Int> {
  patches = chart.samples
  expect patches.size == values.size and patches[0].color == job.ink.color
  has_rest = not rest_of(job).is_empty()
  expect patches.find_where(patch => patch.color == inks.pale)
    == if has_rest { patches.size - 1 } else { none }
  expect Set.of(patches.map(patch => patch.color)).size == patches.size
  for i, patch in patches {
    expect patch.x < values[i].x and 0.0 < values[i].y - patch.y < patch.height
  }

  expect (patches + chart.symbols).all(square => square.outline == symbols.outline(:square, :all))
  squares = patches.map(patch => chart.symbols.count(square => square.color == patch.color))
  expect chart.symbols.size == 100 and squares.sum() == 100
  squares.map(count => 2 * count)
}

// Shares the squares as the textbook does, and then moves them as README.md says. Expects those
// counts, and returns the figures that were given a square.
fn expect_one_each(counts: [Count]) -> List<Count> {
  values = counts.map(count => i128(count.value))
  total = values.sum()
  places = List.filled_by(counts.size, i => i)
  var squares = values.map(value => Int(value * 100 / total))
  by_remainder = places.sorted_by(i => (-(values[i] * 100 % total), values[i]))
  left_over = 100 - squares.sum()
  for i in by_remainder[..left_over] { squares[i] += 1 }

  takers = places.filter(i => values[i] > 0 and squares[i] == 0)
  for taker in takers {
    giver = places.sorted_by(i => (-squares[i], values[i], -i))[0]
    squares[giver] -= 1
    squares[taker] += 1
  }

  expect counts.map(count => count.halves / 2) == squares and vanished(counts) == []
  takers.map(i => counts[i])
}

// Expects the key to give each figure's value as nearly as symbols can, and returns whether it
// gives them all exactly.
fn expect_true_key(key: Str, counts: [Count], given: [Count], job: Job) -> Bool {
  if job.kind == :hundred {
    total = thousandths(key.trim_prefix("Eachsquare=1%of"))
    expect total == counts.sum(count => count.value)
    errors = counts.map(count => (i128(count.halves / 2) * total - i128(count.value) * 100).abs())

    // A giver may be further from its share, and expect_one_each has checked its count.
    if given.is_empty() { expect errors.all(error => error < total) }
    return errors.all(error => error == 0)
  }

  unit = thousandths(key.trim_prefix("="))
  errors = counts.map(count => (count.halves * unit - 2 * count.value).abs())
  expect errors.all(error => (if job.allows_halves { 2 * error } else { error }) <= unit)
  errors.all(error => error == 0)
}

pub fn vanished(counts: [Count]) -> List<Count> {
  counts.filter(count => count.value > 0 and count.halves == 0)
}

// Groups the figures that are alike in one way, and keeps the groups that differ in another.
fn mixed_groups(
  counts: [Count],
  alike: fn(Count) -> Int,
  differs: fn(Count) -> Int,
) -> List<List<Count>> {
  var groups = Map<Int, List<Count>>()
  for count in counts { groups.get_or_insert(alike(count), []).push(count) }
  groups.values().filter(group => group.any(count => differs(count) != differs(group[0])))
}

pub fn looking_equal(counts: [Count]) -> List<List<Count>> {
  mixed_groups(counts, count => count.halves, count => count.value)
}

pub fn looking_unequal(counts: [Count]) -> List<List<Count>> {
  mixed_groups(counts, count => count.value, count => count.halves)
}

// Returns the names as they begin a sentence.
pub fn names(group: [Count]) -> Text {
  listed(group, it => it.name).replace(" The rest", " the rest").replace(" The whole", " the whole")
}

// Writes "A", "A and B" or "A, B and C".
pub fn listed(group: [Count], word: fn(Count) -> Text) -> Text {
  var text = ""
  for i, count in group {
    text += if i == 0 { "" } else if i == group.size - 1 { " and " } else { ", " }
    text += word(count)
  }

  text
}

fn note_for(counts: [Count], given: [Count], is_exact: Bool, job: Job) -> Text {
  if is_exact { return "" }
  var note: Text = match (job.kind, job.allows_halves) {
    (:rows, true) => "Rounded to the nearest half symbol."
    (:rows, false) => "Rounded to the nearest symbol."
    (:hundred, _) => "Shares are rounded to fill 100 squares."
  }

  lost = vanished(counts)
  if lost.size == 1 { note += " {lost[0].name} is too small to show." }
  if lost.size > 1 { note += " {names(lost)} are too small to show." }
  if given.size == 1 {
    note += " {given[0].name} is less than a square but is shown as one."
  }

  if given.size > 1 {
    note += " {names(given)} are less than a square but are shown as one each."
  }

  for count in counts {
    for group in looking_equal(counts).filter(group => group[0] == count and count.halves > 0) {
      note += " {names(group)} look equal but are not."
    }

    for group in looking_unequal(counts).filter(group => group[0] == count) {
      note += " {names(group)} are equal, but the squares do not divide evenly."
    }
  }

  note
}
