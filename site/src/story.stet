// What a chart is about, and the words that go with it: its key, its note and its warnings.
import ./amounts { Amount, Notation, Signs }
import ./flaws { Flaw }
import ./scale { Scale }
import ./tally { Figure, Figures, Row }
import ./whole { mid_sentence }

pub data Story {
  // These are just the ones that were typed.
  figures: Figures,
  // The figure that "Out of" adds.
  rest_or_whole: Figure? = none,
  signs: Signs = Signs {},
  headline: Text = "",
  noun: Text = "",
  source: Text = "",
}
  where every figure in figures {
    figure.role == :typed
      and if rest_or_whole is some(added) {
        added.role == :rest or (added.role == :whole and figure.value <= added.value)
      } else {
        true
      }
  }

// The figures that have a label and symbols of their own.
pub fn Story.drawn_figures(self) -> Figures {
  if @rest_or_whole is some(added) and added.role == :rest { @figures + [added] } else { @figures }
}

pub fn Story.whole(self) -> Figure? {
  if @rest_or_whole is some(added) and added.role == :whole { added } else { none }
}

pub fn Story.total(self) -> Int { tally.total(@drawn_figures()) }

// Writes a unit, a total or any other amount that isn't one of the figures.
pub fn Story.write(self, amount: Int) -> Text { @notation().write(amount) }

pub fn Story.write_figure(self, value: Amount) -> Text { @notation().write_figure(value) }

fn Story.notation(self) -> Notation {
  var values = @figures.map(figure => figure.value)
  if @rest_or_whole is some(added) { values.push(added.value) }
  Notation.suiting(values, @signs)
}

// Says what one symbol stands for, as in "500 homes" or "1% of £412m".
pub fn Story.worth(self, scale: Scale) -> Text {
  // In a chart of rows it begins with the unit, though a unit of one may be spelled out.
  claim if scale is :units(unit, _) {
    result.starts_with(@write(unit)) or (unit == amounts.one and result.starts_with("one "))
  }

  match scale {
    :units(unit, _) => @quantity(unit)
    :hundredths(_) if @has_odd_percentages() => "1% of the total shown"
    :hundredths(_) if @signs.after == "%" => @quantity(amounts.one)
    :hundredths(total) => "1% of {@quantity(total)}"
  }
}

fn Story.quantity(self, amount: Int) -> Text {
  number = @write(amount)
  if @noun.is_empty() { return number }
  if @signs.after.is_empty() and begins_with_multiplier(@noun) { return "{number} {@noun}" }
  if @signs != (Signs {}) { return "{number} of {@noun}" }

  // The noun is a plural, and there's no safe way to guess its singular.
  if amount == amounts.one { "one of the {@noun}" } else { "{number} {@noun}" }
}

const multipliers: List<Text> = [
  "dozen", "hundred", "thousand", "lakh", "million", "mn", "crore", "billion", "bn", "trillion",
  "tn",
]

// The "million" of "million people" is part of the number, so nothing can come between them.
fn begins_with_multiplier(noun: Str) -> Bool {
  multipliers.has(noun.cut(' ').0.lower_ascii().trim_suffix("s"))
}

// Whether the values are percentages that don't add up to 100, so that 45% won't be 45 squares.
pub fn Story.has_odd_percentages(self) -> Bool {
  @signs.after == "%" and @total() != 100 * amounts.one
}

pub fn Story.key(self, scale: Scale) -> Text { "Each {symbol_word(scale)} = {@worth(scale)}" }

pub table symbol_word(scale: Scale) -> Str {
  :units(_, _)   => "symbol"
  :hundredths(_) => "square"
}

// The note names the figures, and says what's wrong. Those with no symbols needn't look equal too.
pub spec fn owns_up_to(note: Str, flaw: Flaw) -> Bool {
  match flaw {
    :vanishes(row) => names_all(note, [row]) and note.contains("too small to show")
    :look_equal(group) =>
      group[0].halves <= 0 or (names_all(note, group) and note.contains("look equal"))
    :look_unequal(group) => names_all(note, group) and note.contains("are equal")
  }
}

// The note names a figure that was given a square, and says that it's drawn too large.
pub spec fn owns_up_to_gift(note: Str, row: Row) -> Bool {
  names_all(note, [row]) and note.contains("less than a square") and note.contains("shown as one")
}

spec fn names_all(text: Str, rows: [Row]) -> Bool {
  every row in rows {
    text.contains(row.label)
      or (row.role == :rest and row.label == "The rest" and text.contains("the rest"))
      or (row.role == :whole and text.contains("the whole"))
  }
}

// The note that's printed under the chart. It's empty if the reader needs none.
pub fn Story.note(self, scale: Scale, rows: [Row], flaws: [Flaw]) -> Text {
  claim every flaw in flaws { owns_up_to(result, flaw) }
  claim every row in rows { row.gained <= 0 or owns_up_to_gift(result, row) }

  var sentences = List<Text>()
  if @whole() is some(whole) and @signs.after != "%" {
    sentences.push("Each figure is out of {@quantity(whole.value)}.")
  }

  if scale is :hundredths(total) and @has_odd_percentages() {
    sentences.push("The figures add up to {@write(total)}.")
  }

  if not rows.all(row => scale.is_exact(row)) { sentences.push(rounding_note(scale)) }
  vanished = flaws.filter_map(flaw => flaw.vanished_row())
  if not vanished.is_empty() {
    verb = if vanished.size == 1 { "is" } else { "are" }
    sentences.push("{names(vanished)} {verb} too small to show.")
  }

  given = rows.filter(row => row.was_given_a_square())
  if not given.is_empty() { sentences.push(gift_note(given)) }
  (sentences + flaws.filter_map(flaw => likeness_note(flaw))).join(" ")
}

table rounding_note(scale: Scale) -> Str {
  :units(_, true)  => "Rounded to the nearest half symbol."
  :units(_, false) => "Rounded to the nearest symbol."
  :hundredths(_)   => "Shares are rounded to fill 100 squares."
}

fn gift_note(given: [Row]) -> Text {
  claim every row in given { owns_up_to_gift(result, row) }

  if given.size == 1 {
    "{names(given)} is less than a square but is shown as one."
  } else {
    "{names(given)} are less than a square but are shown as one each."
  }
}

// Rows that look equal because they're empty have already been called too small to show.
fn likeness_note(flaw: Flaw) -> Text? {
  claim flaw is :vanishes(_) or owns_up_to(result else "", flaw)

  match flaw {
    :look_equal(group) if group[0].halves > 0 => "{names(group)} look equal but are not."
    :look_unequal(group) => "{names(group)} are equal, but the squares do not divide evenly."
    :look_equal(_) | :vanishes(_) => none
  }
}

// Tells the designer about a flaw, with the numbers that the printed note has no room for.
pub fn Story.warning(self, scale: Scale, flaw: Flaw) -> Text {
  claim match flaw {
    :vanishes(row) => result.contains(row.label) and result.contains("vanishes")
    :look_equal(group) => names_all(result, group) and result.contains("look equal")
    :look_unequal(group) => names_all(result, group) and result.contains("are equal")
  }

  match flaw {
    :vanishes(row) => "{row.label} vanishes: {@write_figure(row.value)} gets {count(scale, 0)}."
    :look_equal(group) => {
      values = join_with_and(group.map(row => @write_figure(row.value)))
      "{names(group)} look equal: {values} each get {count(scale, group[0].halves)}."
    }
    :look_unequal(group) => {
      counts = join_with_and(group.map(row => tally.write_halves(row.halves)))
      value = @write_figure(group[0].value)
      "{names(group)} are equal at {value}, but get {counts} {symbol_word(scale)}s."
    }
  }
}

// Writes a number of halves as "no symbols", "½ symbol" or "3½ symbols".
pub fn count(scale: Scale, halves: Int) -> Text {
  number = if halves == 0 { "no" } else { tally.write_halves(halves) }
  "{number} {symbol_word(scale)}{if halves is 1 | 2 { "" } else { "s" }}"
}

// Lists them at the start of a sentence.
fn names(rows: [Row]) -> Text {
  claim names_all(result, rows)

  join_with_and(List.filled_by(rows.size, i => if i == 0 {
    rows[i].label
  } else {
    mid_sentence(rows[i])
  }))
}

fn join_with_and(parts: [Text]) -> Text {
  claim every part in parts { result.contains(part) }

  if parts.size <= 1 { return parts.join("") }
  last = parts.size - 1
  "{parts[..last].join(", ")} and {parts[last]}"
}
