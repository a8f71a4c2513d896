// Reads numbers as a journalist types them, and writes them as a newspaper prints them.
import unicode

// Amounts are counted in thousandths, so that rounding and apportioning them is exact.
pub const one = 1000

const million = 1_000_000 * one
const billion = 1000 * million
const trillion = 1000 * billion

pub type Amount = Int where 0 <= it <= 500 * trillion

// What's written around a number, such as "£" before it or "%" after it.
pub data Signs { before: Text = "", after: Text = "" }

pub data Reading { amount: Amount, signs: Signs }

pub table Misread | advice: Str {
  blank           | "Give it a value."
  not_a_number    | "Write a number, such as 4,820 or 1.2m."
  negative        | "Symbols can't show a value below zero."
  stray_comma     | "Use commas for thousands, and a point for decimals."
  too_precise     | "Use three decimal places at most."
  too_large       | "Use a value of 500 trillion at most."
}

const currencies: List<Text> = ["$", "£", "€", "¥", "₹"]

table zeros_in(word: Str) -> Size? {
  ""                       => 0
  "k" or "thousand"        => 3
  "m" or "mn" or "million" => 6
  "b" or "bn" or "billion" => 9
  "tn" or "trillion"       => 12
  else                     => none
}

// Reads text such as "4,820", "£1.2m" or "37.5%".
pub fn parse(typed: Str) -> Reading fails Misread {
  text = unicode.words(typed).join(" ").lower_ascii()
  if text.is_empty() { fail Misread.blank }
  before = currencies.first_where(sign => text.starts_with(sign)) else ""
  after = if text.ends_with("%") { "%" } else { "" }
  bare = text.trim_prefix(before).trim_suffix(after).trim()
  if bare.starts_with("-") or bare.starts_with("−") { fail Misread.negative }

  (number, word) = unicode.split_suffix_where(bare, unicode.is_letter)
  zeros = zeros_in(word) else fail Misread.not_a_number
  Reading { amount: parse_number(number.trim(), zeros + 3), signs: Signs { before, after } }
}

// Returns the number with its decimal point moved `places` to the right.
fn parse_number(text: Str, places: Size) -> Amount fails Misread {
  (integer_part, decimals) = text.cut('.')
  grouped = integer_part.replace(" ", ",")
  groups = grouped.split_text(",")
  all_digits = groups.join("") + (decimals else "")
  if all_digits.is_empty() or not all_digits.bytes.all(c => c.is_digit()) {
    fail Misread.not_a_number
  }

  // Where spaces mark the thousands, as in "1 234,567", a comma marks the decimals.
  if (integer_part.has(' ') and integer_part.has(',')) or not are_thousands(groups) {
    fail Misread.stray_comma
  }

  fraction = (decimals else "").trim_end_chars(ascii_set("0"))
  if fraction.size > places { fail Misread.too_precise }
  shifted = (groups.join("") + fraction.pad_end(places, '0')).to_int() else fail Misread.too_large
  Amount.of(shifted) else fail Misread.too_large
}

// In "1,5" or "0,125" the comma is a decimal one, and dropping it would give a very wrong value.
fn are_thousands(groups: [Str]) -> Bool {
  if groups.size <= 1 { return true }
  1 <= groups[0].size <= 3 and groups[0][0] != '0' and groups[1..].all(group => group.size == 3)
}

// How one chart writes its numbers. A short notation has "£1.2m" for "£1,200,000".
pub data Notation { signs: Signs = Signs {}, is_short: Bool = false, are_all_integers: Bool = true }

// A chart only abbreviates if all its large values can be, so that they're easy to compare.
pub fn Notation.suiting(values: [Amount], signs: Signs) -> Notation {
  Notation {
    signs,
    is_short: values.all(value => value < million or abbreviate(value) is not none),
    are_all_integers: values.all(value => is_integer(value)),
  }
}

// Writes an amount that isn't one of the chart's figures, such as a unit or a total.
pub fn Notation.write(self, amount: Int) -> Text { @write_exactly(amount, not is_integer(amount)) }

// Every figure has pence if one does, so that "£5.00" lines up with "£4.80".
pub fn Notation.write_figure(self, value: Amount) -> Text {
  @write_exactly(value, not (is_integer(value) and @are_all_integers))
}

// Never rounds the amount. Only money that's written in full can have pence.
fn Notation.write_exactly(self, amount: Int, wants_pence: Bool) -> Text {
  short = if @is_short { abbreviate(amount) } else { none }
  is_money = not @signs.before.is_empty()
  full = if is_money and wants_pence { with_pence(amount) } else { in_full(amount) }
  "{@signs.before}{short else full}{@signs.after}"
}

fn is_integer(amount: Int) -> Bool { amount % one == 0 }

fn abbreviate(amount: Int) -> Text? {
  for (scale, letters) in [(trillion, "tn"), (billion, "bn"), (million, "m")] {
    step = scale / one
    if amount >= scale and amount % step == 0 { return "{in_full(amount / step)}{letters}" }
  }

  none
}

fn in_full(amount: Int) -> Text { with_three_decimals(amount).without_trailing_zeros() }

// Has two decimals, or three if the last isn't a zero.
fn with_pence(amount: Int) -> Text { with_three_decimals(amount).trim_suffix("0") }

fn with_three_decimals(amount: Int) -> Text {
  "{(amount / one).with_commas()}.{(amount % one).zero_pad(3)}"
}
