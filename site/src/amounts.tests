test "numbers are read as people type them" {
  expect parse("4820").amount == 4_820_000
  expect parse(" 4,820 ").amount == 4_820_000
  expect parse("4\u{a0}820").amount == 4_820_000
  expect parse(".5").amount == 500
  expect parse("0.12500").amount == 125
  expect parse("12K").amount == 12_000_000
  expect parse("1.2345 million").amount == 1_234_500_000
  expect parse("£1.2bn") == Reading { amount: 1_200_000_000_000, signs: Signs { before: "£" } }
  expect parse("37.5 %") == Reading { amount: 37_500, signs: Signs { after: "%" } }
  expect parse("500tn").amount == 500_000_000_000_000_000
}

test "text that could be misread is refused" {
  expect parse("  ") fails :blank
  expect parse(
    each("many", "£", ".", "1.2.3", "12 cats", "1e3", "m", "1.234,5")
  ) fails :not_a_number
  expect parse(each("-4", "−4", "£-4", "-£4")) fails :negative
  expect parse(each("1,5", "0,125", "1234,567", "12,", ",120", "1 5")) fails :stray_comma
  expect parse("0.0005") fails :too_precise
  expect parse(each("501tn", "99999999999999999999999")) fails :too_large
}

test "a chart abbreviates all its large values or none" {
  pounds = Signs { before: "£" }
  short = Notation.suiting([1_200_000_000, 80_000_000], pounds)
  expect short.write(1_200_000_000) == "£1.2m"
  expect short.write(80_000_000) == "£80,000"
  expect short.write(1_234_500_000_000) == "£1,234.5m"
  expect short.write(2_500_000_000_000) == "£2.5bn"
  long = Notation.suiting([1_200_000_000, 1_234_567_000], pounds)
  expect long.write(1_200_000_000) == "£1,200,000"
}

test "what's written reads back the same" (amount: Amount, is_short: Bool) {
  rounded = amount - amount % each(1, million, billion)
  expect parse(Notation { is_short }.write(rounded)).amount == rounded
}

test "no text makes the reader panic" (text: Text) {
  _ = parse(text) catch _ { return }
}

test "a decimal comma after spaced thousands isn't taken for one more thousand" {
  expect parse(each("1 234,567", "€12\u{202f}500,000")) fails :stray_comma
}

// The marks between thousands, and before decimals.
fn each_convention() -> (Text, Text) {
  each(("", "."), (",", "."), (" ", "."), ("'", "."), ("", ","), (" ", ","), (".", ","), ("'", ","))
}

test "a number in any country's marks is read as it was meant, or refused" (
  digits: u32,
  thousandths: u16,
) {
  (separator, point) = each_convention()
  integer_part = Int(digits) + each(0, 1000, 1_000_000)
  decimals = (thousandths % 1000).zero_pad(3).first_bytes(each(0..=3))
  typed = integer_part.with_commas().replace(",", separator)
    + if decimals.is_empty() { "" } else { point + decimals }

  // Nothing tells a German's "1.234" or "1,234" from a Briton's.
  marks = typed.bytes.count(c => not c.is_digit())
  if point == "," and marks == 1 and 5 <= typed.size <= 7 and typed[typed.size - 4] is '.' | ',' {
    return
  }

  reading = parse(typed) catch _ {
    expect point == "," or separator == "'"
    return
  }

  expect reading.amount
    == integer_part * one + (decimals.pad_end(3, '0').to_int() else panic("digits"))
}
