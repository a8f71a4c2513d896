// Lengths on the printed page, which are counted in thousandths of a millimetre.

pub const mm = 1000

// No newspaper has a page that's a metre long.
pub type Length = Int where mm <= it <= 1000 * mm

// A measurement of part of a chart, which may be nothing at all.
pub type Extent = Int where it >= 0

const inch = 25_400.0
const pica = inch / 6.0
const point = inch / 72.0

table size_of(unit: Str) -> F64? {
  "" or "mm"   => 1000.0
  "cm"         => 10_000.0
  "in" or "\"" => inch
  "pt"         => point
  else         => none
}

// Reads a length as layout programs do: "84", "84 mm", "8.4cm", "3.3in", "240pt", or "20p6" for
// twenty picas and six points.
pub fn parse(typed: Str) -> Length? {
  text = typed.trim().lower_ascii()
  (number, unit) = try leading_number(text)
  exact = if size_of(unit) is some(size) {
    number * size
  } else {
    number * pica + try extra_points(unit)
  }

  Length.of(try exact.round().to_int())
}

fn leading_number(text: Str) -> (F64, Str)? {
  rest = text.trim_start_chars(ascii_set("0123456789."))
  (try text.trim_suffix(rest).to_float(), rest.trim())
}

// Reads the "p6" of "20p6", or the "p" of "20p".
fn extra_points(text: Str) -> F64? {
  digits = try text.strip_prefix("p")
  if digits.is_empty() { return 0.0 }
  (points, "") = try leading_number(digits) else return none
  points * point
}

// Drawings are in points, as layout programs expect.
pub fn points(length: Int) -> F64 { (F64(length) / point * 100.0).round() / 100.0 }

// Writes a length to the nearest tenth of a millimetre.
pub fn write(length: Int) -> Text {
  tenths = (length + 50) / 100
  "{tenths / 10}.{tenths % 10}".without_trailing_zeros() + " mm"
}

test "lengths are read in a designer's units" {
  expect parse(each("84", " 84 MM ", "8.4cm")) == 84_000
  expect parse(each("2in", "2\"", "144pt", "12p", "11p12")) == 50_800
  expect parse("20p6") == 86_783
  expect parse(each("", "wide", "0", "-84", "1001", "8,4", "84 px", "20p6p")) is none
}

expect write(84_000) == "84 mm" and write(100_000) == "100 mm" and write(86_783) == "86.8 mm"
