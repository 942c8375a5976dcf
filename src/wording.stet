// How numbers and paragraphs are written in the report.
import unicode/wrapping

pub const page_width = 78

// Writes a number with at most `places` decimals, or with an exponent if it's very large or small.
pub fn number(x: F64, places: Int = 4) -> Text {
  require 1 <= places <= 15

  if x == 0.0 { return "0" }
  if not x.is_finite() { return "{x}" }
  if x.abs() >= 1e9 or x.round_to(places) == 0.0 { return scientific(x) }
  x.round_to(places).without_exponent()
}

// Keeps two digits, as in 1.2e-7.
fn scientific(x: F64) -> Text {
  (digits, exponent) = x.decimal_digits() else panic("the number is finite")
  places = "{digits.abs()}".size - 1
  leading = F64.from_decimal(digits, -places).round_to(1)
  if leading.abs() == 10.0 { return "{leading / 10.0}e{exponent + places + 1}" }
  "{leading}e{exponent + places}"
}

// Only a share that really is zero is written as 0%.
pub fn percent(share: F64) -> Text {
  amount = 100.0 * share
  if amount == 0.0 { return "0%" }
  if amount.abs() < 0.1 { return "{number(amount, 3)}%" }
  "{amount.to_fixed(1)}%"
}

// Always writes both decimals, and never gives zero a minus sign.
pub fn two_decimals(x: F64) -> Text {
  digits = x.to_fixed(2)
  if digits == "-0.00" { "0.00" } else { digits }
}

// Writes an amount and its unit, as in "1 cell" and "0.8 cells".
pub fn amount_of(x: F64, unit: Str, places: Int = 2) -> Text {
  require 1 <= places <= 15

  digits = number(x, places)
  "{digits} {unit}{if digits == "1" { "" } else { "s" }}"
}

// Wraps `text` to the page. `label` starts the first line, and the others are indented to match.
pub fn paragraph(label: Str, text: Str) -> Text {
  var lines = ""
  rows = wrapping.at_spaces(text, F64(page_width - label.size), word => F64(word.char_count()))
  for at, row in rows {
    lines.add("{if at == 0 { label } else { " ".repeat(label.size) }}{row}\n")
  }

  lines
}
