// Reads a student's weights, such as `c, 1-c, 0`. Each is a number, or a formula in the time step c
// with + - * / ^ and parentheses.
import scan { Scanner }

const digits = ascii_set("0123456789")
const digits_or_point = ascii_set("0123456789.")

// Returns each formula's value, which may not be finite.
pub fn evaluate_list(text: Str, c: F64) -> List<F64> {
  var input = scan.new(text), values = List<F64>()
  loop {
    values.push(sum(edit input, c))
    if input.skip_to_token() is none { return values }
    if not input.eat_token(",") { fail input.error("expected a comma, or one of + - * / ^") }
  }
}

fn sum(edit input: Scanner, c: F64) -> F64 {
  var total = product(edit input, c)
  loop {
    if input.eat_token("+") {
      total += product(edit input, c)
    } else if input.eat_token("-") {
      total -= product(edit input, c)
    } else {
      return total
    }
  }
}

fn product(edit input: Scanner, c: F64) -> F64 {
  var total = factor(edit input, c)
  loop {
    if input.eat_token("*") {
      total *= factor(edit input, c)
    } else if input.eat_token("/") {
      total /= factor(edit input, c)
    } else {
      return total
    }
  }
}

// As on paper, -c^2 is -(c^2), and 2^3^2 is 2^(3^2).
fn factor(edit input: Scanner, c: F64) -> F64 {
  max_depth 200

  if input.eat_token("-") { return -factor(edit input, c) }
  if input.eat_token("+") { return factor(edit input, c) }
  base = operand(edit input, c)
  if input.eat_token("^") { base.pow(factor(edit input, c)) } else { base }
}

fn operand(edit input: Scanner, c: F64) -> F64 {
  if input.eat_token("c") { return c }
  if not input.eat_token("(") { return number(edit input) }
  value = sum(edit input, c)
  if not input.eat_token(")") { fail input.error("expected ), or one of + - * / ^") }
  value
}

fn number(edit input: Scanner) -> F64 {
  _ = input.skip_to_token()
  start = input.offset()
  input.skip_while(digits_or_point)
  if input.eat("e") or input.eat("E") {
    _ = input.eat("-") or input.eat("+")
    input.skip_while(digits)
  }

  input.text_since(start).to_float() else fail input.error_at(start, "expected a number, c or (")
}
