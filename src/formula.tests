expect evaluate_list("0.25,.5, 2.5e-1 ", 9.0) == [0.25, 0.5, 0.25]
expect evaluate_list("c, 1-c, 0", 0.75) == [0.75, 0.25, 0.0]
expect evaluate_list("1+2*3, (1+2)*3, 8-2-1, 8/2/2", 0.0) == [7.0, 9.0, 5.0, 2.0]
expect evaluate_list("-c^2, (-c)^2, 2^3^2, 2^-1, +1--1", 3.0) == [-9.0, 9.0, 512.0, 0.5, 2.0]
expect evaluate_list("(".repeat(1000), 1.0) fails TooDeep {}

table Mistake | text: Str | column: Int {
  empty       | ""        | 1
  gap         | "1,,0"    | 3
  no_comma    | "1 0"     | 3
  no_times    | "2c"      | 2
  unclosed    | "(1-c"    | 5
  two_points  | "1.2.3"   | 1
  word        | "1,nan"   | 3
}

test "a mistake is refused, with its place" (mistake: Mistake) {
  var column = 0
  _ = evaluate_list(mistake.text, 1.0) catch scan.ParseError(e) {
    column = e.column
    []
  }

  expect column == mistake.column
}

test "a number is read back exactly" (x: F64) {
  if x.is_finite() { expect evaluate_list("{x}", 0.0) == [x] }
}

test "no text makes it panic" (picks: List<u8>) {
  pieces = ["1", ".", "e", "c", "(", ")", "-", "+", "*", "/", "^", ",", " ", "é"]
  _ = evaluate_list(picks.map(pick => pieces[Int(pick) % pieces.size]).join(""), 0.5) catch _ { [] }
}
