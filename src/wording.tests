expect number(0.19999999999999996) == "0.2"
expect number(-0.0) == "0"
expect number(64.0) == "64"
expect number(-0.0000123) == "-1.2e-5"
expect number(9.99e20) == "1e21"
expect number(5e-324) == "5e-324"
expect percent(0.0) == "0%"
expect percent(0.256) == "25.6%"
expect percent(0.00042) == "0.042%"
expect percent(1.5e-16) == "1.5e-14%"
expect amount_of(1.001, "cell") == "1 cell"
expect amount_of(0.8, "cell") == "0.8 cells"

test "any number can be written, and none but zero as 0" (x: F64) {
  expect (number(x) == "0") == (x == 0.0)
}

test "a long paragraph hangs from its label" {
  expect paragraph("ab: ", "word ".repeat(16)) == "ab: {"word ".repeat(14)}word\n    word\n"
}

test two_decimals {
  2.0     => "2.00"
  1.996   => "2.00"
  -0.2    => "-0.20"
  -0.0051 => "-0.01"
  -0.0049 => "0.00"
  -0.0    => "0.00"
}
