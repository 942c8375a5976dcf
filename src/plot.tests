import ./shapes { Shape }

test "a small ring's cells are spread out, and a star hides a dot" {
  expect draw([0.0, 0.0, -0.1, 0.3, 0.7, 1.0, 0.3, 0.0], Shape.square.start(8)) == """
         1 |                        .       .       *
           |
           |
           |                                *
           |
       0.5 |
           |
           |                        *                       *
           |
           |
         0 |*       *       .                               .       *
      -0.1 |                *
           +---------------------------------------------------------
            cell 0                                                  7

    """
}

test "one stray cell of a large ring is still drawn" {
  exact = List.filled(1000, 0.0)
  var values = copy exact
  values[each(0, 15, 501, 999)] = 1.0
  expect draw(values, exact).lines()[0].count("*") == 1
}

test "values off the scale are arrows" {
  picture = draw([F64.infinity(), -1e300, F64.nan(), 0.0], [0.0; 4])
  expect (picture.count("^"), picture.count("v"), picture.count("*")) == (2, 1, 1)
}

test "any values fit on the page" (values: List<F64>, zeros: u8) {
  all = values + List.filled(2 + Int(zeros), 0.0)
  lines = draw(all, List.filled(all.size, 0.0)).lines()
  expect lines.size <= 19
  expect lines.all(line => line.size <= 72)
}
