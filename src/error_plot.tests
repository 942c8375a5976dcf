fn series(name: Str, errors: List<F64?>) -> Series { Series { name, errors } }

expect draw([8, 16], [series("lost", [none, none])]) is none

test mark {
  0   => "A"
  25  => "Z"
  26  => "A2"
  260 => "A11"
}

test side_by_side {
  ["A", "B", "C", "D", "E"], 5      => "ABCDE"
  ["A", "B", "C", "D", "E", "F"], 5 => "ABCD+"
  ["A", "B", "C", "A2", "B2"], 5    => "ABC+"
}

test "a point is in its error's row, above its ring's tick" {
  picture = draw(
    [100, 200, 400],
    [series("first", [0.1, none, 1e-7]), series("second", [0.1, 1e-3, none])],
  ) else panic("there are points")
  expect picture.lines().filter(line => line.size > margin).join("\n") == """
    Error against cells, both on log scales:
       10% |          AB
      0.1% |                                B
     1e-5% |                                                      A
           +----------|---------------------|---------------------|-----------
                     100                   200                   400
            A = first
            B = second
            Marks that touch are at one point, and a + after them means more.
    """
}

type Rings = Int where 2 <= it <= 11
type FirstRing = Int where 8 <= it <= 1 << 46
type Crowd = Int where 1 <= it <= 60

// These are tenths of a power of ten, from rounding up to more than any run that finishes can have.
type Level = Int where -150 <= it <= 19

test "any rings, errors and names fit on the page" (
  rings: Rings,
  first: FirstRing,
  crowd: Crowd,
  levels: [Level; 11],
  name_size: u8,
) {
  cells = List.filled_by(rings, ring => first << ring)
  errors: List<F64?> = levels[..rings].map(level => some(10.0.pow(F64(level) / 10.0)))
  picture = draw(cells, List.filled(crowd, series("波".repeat(name_size), errors)))
    else panic("there are points")
  expect picture.lines().all(line => unicode.display_width(line) <= 78)

  (grid, some(below)) = picture.cut_text("+-") else panic("there's an axis")
  expect grid.words().filter(word => word.trim_prefix("|").starts_with("A")).size == rings

  labels = below.lines()[1].words().map(word => "{word}")
  expect labels.all(label => cells.any(count => count.with_commas() == label))
  expect labels.last() == cells[rings - 1].with_commas()
}
