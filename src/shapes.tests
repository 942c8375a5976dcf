import ./samples { AnyRing }

expect Shape.square.start(8) == [0.0, 0.0, 0.0, 1.0, 1.0, 1.0, 0.0, 0.0]
expect Shape.triangle.start(8) == [0.0, 0.0, 0.0, 0.5, 1.0, 0.5, 0.0, 0.0]
expect Shape.spike.start(9) == [0.0, 0.0, 0.0, 0.0, 1.0, 0.0, 0.0, 0.0, 0.0]

test "a cliff inside a cell fills a part of it, even where the ring joins" {
  expect Shape.square.shifted(8, 2.25) == [0.25, 0.0, 0.0, 0.0, 0.0, 0.75, 1.0, 1.0]
  expect Shape.square.shifted(8, -3.25) == [1.0, 1.0, 0.75, 0.0, 0.0, 0.0, 0.0, 0.25]
}

test "every shape is 1 high, with its peak in the middle" (shape: Shape, cells: AnyRing) {
  start = shape.start(cells)
  expect start[cells / 2] == 1.0
  expect start.all(value => value.abs() <= 1.0)
}

test "a whole distance only rotates the values" (shape: Shape, cells: AnyRing, distance: u32) {
  start = shape.start(cells)
  turn = each(1, -1) * Int(distance)
  moved = shape.shifted(cells, F64(turn))
  for cell, value in start { expect moved[(cell + turn).floor_mod(cells)] == value }
}

test "a shape that moves left mirrors one that moves right" (
  shape: Shape,
  cells: AnyRing,
  hundredths: u16,
) {
  distance = F64(hundredths) / 100.0
  left = shape.shifted(cells, -distance)
  for cell, value in shape.shifted(cells, distance) {
    expect left[(cells / 2 * 2 - cell) % cells].is_near(value, 1e-12)
  }
}

test "a distance that's rounded down gives nearly the same shape" (shape: Shape, cells: AnyRing) {
  whole = shape.shifted(cells, 63.0)
  for cell, value in shape.shifted(cells, 63.0 - 1e-13) { expect value.is_near(whole[cell], 1e-12) }
}

test "a shape stays between its floor and 1" (shape: Shape, cells: AnyRing, distance: u8) {
  expect shape.shifted(cells, F64(distance) / 64.0).all(value => shape.floor(cells) <= value <= 1.0)
}

// A value like that would fail the check on `Height`, and end the program.
test "no starting value is so tiny that a step would make it zero" (shape: Shape, cells: AnyRing) {
  for size in [cells, 16 * cells + 1] {
    expect shape.start(size).all(value => value == 0.0 or 1e-200 <= value.abs() <= 1.0)
  }
}

test "every height passes its check, however large the ring" (
  shape: Shape,
  cells: Cells,
  place: Size,
  share: u8,
) {
  // The ends and the quarters are where the shapes come nearest to zero.
  for near in [0, cells / 4, cells / 2 - cells / 32, place] {
    for cell in near..near + 3 {
      for fraction in [0.0, 1e-300, F64(share) / 256.0, 1.0 - F64.epsilon()] {
        expect shape.value_at(cells, cell % cells, fraction).abs() <= 1.0
        expect shape.value_at(cells, cell % cells, -fraction).abs() <= 1.0
      }
    }
  }
}
