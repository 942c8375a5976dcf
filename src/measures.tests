expect relative_error([3.0, 4.0], [3.0, 4.0]) == 0.0
expect relative_error([0.0, 0.0], [3.0, 4.0]) == 1.0
expect relative_error([3.0, 5.0], [3.0, 4.0]).is_near(0.2, 1e-15)

expect energy([5.0, 5.0]) == 0.0
expect energy([0.0, 2.0, 0.0, 2.0]) == 4.0

expect count_crests([1.0, 1.0, 1.0], 0.1) == 0
expect count_crests([1.0, 0.0, 0.0, 1.0], 0.1) == 1
expect count_crests([0.0, 1.0, 0.95, 1.0], 0.1) == 1
expect count_crests([0.0, 1.0, 0.85, 1.0], 0.1) == 2
expect count_crests([0.0, -0.2, 1.0, 0.0], 0.1) == 1
expect count_crests([0.0, -0.2, 1.0, -0.2], 0.1) == 2

test "crests are counted alike wherever the ring is cut" (heights: List<u8>, turn: u8) {
  values = heights.map(height => F64(height % 8))
  turned = List.filled_by(values.size, cell => values[(cell + turn) % values.size])
  expect count_crests(turned, 2.0) == count_crests(values, 2.0)
}
