import ./shapes { Shape }

test "a shape is followed for several laps" (shape: Shape) {
  compass = Compass(64)
  var position = 32.0
  for look in 0..20 {
    position = compass.follow(shape.shifted(64, F64(look * 15)), position) else panic("it's lost")
    expect position.is_near(F64(32 + look * 15), 1e-9)
  }
}

test "a flat ring has no center" { expect Compass(8).center([each(0.0, 0.3); 8]) is none }

expect steps_between_looks(64, each([1.0], [0.5, 0.5, 0.0])) == 16
expect steps_between_looks(64, [2.5, -1.5, 0.0]) == 6
expect steps_between_looks(64, [1e308, 1e308, 1e308, -1e308, -1e308]) == 1
