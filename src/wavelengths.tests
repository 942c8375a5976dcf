import ./schemes { Classic }

fn stability_of(scheme: Scheme, time_step: F64 = 0.5) -> Text {
  setup = Setup { shape: :square, cells: 64, time_step, steps: 1 }
  stability(setup, scheme, spectrum.growth(scheme.weights, 64))
}

expect samples(64) == [32, 16, 8, 4, 2, 1]
expect samples(9) == [4, 2, 1]
expect [speed_text(none), speed_text(0.9876), speed_text(-3e7)] == ["-", "98.8%", "<-999%"]

test "upwind at half a cell per step wipes out a zigzag, and keeps every speed" {
  expect table(Setup { shape: :square, cells: 8, time_step: 0.5, steps: 2 }, [0.5, 0.5, 0.0], 2)
    == """
      wavelength in cells        2        4        8
      height per step      x0.0000  x0.7071  x0.9239
      after 2 steps          x0.00    x0.50    x0.85
      speed                      -     100%     100%

      """
}

test "a classic scheme comes with advice" {
  expect stability_of(Classic.upwind.scheme(1.0)) == "stable. No wavelength on this ring grows."
  expect stability_of(Classic.upwind.scheme(1.5))
    == "UNSTABLE. Wavelengths of 2 to 64 cells grow. The fastest is 2 cells, which is multiplied "
      + "by 2 in each step. A time step of 1 or less would be stable."
  expect stability_of(Classic.centered.scheme(0.75))
    == "UNSTABLE. Wavelengths of 2.06 to 64 cells grow. The fastest is 4 cells, which doubles "
      + "every 3.1 steps. No time step makes this scheme stable."
}

test "the advice for a leftward wave keeps it going left" {
  (classic, ending) = each(
    (Classic.upwind, "A time step of -1 or nearer to 0 would be stable."),
    (Classic.beam_warming, "A time step of -2 or nearer to 0 would be stable."),
    (Classic.downwind, "No time step makes this scheme stable."),
  )
  expect stability_of(classic.scheme(-2.5), time_step: -2.5).ends_with(ending)
}

test "a written wavelength is nearer to its own wave than to any other" (extra: u32, pick: u32) {
  cells = 8 + Int(extra)
  waves = each(1 + pick % (cells / 2), cells / 2 - 1, cells / 2)
  written = wavelength(cells, waves).to_float() else panic("it's a number")
  expect (F64(cells) / written).round() == F64(waves)
}

test "the zigzag isn't said to grow on a large ring, when only its neighbor does" {
  found = spectrum.growth(Classic.centered.weights(0.5), 1000) else panic("it's unstable")
  expect what_grows(1000, found.bands) == "Wavelengths of 2.004 to 1000 cells grow."
}

test "weights that don't add up to 1 are pointed out" {
  expect stability_of(Scheme { name: "own", weights: [0.6, 0.1, 0.6] })
    == "UNSTABLE. Wavelengths of 2 to 2.29 and 9.14 to 64 cells grow, and so does the average "
      + "level. The fastest is the average level, which doubles every 2.6 steps. The weights add "
      + "up to 1.3 and not 1, so even a flat level would change."
  expect stability_of(Scheme { name: "own", weights: [0.333, 0.334, 0.334] })
    .starts_with("UNSTABLE. Only the average level grows.")
}

type Digits = Int where 100 <= it <= 999

test "at any time step, the level is only said to grow if the weights are made to raise it" (
  classic: Classic,
  digits: Digits,
) {
  time_step = each(1.0, -1.0) * F64.from_decimal(digits, each(-12..=13))
  if not experiment.is_within_reach(time_step, 1) { return }
  original = classic.scheme(time_step)
  var own = Scheme { name: "own", weights: original.weights }
  for scheme in [original, own] {
    expect not stability_of(scheme, time_step).contains("average level")
  }

  own.weights[0] += 1e-12 * math.sum_of(own.weights, weight => weight.abs())
  expect stability_of(own, time_step).contains("average level")
}
