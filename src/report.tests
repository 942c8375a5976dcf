import ./schemes { Scheme }

type SmallRing = Int where 8 <= it <= 80
type Hundredths = Int where 1 <= it <= 150
type FewSteps = Int where 1 <= it <= 6

test "the Ripples line says no just when a result has no overshoot and no false crest" (
  shape: Shape,
  cells: SmallRing,
  step: Hundredths,
  steps: FewSteps,
) {
  // The true shape is seen at a hundred places between each cell and the next.
  seen = List.filled_by(100, part => shape.shifted(cells, F64(part) / 100.0)).flat_map(row => row)
  setup = Setup { shape, cells, time_step: F64(step) / 100.0, steps }
  gain = each(1.0, 1.003)
  entrants = Classic.all.map(classic => {
    Scheme { name: "own", weights: classic.weights(setup.time_step).map(weight => gain * weight) }
  })

  for entry in diagnosis.compare(setup, entrants) {
    :finished(findings) = entry.outcome else continue
    values = entry.run.values
    beyond = max(highest(values) - highest(seen), lowest(seen) - lowest(values))

    // Those places can miss the bottom of a packet's trough by this much.
    if shape is :packet and beyond.is_near(0.01, 1e-4) { continue }
    answer = if findings.false_crests > 0 {
      "YES"
    } else if beyond < 0.01 {
      "no"
    } else if entry.growth is none {
      "YES"
    } else {
      "perhaps"
    }

    line = details(setup, entry).cut_text("Ripples:   ").1 else panic("there's a Ripples line")
    expect line.cut('.').0 == answer
  }
}
