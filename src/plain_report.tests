import math
import ./samples { HundredthsTo150, SmallRing, true_values }
import ./schemes { Classic }
import ./shapes { Shape }
import ./spectrum

type FewSteps = Int where 1 <= it <= 6

test "the Ripples line says no just when a result has no overshoot and no false crest" (
  shape: Shape,
  cells: SmallRing,
  step: HundredthsTo150,
  steps: FewSteps,
) {
  seen = true_values(shape, cells)
  setup = Setup { shape, cells, time_step: F64(step) / 100.0, steps }
  gain = each(1.0, 1.003)
  entrants = Classic.all.map(classic => {
    Scheme { name: "own", weights: classic.weights(setup.time_step).map(weight => gain * weight) }
  })

  for entry in comparison.compare(setup, entrants) {
    :finished(found) = entry.outcome else continue
    values = entry.run.values
    beyond = max(highest(values) - highest(seen), lowest(seen) - lowest(values))

    // Those places can miss the bottom of a packet's trough by this much.
    if shape is :packet and beyond.is_near(0.01, 1e-4) { continue }
    answer = if found.false_crests > 0 {
      "YES"
    } else if beyond < 0.01 {
      "no"
    } else if entry.growth is none {
      "YES"
    } else {
      "perhaps"
    }

    line = details(setup, entry).cut_text("Ripples:   ").1 else panic("there's a Ripples line")
    expect line.cut('.').0 == answer
  }
}

fn variance(values: [F64]) -> F64 {
  math.dot(values, values) / F64(values.size) - (math.sum(values) / F64(values.size)).powi(2)
}

test "the Smearing line gives shares of the start, and only excuses a loss like the exact shape's" (
  shape: Shape,
  cells: SmallRing,
  step: HundredthsTo150,
  steps: FewSteps,
) {
  setup = Setup { shape, cells, time_step: each(1.0, -1.0) * F64(step) / 100.0, steps }
  at_start = variance(shape.start(cells))
  exact_kept = variance(setup.exact(steps)) / at_start
  entrants = Classic.all.map(classic => classic.scheme(setup.time_step))
  for entry in comparison.compare(setup, entrants) {
    :finished(found) = entry.outcome else continue
    kept = variance(entry.run.values) / at_start

    // Some results are exactly on a limit.
    has_lost = kept.round_to(12) <= 0.95
    is_excused = has_lost and found.error < 0.05 and (kept / exact_kept).round_to(12) > 0.95
    explains_error = found.error >= 0.05
      and 1.0 - kept >= found.error.powi(2)
      and not (found.ripples() or found.placement.lags() or found.placement.leads())

    rest = details(setup, entry).cut_text("Smearing:  ").1 else panic("there's a Smearing line")
    line = rest.cut_text("Ripples:").0
    expect line.starts_with("YES") == ((has_lost and not is_excused) or explains_error)

    shown =
      line.words().filter(word => word.has('%')).filter_map(word => word.cut('%').0.to_float())
    expect shown.size == if is_excused { 2 } else { 1 }
    for at, share in shown { expect share.is_near(100.0 * [kept, exact_kept][at], 0.0501) }
  }
}

test "a wave that falls short is behind, and one that goes too far is ahead, in either direction" (
  shape: Shape,
  cells: SmallRing,
  step: HundredthsTo150,
  steps: u8,
) {
  // Each step shifts the wave `pace` cells along its way. One that fades is judged by its weights.
  (direction, pace, gain) = (each(1, -1), each(-1..=2), each(1.0, 0.5))
  setup = Setup { shape, cells, time_step: F64(direction * step) / 100.0, steps }
  weights = List.filled_by(5, at => if 2 - at == direction * pace { gain } else { 0.0 })
  text = details(setup, comparison.compare(setup, [Scheme { name: "own", weights }])[0])

  // These are in hundredths of a cell.
  shortfall = (step - 100 * pace) * steps
  sure_to_show = if gain == 1.0 { 100 } else { 50 * cells }
  if shortfall > 0 {
    expect not text.contains("ahead") and not text.contains("leads")
  }

  if shortfall < 0 {
    expect not text.contains("behind") and not text.contains("lags")
  }

  if shortfall >= sure_to_show { expect text.contains("behind") }
  if shortfall <= -sure_to_show { expect text.contains("ahead") }
}

test "no report puts a wave ahead if every wavelength is too slow, or behind if too fast" (
  shape: Shape,
  extra_cells: u8,
  step: HundredthsTo150,
  twenties: u8,
) {
  // Long runs on small rings lose their shape. Weights for a nearby time step drift out of place.
  (cells, time_step) = (8 + extra_cells % 25, each(1.0, -1.0) * F64(step) / 100.0)
  setup = Setup { shape, cells, time_step, steps: 20 * Int(twenties) }
  own_step = each(1.0, 0.98, 1.02) * time_step
  entrants = Classic.all.map(classic => Scheme { name: "own", weights: classic.weights(own_step) })
  for entry in comparison.compare(setup, entrants) {
    speeds = List
      .filled_by(cells / 2 + 1, waves => {
        spectrum.speed(entry.scheme.weights, cells, waves, time_step)
      })
      .filter_map(speed => speed)

    text = details(setup, entry)
    if speeds.all(speed => speed < 1.0) {
      expect not text.contains("ahead") and not text.contains("leads")
    }

    if speeds.all(speed => speed > 1.0) {
      expect not text.contains("behind") and not text.contains("lags")
    }
  }
}
