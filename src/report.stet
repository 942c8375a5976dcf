// Writes what the student reads.
import unicode
import ./diagnosis { Diagnosis }
import ./error_plot { Series }
import ./experiment { Setup }
import ./findings { Findings }
import ./measures { highest, lowest }
import ./ordering { has_each_once }
import ./placement { Placement }
import ./plot
import ./ranking { rank }
import ./refinement { Study }
import ./ring { blow_up_limit }
import ./schemes { max_order }
import ./shapes { Cells }
import ./wavelengths
import ./wording { amount_of, number, paragraph, percent, two_decimals }

pub fn introduction(setup: Setup, refined_to: Cells? = none) -> Text {
  distance = setup.distance(setup.steps).abs()
  stride = setup.time_step.abs()
  pace = "{stride} {if stride == 1.0 { "cell" } else { "cells" }}"
  side = if setup.time_step < 0.0 { "left" } else { "right" }
  sequel = if refined_to is some(cells) {
    " The cells and steps are then doubled, up to {cells.with_noun("cell")}."
  } else {
    ""
  }

  paragraph(
    "",
    "A {setup.shape.name} on a ring of {setup.cells.with_noun("cell")} moves {pace} to the {side} "
      + "in each step. In {setup.steps.with_noun("step")} it should travel "
      + "{amount_of(distance, "cell")}, or {amount_of(distance / F64(setup.cells), "lap")}.{sequel}",
  )
}

// Shows what became of one scheme.
pub fn details(setup: Setup, diagnosis: Diagnosis) -> Text {
  claim result.starts_with("== {diagnosis.scheme.name}: {verdict(diagnosis)} ==\n")

  Diagnosis { scheme, run, exact, growth, outcome } = diagnosis
  steps = run.steps_taken.with_noun("step")
  lines = match outcome {
    :finished(found) => measurement_lines(found, run.values, exact)
    :blew_up => paragraph(
      "Stopped:   ",
      "after {steps} of {setup.steps.with_commas()}, when a value passed {blow_up_limit} times the "
        + "shape's height.",
    )
  }

  [
    "== {scheme.name}: {verdict(diagnosis)} ==\n"
      + paragraph("Weights, left to right: ", scheme.weights.map(each => number(each)).join(", ")),
    "After {steps} (* the scheme, . the exact shape):\n" + plot.draw(run.values, exact),
    lines + paragraph("Stability: ", wavelengths.stability(setup, scheme, growth)),
    wavelengths.table(setup, scheme.weights, run.steps_taken),
  ].join("\n")
}

// Shows what became of one scheme on each ring.
pub fn refined_details(study: Study, entrant: Size) -> Text {
  claim before unicode.format_table(table, _) {
    table.size == study.trials.size + 1
      and every ring in 0..study.trials.size { shows_ring(table[ring + 1], study, ring, entrant) }
  }

  var rows: List<List<Text>> = [["cells", "steps", "error", "order", "verdict"]]
  for ring in 0..study.trials.size { rows.push(ring_row(study, ring, entrant)) }
  "== {study.finest().diagnoses[entrant].scheme.name} ==\n"
    + unicode.format_table(rows, [:right, :right, :right, :right, :left])
    + paragraph("Converges: ", convergence(study, entrant))
}

// The row has its own ring's error and verdict. It has no order unless both runs have a rank.
spec fn shows_ring(row: [Text], study: Study, ring: Size, entrant: Size) -> Bool {
  trial = study.trials.get(ring) else return false
  entry = trial.diagnoses.get(entrant) else return false
  row.size == 5
    and row[0] == trial.setup.cells.with_commas()
    and row[1] == trial.setup.steps.with_commas()
    and (if entry.outcome is :finished(found) {
      row[2] == percent(found.error)
    } else {
      row[2] == "-"
    })
    and (row[3] == "-"
      or (ring > 0 and study.trials[ring - 1].has_rank(entrant) and trial.has_rank(entrant)))
    and row[4] == verdict(entry)
}

fn ring_row(study: Study, ring: Size, entrant: Size) -> List<Text> {
  claim shows_ring(result, study, ring, entrant)

  setup = study.trials[ring].setup
  entry = study.trials[ring].diagnoses[entrant]
  order = if study.order(ring, entrant) is some(found) { two_decimals(found) } else { "-" }
  [setup.cells.with_commas(), setup.steps.with_commas(), shown_error(entry), order, verdict(entry)]
}

fn convergence(study: Study, entrant: Size) -> Text {
  match study.convergence(entrant) {
    :unstable => "NO. It's unstable."
    :wrong_sum => "NO. Its weights don't add up to 1."
    :wrong_speed => "NO. Its weights move the wave at the wrong speed."
    :long_waves_grow => "NO. Its weights make long waves grow."
    :exact => "yes. It's exact on every ring."
    :order(order) => {
      or_more = if order == max_order { " or more" } else { "" }
      answer = "yes. Its weights have order {order}{or_more}."
      if not study.shows_lower_order(entrant, order) { return answer }
      has_corners = study.finest().setup.shape is :square | :triangle
      "{answer} Try {if has_corners { "a smooth shape" } else { "finer rings" }} to see that."
    }
  }
}

// Plots the runs that count, if there are any.
pub fn refined_plot(study: Study) -> Text? {
  claim before error_plot.draw(_, plotted) {
    every entrant, series in plotted {
      series.errors.size == study.trials.size and every ring, error in series.errors {
        error is none or study.trials[ring].has_rank(entrant)
      }
    }
  }

  entries = study.finest().diagnoses
  all = List.filled_by(entries.size, entrant => Series {
    name: entries[entrant].scheme.name,
    errors: study.trials.map(trial => trial.counted_error(entrant)),
  })

  error_plot.draw(study.trials.map(trial => Int(trial.setup.cells)), all)
}

// Lists the ranked schemes from the best, and then the others in the order that they were given.
pub fn ranking_table(diagnoses: [Diagnosis]) -> Text {
  claim before unicode.format_table(rows, _) { is_ranking(rows, diagnoses) }
  claim unicode.format_table returned result

  var rows: List<List<Text>> = [["rank", "scheme", "error", "verdict"]]
  for at in listing_order(diagnoses) { rows.push(ranking_row(diagnoses[at], diagnoses)) }
  unicode.format_table(rows, [:right, :left, :right, :left])
}

// Below the headings, each scheme is shown once, beside its own rank, error and verdict.
spec fn is_ranking(rows: [List<Text>], all: [Diagnosis]) -> Bool {
  rows.size == all.size + 1
    and every line, at in listing_order(all) { shows(rows[line + 1], all[at], all) }
}

// Sorting the diagnoses themselves would copy their rings.
fn listing_order(diagnoses: [Diagnosis]) -> List<Int> {
  claim result.size == diagnoses.size and has_each_once(result)
  claim every later in 0..result.size {
    every earlier in 0..later { is_listed_before(diagnoses, result[earlier], result[later]) }
  }

  ranks = diagnoses.map(entry => rank(entry, diagnoses))
  ordering.sorted_places(ranks.map(place => place else diagnoses.size + 2))
}

spec fn is_listed_before(all: [Diagnosis], upper: Int, lower: Int) -> Bool {
  require 0 <= upper < all.size, 0 <= lower < all.size

  match (rank(all[upper], all), rank(all[lower], all)) {
    (some(high), some(low)) => high < low or (high == low and upper < lower)
    (some(_), none) => true
    (none, some(_)) => false
    (none, none) => upper < lower
  }
}

spec fn shows(row: [Text], entry: Diagnosis, all: [Diagnosis]) -> Bool {
  row.size == 4
    and (if rank(entry, all) is some(place) {
      row[0] == signed_decimal(place)
    } else {
      row[0] == "-"
    })
    and row[1] == entry.scheme.name
    and (if entry.outcome is :finished(found) {
      row[2] == percent(found.error)
    } else {
      row[2] == "-"
    })
    and row[3] == verdict(entry)
}

fn ranking_row(entry: Diagnosis, all: [Diagnosis]) -> List<Text> {
  claim shows(result, entry, all)

  shown_rank = if rank(entry, all) is some(place) { "{place}" } else { "-" }
  [shown_rank, entry.scheme.name, shown_error(entry), verdict(entry)]
}

fn shown_error(entry: Diagnosis) -> Text {
  if entry.outcome is :finished(found) { percent(found.error) } else { "-" }
}

pub fn ranking_key(explains_order: Bool = false) -> Text {
  sequel = if explains_order {
    " A row's order is log2 of the error above it divided by its own. So doubling the cells halves "
      + "the error at order 1, and quarters it at order 2. A run gives no order or plotted point "
      + "unless it has a rank, and an error above rounding."
  } else {
    ""
  }

  paragraph(
    "",
    "The error is the root-mean-square difference from the exact shape, as a share of that shape's "
      + "own size. A scheme gets no rank if it's unstable or lost.{sequel}",
  )
}

fn verdict(diagnosis: Diagnosis) -> Text {
  claim (result == "exact") == (diagnosis.verdict() is :exact)
  claim (result == "accurate") == (diagnosis.verdict() is :accurate)
  claim if diagnosis.verdict() is :unstable { result.starts_with("UNSTABLE") }
  claim if diagnosis.verdict() is :blew_up {
    result == "BLEW UP, stopped at step {diagnosis.run.steps_taken.with_commas()}"
  }

  match diagnosis.verdict() {
    :blew_up => "BLEW UP, stopped at step {diagnosis.run.steps_taken.with_commas()}"
    :unstable => "UNSTABLE, but hasn't blown up yet"
    :lost => "LOST, half a lap or more out of place"
    :exact => "exact"
    :accurate => "accurate"
    :faulty(faults) => faults.map(fault => fault.name).join(", ")
    :distorted => "distorted"
  }
}

fn measurement_lines(found: Findings, values: [F64], exact: [F64]) -> Text {
  kept = "keeps {percent(found.energy_kept)} of the wave's energy"
  peak = "Its peak is {number(highest(values), 3)}, and should be {number(highest(exact), 3)}."
  smearing = if found.smears() {
    "YES. It only {kept}. {peak}"
  } else if found.has_excused_loss() {
    "no. It {kept}. The exact shape keeps {percent(found.exact_energy_kept)}."
  } else {
    "no. It {kept}."
  }

  spans = "Its values go {span(values)}, and should go {span(exact)}."
  paragraph("Smearing:  ", smearing)
    + paragraph("Ripples:   ", ripples_line(found, spans))
    + paragraph("Lag:       ", lag_line(found.placement))
}

fn ripples_line(found: Findings, spans: Str) -> Text {
  claim result.starts_with("no") == not (found.overshoots or found.false_crests > 0)

  if found.false_crests > 0 {
    "YES. It has {found.false_crests.with_noun("false crest")}. {spans}"
  } else if found.ripples() {
    "YES. It overshoots. {spans}"
  } else if found.overshoots {
    "perhaps. It overshoots, but growth alone can do that. {spans}"
  } else {
    "no. It has no false crests."
  }
}

fn lag_line(place: Placement) -> Text {
  claim if result.ends_with("ahead.") or result.starts_with("YES, in reverse") {
    place.is_said_ahead()
  }

  claim if result.ends_with("behind.") { place.is_said_behind() }

  untold = "can't be told. The wave is too faint or too spread out."
  match place {
    :untold | :lost_by_weights(none) => untold
    :lost_by_weights(some(cells)) => "{untold} Its weights would put it {offset(cells)}."
    :followed(cells) | :lost_by_center(cells) => if place.lags() {
      "YES. The wave's center is {offset(cells)}."
    } else if place.leads() {
      "YES, in reverse. The wave's center is {offset(cells)}."
    } else if placement.is_noticeable(cells) {
      "no. The wave's center is only {offset(cells)}."
    } else {
      "no. The wave's center is in the right place."
    }
  }
}

fn offset(cells_behind: F64) -> Text {
  gap = amount_of(cells_behind.abs().round_to(2), "cell")
  "{gap} {if cells_behind < 0.0 { "ahead" } else { "behind" }}"
}

fn span(values: [F64]) -> Text {
  "from {number(lowest(values).round_to(3))} to {number(highest(values).round_to(3))}"
}
