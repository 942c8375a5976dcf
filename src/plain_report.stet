// Writes the report of a run on one ring: what became of each scheme, and then the ranking.
import parallel
import ./comparison
import ./diagnosis { Diagnosis }
import ./experiment { Setup }
import ./findings { Findings }
import ./measures { highest, lowest }
import ./placement { Placement }
import ./plot
import ./report { describe, ranking_key, ranking_table, verdict }
import ./ring { blow_up_limit }
import ./schemes { Scheme }
import ./wavelengths
import ./wording { amount_of, number, paragraph, percent }

pub fn write(setup: Setup, entrants: [Scheme], is_brief: Bool) -> Text {
  // The ranking is that of the one comparison, and the report has it whole.
  claim comparison.compare.calls.size <= 1
  claim before ranking_table(shown) {
    last comparison.compare returned found and identical(found, shown)
  }

  claim any ranking_table(_) returned table { result.contains(table) }

  diagnoses = comparison.compare(setup, entrants)
  var parts: List<Text> = [paragraph("", describe(setup))]
  if not is_brief {
    parts.append(parallel.map(diagnoses, entry => details(setup, entry)))
  }

  spec table_at = parts.size
  parts.push(ranking_table(diagnoses))
  if not is_brief { parts.push(paragraph("", ranking_key)) }
  proof joining_keeps(parts, table_at)
  parts.join("\n")
}

// Shows what became of one scheme.
fn details(setup: Setup, diagnosis: Diagnosis) -> Text {
  claim result.starts_with("== {diagnosis.scheme.name}: {verdict(diagnosis)} ==\n")

  Diagnosis { scheme, run, exact, growth, outcome } = diagnosis
  steps = run.steps_taken.with_noun("step")
  lines = match outcome {
    :finished(found) => measurement_lines(found, run.values, exact)
    :blew_up => paragraph(
      "Stopped:   ",
      "after {steps} of {setup.steps.with_commas()}, when a value passed {blow_up_limit} times the "
        + "shape's height.",
    )
  }

  [
    "== {scheme.name}: {verdict(diagnosis)} ==\n"
      + paragraph("Weights, left to right: ", scheme.weights.map(each => number(each)).join(", ")),
    "After {steps} (* the scheme, . the exact shape):\n" + plot.draw(run.values, exact),
    lines + paragraph("Stability: ", wavelengths.stability(setup, scheme, growth)),
    wavelengths.table(setup, scheme.weights, run.steps_taken),
  ].join("\n")
}

fn measurement_lines(found: Findings, values: [F64], exact: [F64]) -> Text {
  kept = "keeps {percent(found.energy_kept)} of the wave's energy"
  peak = "Its peak is {number(highest(values), 3)}, and should be {number(highest(exact), 3)}."
  smearing = if found.smears() {
    "YES. It only {kept}. {peak}"
  } else if found.has_excused_loss() {
    "no. It {kept}. The exact shape keeps {percent(found.exact_energy_kept)}."
  } else {
    "no. It {kept}."
  }

  spans = "Its values go {span(values)}, and should go {span(exact)}."
  paragraph("Smearing:  ", smearing)
    + paragraph("Ripples:   ", ripples_line(found, spans))
    + paragraph("Lag:       ", lag_line(found.placement))
}

fn ripples_line(found: Findings, spans: Str) -> Text {
  claim result.starts_with("no") == not (found.overshoots or found.false_crests > 0)

  if found.false_crests > 0 {
    "YES. It has {found.false_crests.with_noun("false crest")}. {spans}"
  } else if found.ripples() {
    "YES. It overshoots. {spans}"
  } else if found.overshoots {
    "perhaps. It overshoots, but growth alone can do that. {spans}"
  } else {
    "no. It has no false crests."
  }
}

fn lag_line(place: Placement) -> Text {
  claim if result.ends_with("ahead.") or result.starts_with("YES, in reverse") {
    place.is_said_ahead()
  }

  claim if result.ends_with("behind.") { place.is_said_behind() }

  untold = "can't be told. The wave is too faint or too spread out."
  match place {
    :untold | :lost_by_weights(none) => untold
    :lost_by_weights(some(cells)) => "{untold} Its weights would put it {offset(cells)}."
    :followed(cells) | :lost_by_center(cells) => if place.lags() {
      "YES. The wave's center is {offset(cells)}."
    } else if place.leads() {
      "YES, in reverse. The wave's center is {offset(cells)}."
    } else if placement.is_noticeable(cells) {
      "no. The wave's center is only {offset(cells)}."
    } else {
      "no. The wave's center is in the right place."
    }
  }
}

fn offset(cells_behind: F64) -> Text {
  gap = amount_of(cells_behind.abs().round_to(2), "cell")
  "{gap} {if cells_behind < 0.0 { "ahead" } else { "behind" }}"
}

fn span(values: [F64]) -> Text {
  "from {number(lowest(values).round_to(3))} to {number(highest(values).round_to(3))}"
}

proof fn joining_keeps(parts: [Text], at: Size) {
  require at < parts.size
  claim parts.join("\n").contains(parts[at])
}
