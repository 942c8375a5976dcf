// Writes what the student reads.
import unicode
import ./diagnosis { Diagnosis }
import ./experiment { Setup }
import ./plot
import ./wording { amount_of, number, paragraph, percent }

pub fn introduction(setup: Setup) -> Text {
  distance = setup.distance(setup.steps)
  pace = "{setup.time_step} {if setup.time_step == 1.0 { "cell" } else { "cells" }}"
  paragraph(
    "",
    "A {setup.shape.name} on a ring of {setup.cells.with_noun("cell")} moves {pace} to the right "
      + "in each step. In {setup.steps.with_noun("step")} it should travel "
      + "{amount_of(distance, "cell")}, or {amount_of(distance / F64(setup.cells), "lap")}.",
  )
}

// Shows what became of one scheme.
pub fn details(diagnosis: Diagnosis) -> Text {
  Diagnosis { scheme, run, exact, .. } = diagnosis
  [
    "== {scheme.name}: {verdict(diagnosis)} ==\n",
    paragraph("Weights, left to right: ", scheme.weights.map(weight => number(weight)).join(", ")),
    "\nAfter {run.steps_taken.with_noun("step")} (* the scheme, . the exact shape):\n",
    plot.draw(run.values, exact),
  ].join("")
}

// Lists the ranked schemes from the best, and then the others in the order that they were given.
pub fn ranking(diagnoses: [Diagnosis]) -> Text {
  var rows: List<List<Text>> = [["rank", "scheme", "error", "verdict"]]
  for diagnosis in diagnoses.sorted_by(entry => entry.rank(diagnoses) else Int.max_value()) {
    rank = if diagnosis.rank(diagnoses) is some(place) { "{place}" } else { "-" }
    error = if diagnosis.outcome is :finished(findings) { percent(findings.error) } else { "-" }
    rows.push([rank, diagnosis.scheme.name, error, verdict(diagnosis)])
  }

  unicode.format_table(rows, [:right, :left, :right, :left])
}

fn verdict(diagnosis: Diagnosis) -> Text {
  match diagnosis.outcome {
    :blew_up => "BLEW UP, stopped at step {diagnosis.run.steps_taken.with_commas()}"
    :finished(_) if diagnosis.growth is not none => "UNSTABLE, but hasn't blown up yet"
    :finished(findings) => if findings.is_exact { "exact" } else { "finished" }
  }
}
