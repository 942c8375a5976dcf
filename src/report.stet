// Writes what the plain report and the refined one share: the opening, verdicts and the ranking.
import unicode
import ./diagnosis { Diagnosis }
import ./experiment { Setup }
import ./ordering { has_each_once }
import ./ranking { rank }
import ./wording { amount_of, percent }

pub const ranking_key = "The error is the root-mean-square difference from the exact shape, as a "
  + "share of that shape's own size. A scheme gets no rank if it's unstable or lost."

// Returns the sentences that open a report.
pub fn describe(setup: Setup) -> Text {
  distance = setup.distance(setup.steps).abs()
  stride = setup.time_step.abs()
  pace = "{stride} {if stride == 1.0 { "cell" } else { "cells" }}"
  side = if setup.time_step < 0.0 { "left" } else { "right" }
  "A {setup.shape.name} on a ring of {setup.cells.with_noun("cell")} moves {pace} to the {side} "
    + "in each step. In {setup.steps.with_noun("step")} it should travel "
    + "{amount_of(distance, "cell")}, or {amount_of(distance / F64(setup.cells), "lap")}."
}

// Lists the ranked schemes from the best, and then the others in the order that they were given.
pub fn ranking_table(diagnoses: [Diagnosis]) -> Text {
  claim before unicode.format_table(rows, _) { is_ranking(rows, diagnoses) }
  claim unicode.format_table returned result

  var rows: List<List<Text>> = [["rank", "scheme", "error", "verdict"]]
  for at in listing_order(diagnoses) { rows.push(ranking_row(diagnoses[at], diagnoses)) }
  unicode.format_table(rows, [:right, :left, :right, :left])
}

// Below the headings, each scheme is shown once, beside its own rank, error and verdict.
spec fn is_ranking(rows: [List<Text>], all: [Diagnosis]) -> Bool {
  rows.size == all.size + 1
    and every line, at in listing_order(all) { shows(rows[line + 1], all[at], all) }
}

// Sorting the diagnoses themselves would copy their rings.
fn listing_order(diagnoses: [Diagnosis]) -> List<Int> {
  claim result.size == diagnoses.size and has_each_once(result)
  claim every later in 0..result.size {
    every earlier in 0..later { is_listed_before(diagnoses, result[earlier], result[later]) }
  }

  ranks = diagnoses.map(entry => rank(entry, diagnoses))
  ordering.sorted_places(ranks.map(place => place else diagnoses.size + 2))
}

spec fn is_listed_before(all: [Diagnosis], upper: Int, lower: Int) -> Bool {
  require 0 <= upper < all.size, 0 <= lower < all.size

  match (rank(all[upper], all), rank(all[lower], all)) {
    (some(high), some(low)) => high < low or (high == low and upper < lower)
    (some(_), none) => true
    (none, some(_)) => false
    (none, none) => upper < lower
  }
}

spec fn shows(row: [Text], entry: Diagnosis, all: [Diagnosis]) -> Bool {
  row.size == 4
    and (if rank(entry, all) is some(place) {
      row[0] == signed_decimal(place)
    } else {
      row[0] == "-"
    })
    and row[1] == entry.scheme.name
    and (if entry.outcome is :finished(found) {
      row[2] == percent(found.error)
    } else {
      row[2] == "-"
    })
    and row[3] == verdict(entry)
}

fn ranking_row(entry: Diagnosis, all: [Diagnosis]) -> List<Text> {
  claim shows(result, entry, all)

  shown_rank = if rank(entry, all) is some(place) { "{place}" } else { "-" }
  [shown_rank, entry.scheme.name, shown_error(entry), verdict(entry)]
}

pub fn shown_error(entry: Diagnosis) -> Text {
  if entry.outcome is :finished(found) { percent(found.error) } else { "-" }
}

pub fn verdict(diagnosis: Diagnosis) -> Text {
  claim (result == "exact") == (diagnosis.verdict() is :exact)
  claim (result == "accurate") == (diagnosis.verdict() is :accurate)
  claim if diagnosis.verdict() is :unstable { result.starts_with("UNSTABLE") }
  claim if diagnosis.verdict() is :blew_up {
    result == "BLEW UP, stopped at step {diagnosis.run.steps_taken.with_commas()}"
  }

  match diagnosis.verdict() {
    :blew_up => "BLEW UP, stopped at step {diagnosis.run.steps_taken.with_commas()}"
    :unstable => "UNSTABLE, but hasn't blown up yet"
    :lost => "LOST, half a lap or more out of place"
    :exact => "exact"
    :accurate => "accurate"
    :faulty(faults) => faults.map(fault => fault.name).join(", ")
    :distorted => "distorted"
  }
}
