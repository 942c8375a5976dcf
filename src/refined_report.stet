// Writes the report of --refine: a table for each scheme, a plot, and the finest ring's ranking.
import unicode
import ./error_plot { Series }
import ./experiment { Setup }
import ./refinement { Study }
import ./report { describe, ranking_key, ranking_table, shown_error, verdict }
import ./schemes { Scheme, max_order }
import ./wording { paragraph, percent, two_decimals }

const order_key = "A row's order is log2 of the error above it divided by its own. So doubling the "
  + "cells halves the error at order 1, and quarters it at order 2. A run gives no order or "
  + "plotted point unless it has a rank, and an error above rounding."

pub fn write(setups: [Setup], entrants: [Scheme], is_brief: Bool) -> Text {
  study = refinement.study(setups, entrants)
  finest = study.finest()
  cells = finest.setup.cells.with_noun("cell")
  opening = "{describe(setups[0])} The cells and steps are then doubled, up to {cells}."
  var parts: List<Text> = [paragraph("", opening)]
  for entrant in 0..entrants.size { parts.push(details(study, entrant)) }
  if not is_brief and plot(study) is some(picture) { parts.push(picture) }
  parts.push("On {cells}:\n{ranking_table(finest.diagnoses)}")
  if not is_brief { parts.push(key()) }
  parts.join("\n")
}

pub fn key() -> Text { paragraph("", "{ranking_key} {order_key}") }

// Shows what became of one scheme on each ring.
fn details(study: Study, entrant: Size) -> Text {
  claim before unicode.format_table(table, _) {
    table.size == study.trials.size + 1
      and every ring in 0..study.trials.size { shows_ring(table[ring + 1], study, ring, entrant) }
  }

  var rows: List<List<Text>> = [["cells", "steps", "error", "order", "verdict"]]
  for ring in 0..study.trials.size { rows.push(ring_row(study, ring, entrant)) }
  "== {study.finest().diagnoses[entrant].scheme.name} ==\n"
    + unicode.format_table(rows, [:right, :right, :right, :right, :left])
    + paragraph("Converges: ", convergence(study, entrant))
}

// The row has its own ring's error and verdict. It has no order unless both runs have a rank.
spec fn shows_ring(row: [Text], study: Study, ring: Size, entrant: Size) -> Bool {
  trial = study.trials.get(ring) else return false
  entry = trial.diagnoses.get(entrant) else return false
  row.size == 5
    and row[0] == trial.setup.cells.with_commas()
    and row[1] == trial.setup.steps.with_commas()
    and (if entry.outcome is :finished(found) {
      row[2] == percent(found.error)
    } else {
      row[2] == "-"
    })
    and (row[3] == "-"
      or (ring > 0 and study.trials[ring - 1].has_rank(entrant) and trial.has_rank(entrant)))
    and row[4] == verdict(entry)
}

fn ring_row(study: Study, ring: Size, entrant: Size) -> List<Text> {
  claim shows_ring(result, study, ring, entrant)

  setup = study.trials[ring].setup
  entry = study.trials[ring].diagnoses[entrant]
  order = if study.order(ring, entrant) is some(found) { two_decimals(found) } else { "-" }
  [setup.cells.with_commas(), setup.steps.with_commas(), shown_error(entry), order, verdict(entry)]
}

fn convergence(study: Study, entrant: Size) -> Text {
  match study.convergence(entrant) {
    :unstable => "NO. It's unstable."
    :wrong_sum => "NO. Its weights don't add up to 1."
    :wrong_speed => "NO. Its weights move the wave at the wrong speed."
    :long_waves_grow => "NO. Its weights make long waves grow."
    :exact => "yes. It's exact on every ring."
    :order(order) => {
      or_more = if order == max_order { " or more" } else { "" }
      answer = "yes. Its weights have order {order}{or_more}."
      if not study.shows_lower_order(entrant, order) { return answer }
      has_corners = study.finest().setup.shape is :square | :triangle
      "{answer} Try {if has_corners { "a smooth shape" } else { "finer rings" }} to see that."
    }
  }
}

// Plots the runs that count, if there are any.
fn plot(study: Study) -> Text? {
  claim before error_plot.draw(_, plotted) {
    every entrant, series in plotted {
      series.errors.size == study.trials.size and every ring, error in series.errors {
        error is none or study.trials[ring].has_rank(entrant)
      }
    }
  }

  entries = study.finest().diagnoses
  all = List.filled_by(entries.size, entrant => Series {
    name: entries[entrant].scheme.name,
    errors: study.trials.map(trial => trial.counted_error(entrant)),
  })

  error_plot.draw(study.trials.map(trial => Int(trial.setup.cells)), all)
}
