// The wavelab command: reads the options, and prints the report.
import cli
import io
import parallel
import system
import ./choices { Refusal }
import ./diagnosis
import ./experiment { Setup, TimeStep }
import ./report
import ./shapes { Cells, Shape }

type CellCount = Int where 8 <= it
type Laps = F64 where it > 0.0 and it.is_finite(), "has to be a number above 0"

// Moves a shape round a ring with several numerical schemes, and shows which
// ones smear it, add ripples, lag behind or blow up.
//
// Your own weights go from left to right, with the cell's own in the middle.
// They may be formulas in the time step c, as in:
//
//   wavelab --shape bell -c 0.8 upwind 'mine=c*(c+1)/2, 1-c^2, c*(c-1)/2'
data Options {
  schemes: List<Text>,        // a classic scheme, or your own as NAME=WEIGHTS
  shape: Shape = :square,     // the starting shape
  cells: CellCount = 64,      // how many cells the ring has
  time_step: TimeStep = 0.5,  // how many cells the wave moves in a step
  steps: Size?,               // how many steps to take
  laps: Laps?,                // or how many times to go round (default: 1)
  brief: Bool,                // print only the ranking
  list: Bool,                 // describe the shapes and the classic schemes
} where steps is none or laps is none, "give --steps or --laps, but not both"

Options is cli.Cli {
  schemes as "SCHEME", shape as "--shape", time_step as "-c --time-step C"
}

fn Options.setup(self) -> Setup {
  cells = Cells.of(@cells) else fail Refusal { message: "no computer has room for so many cells" }
  counted = @steps else experiment.steps_for_laps(@laps else 1.0, cells, @time_step)
  steps = counted else fail Refusal { message: "that would take too many steps to count" }
  if not experiment.is_within_reach(@time_step, steps) {
    fail Refusal { message: "the wave would travel too far to say which cell it's in" }
  }

  Setup { shape: @shape, cells, time_step: @time_step, steps }
}

fn Options.report(self) -> Text {
  // The ranking is that of the one comparison, and the report has it whole.
  claim diagnosis.compare.calls.size <= 1
  claim before report.ranking(shown) {
    last diagnosis.compare returned found and identical(found, shown)
  }

  claim if succeeds and not @list {
    any report.ranking(_) returned table { result.contains(table) }
  }

  if @list { return report.catalog() }
  setup = @setup()
  diagnoses = diagnosis.compare(setup, choices.read_all(@schemes, setup))
  var parts: List<Text> = [report.introduction(setup)]
  if not @brief {
    parts.append(parallel.map(diagnoses, entry => report.details(setup, entry)))
  }

  spec table_at = parts.size
  parts.push(report.ranking(diagnoses))
  if not @brief { parts.push(report.ranking_key()) }
  proof joining_keeps(parts, table_at)
  parts.join("\n")
}

proof fn joining_keeps(parts: [Text], at: Size) {
  require at < parts.size
  claim parts.join("\n").contains(parts[at])
}

fn main() -> u8 {
  options = cli.read<Options>("wavelab") catch e { return cli.report(e) }
  text = options.report() catch refusal {
    return io.report(2, "wavelab: {system.unquoted_line(refusal.message)}")
  }

  io.with_stdout(add => add(text)) catch e { return io.report(1, "wavelab: output was lost: {e}") }
  0
}
