// The wavelab command: reads the options, and prints the report.
import cli
import io
import system
import ./catalog
import ./choices { Request }
import ./doubling { Doublings }
import ./experiment { TimeStep }
import ./plain_report
import ./refined_report
import ./shapes { Shape }

type CellCount = Int where 8 <= it
type Laps = F64 where it > 0.0 and it.is_finite(), "has to be a number above 0"

// Moves a shape round a ring with several numerical schemes, and shows which
// ones smear it, add ripples, lag behind or blow up.
//
// Your own weights go from left to right, with the cell's own in the middle.
// They may be formulas in the time step c, as in:
//
//   wavelab --shape bell -c 0.8 upwind 'mine=c*(c+1)/2, 1-c^2, c*(c-1)/2'
//
// A negative time step sends the wave to the left. The classic schemes turn
// round with it. Your own weights don't, and c in them keeps its sign:
//
//   wavelab -c -0.5 upwind 'mine=0, 1+c, -c'
//
// To see whether more cells would cure each scheme's error, and how fast:
//
//   wavelab --shape bell --refine 3 upwind lax-wendroff
data Options {
  schemes: List<Text>,        // a classic scheme, or your own as NAME=WEIGHTS
  shape: Shape = :square,     // the starting shape
  cells: CellCount = 64,      // how many cells the ring has
  time_step: TimeStep = 0.5,  // how many cells the wave moves in a step, to the left if negative
  steps: Size?,               // how many steps to take
  laps: Laps?,                // or how many times to go round (default: 1)
  refine: Doublings?,         // then run on N more rings, doubling the cells and steps each time
  brief: Bool,                // print only the ranking, and the tables of --refine
  list: Bool,                 // describe the shapes and the classic schemes
} where steps is none or laps is none, "give --steps or --laps, but not both"

Options is cli.Cli {
  schemes as "SCHEME", shape as "--shape", time_step as "-c --time-step C"
}

fn Options.request(self) -> Request {
  Request { shape: @shape, cells: @cells, time_step: @time_step, steps: @steps, laps: @laps }
}

fn Options.output(self) -> Text {
  if @list { return catalog.write() }
  if @refine is some(doublings) {
    setups = doubling.ring_setups(@request(), doublings)

    // Weights that fit the first ring fit the finer ones too.
    refined_report.write(setups, choices.read_all(@schemes, setups[0]), is_brief: @brief)
  } else {
    setup = @request().setup()
    plain_report.write(setup, choices.read_all(@schemes, setup), is_brief: @brief)
  }
}

fn main() -> u8 {
  options = cli.read<Options>("wavelab") catch e { return cli.report(e) }
  text = options.output() catch refusal {
    return io.report(2, "wavelab: {system.unquoted_line(refusal.message)}")
  }

  io.with_stdout(add => add(text)) catch e { return io.report(1, "wavelab: output was lost: {e}") }
  0
}
