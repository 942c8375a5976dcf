// The wavelab command: reads the options, and prints the report.
import cli
import ./shapes { Cells, Shape }

// Moves a shape round a ring with several numerical schemes, and shows which
// ones smear it, add ripples, lag behind or blow up.
data Options {
  shape: Shape = :square,  // the starting shape
  cells: Cells = 64,       // how many cells the ring has
}

Options is cli.Cli { shape as "--shape" }

fn main() -> u8 {
  options = cli.read<Options>("wavelab") catch e { return cli.report(e) }
  Console.print("{options.shape.start(options.cells)}")
  0
}
