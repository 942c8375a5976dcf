// The ranking that ends each report.
import server/scenarios { CommandResult, run_command }
import /src/main { with_tool }
import /src/schemes { Classic }
import /src/shapes { Shape }
import ./helpers { table_in }

test "upwind at one cell per step is exact, and a blow-up goes unranked" with scenarios {
  expected = """
    A square on a ring of 64 cells moves 1 cell to the right in each step. In 37
    steps it should travel 37 cells, or 0.58 laps.

    rank  scheme    error  verdict
       1  upwind       0%  exact
       -  downwind      -  BLEW UP, stopped at step 4

    """
  with_tool(() => {
    expect run_command("downwind upwind -c 1 --steps 37 --brief")
      == CommandResult { stdout: expected }
  })
}

test "a student's copy of a classic scheme does just as well" with scenarios {
  with_tool(() => {
    expect run_command("upwind mine=c,1-c,0 still=1 --brief").stdout.lines()[3..] == [
      "rank  scheme  error  verdict",
      "   1  upwind  40.0%  smears",
      "   1  mine    40.0%  smears",
      "   -  still      0%  LOST, half a lap or more out of place",
    ]
  })
}

fn ranking_for(arguments: Str) -> List<List<Text>> {
  table_in(run_command("--brief --cells 16 {arguments}").stdout)
}

test "a scheme's error and verdict don't depend on its rivals, or on their order" (
  shape: Shape,
  picks: [Classic; 4],
  tenths: u8,
) with scenarios {
  var names = List<Text>()
  for classic in picks { names.push_unique(classic.title) }
  conditions = "--shape {shape.name} -c {F64(3 + tenths % 12) / 10.0}"
  with_tool(() => {
    rows = ranking_for("{conditions} {names.join(" ")}")
    expect rows.map(row => row[1]).sorted() == names.sorted()
    expect rows.map(row => row[0].to_int() else Int.max_value()).is_sorted()
    for row in rows {
      alone = ranking_for("{conditions} {row[1]}")[0]
      expect alone[1..] == row[1..]
      expect alone[0] == if row[0] == "-" { "-" } else { "1" }
    }
  })
}
