// --refine: its tables, its Converges line, its plot and its refusals.
import server/scenarios { run_command }
import /src/main { with_tool }
import /src/refined_report
import /src/schemes { Classic }
import /src/shapes { Shape }
import ./helpers { expect_report, refused, saved, table_in, words_for }

fn rows_in(output: Str, name: Str) -> List<List<Text>> {
  table_in(output.cut_text("== {name} ==\n").1 else panic("each scheme has a block"))
}

type FirstRing = Int where 32 <= it <= 50
type FirstSteps = Int where 1 <= it <= 80
type Tenths = Int where 1 <= it <= 12

test "the rows and the ranking are a plain run's, and an unranked run gives no order" (
  shape: Shape,
  classic: Classic,
  cells: FirstRing,
  steps: FirstSteps,
  tenths: Tenths,
) with scenarios {
  if shape is :spike { return }
  time_step = each(1.0, -1.0) * F64(tenths) / 10.0
  common = "--brief --shape {shape.name} -c {time_step} {classic.title} slow=0.3,0.7,0"
  with_tool(() => {
    refined = run_command("{common} --cells {cells} --steps {steps} --refine 2").stdout
    for ring, scale in [1, 2, 4] {
      plain = run_command("{common} --cells {scale * cells} --steps {scale * steps}").stdout
      ranking = plain.cut_text("\n\n").1 else panic("there's a ranking")
      for words in table_in(ranking) {
        rows = rows_in(refined, words[1])
        row = rows[ring]
        expect row[..3] == ["{scale * cells}", "{scale * steps}", words[2]]
        expect row[4..] == words[3..]
        if words[0] == "-" {
          expect rows[ring..].first_items(2).all(near => near[3] == "-")
        }
      }

      if ring == 2 {
        expect refined.ends_with("\n\nOn {4 * cells} cells:\n{ranking}")
      }
    }
  })
}

test "laps are rounded to steps on the first ring alone" with scenarios {
  with_tool(() => {
    output = run_command("-c 0.9 --refine 4 upwind").stdout
    expect rows_in(output, "upwind").map(row => row[1]) == ["71", "142", "284", "568", "1,136"]
  })
}

test "orders come from errors that haven't been rounded" with scenarios {
  with_tool(() => {
    output = run_command("--shape sine -c 0.9 --refine 3 fromm").stdout
    expect rows_in(output, "fromm").map(row => row[3]) == ["-", "2.01", "2.00", "2.00"]
  })
}

test "finer rings cure a bell's error, and Lax-Wendroff's faster than upwind's" with scenarios {
  expect_report("--brief --shape bell --refine 2 upwind lax-wendroff", saved("refined/bell"))
}

test "a sine shows the order of a classic scheme, and of a student's" with scenarios {
  third = "third=c*(c^2-1)/6,c*(c+1)*(2-c)/2,(1-c^2)*(2-c)/2,c*(c-1)*(2-c)/6,0"
  expect_report("--brief --shape sine -c 0.9 --refine 4 fromm {third}", saved("refined/sine"))
}

test "an order is negative while the error still rises" with scenarios {
  expect_report(
    "--brief --shape packet -c 0.8 --laps 6 --refine 2 lax-wendroff",
    saved("refined/packet"),
  )
}

test "a blow-up stops only its own run, and a square hides the order" with scenarios {
  expect_report("--brief --refine 2 centered upwind fromm", saved("refined/square"))
}

test "a scheme that's exact on every ring converges, and an unstable one doesn't" with scenarios {
  expect_report(
    "--brief --shape triangle -c 1 --steps 5 --refine 2 upwind centered",
    saved("refined/triangle"),
  )
}

test "weights with the wrong sum or speed don't converge" with scenarios {
  expect_report(
    "--brief --shape bell --refine 2 slow=0.48,0.52,0 leaky=0.5,0.499,0 still=1",
    saved("refined/wrong_weights"),
  )
}

test "weights that make long waves grow don't converge, though every ring is stable"
    with scenarios {
  expect_report(
    "--brief --shape sine --cells 16 -c 0.25 --refine 2 lw=0.1562,0.9376,-0.0938 "
      + "safe=0.1563,0.9374,-0.0937 lax-wendroff",
    saved("refined/rounded_weights"),
  )
}

test "the highest order is 10 or more, and a long Converges line is wrapped" with scenarios {
  expected = """
    Converges: yes. Its weights have order 10 or more. Try a smooth shape to see
               that.
    """
  shape = each("square", "triangle")
  with_tool(() => {
    output = run_command("--shape {shape} -c 1 --refine 1 near=1-1e-12,0,0").stdout
    expect output.contains(expected)
  })
}

test "advice is given if the last order is over 0.2 short, before it is rounded" with scenarios {
  with_tool(() => {
    expect words_for("--brief --shape bell --cells 63 --refine 1 lax-wendroff")
      .contains("1.80 lags Converges: yes. Its weights have order 2. On 126")
    expect words_for("--brief --shape bell --cells 62 --refine 1 lax-wendroff")
      .contains("1.80 lags Converges: yes. Its weights have order 2. Try finer rings")
  })
}

test "the whole refined report, with its plot and its key" with scenarios {
  expect_report("--shape bell --refine 3", saved("refined/whole"))
}

test "a scheme that's unstable or stopped on each ring isn't plotted" with scenarios {
  expect_report("--shape bell --refine 2 upwind lax-wendroff centered", saved("refined/unstable"))
}

test "the plot is left out if each run is exact, lost, unstable or stopped" with scenarios {
  arguments = "-c 1 --refine 1 upwind still=1 slight=1.001,0,0 downwind"
  with_tool(() => {
    brief = run_command("--brief {arguments}").stdout
    expect run_command(arguments).stdout == "{brief}\n{refined_report.key()}"
  })
}

test "refining is refused if the rings couldn't be compared" with scenarios {
  differs = "which would be a different shape on each ring"
  with_tool(() => {
    expect run_command("--shape spike --refine 2 upwind")
      == refused("--refine can't use a spike, {differs}")
    expect run_command("--shape packet --cells 31 --refine 1")
      == refused("--refine can't use a packet on under 32 cells, {differs}")
    expect run_command("--shape packet --cells 32 --refine 1").exit_code == 0
    expect run_command("--steps 0 --refine 1")
      == refused("--refine can't use --steps 0, which leaves no error to compare")
    for doublings in [-1, 0, 11] {
      result = run_command("--refine {doublings} upwind")
      expect result.exit_code == 2 and result.stdout == "" and result.stderr.contains("--refine")
    }
  })
}

// Each first ring would outlast the test, or not fit in memory, if it were run.
test "refining is refused before any run, if a plain run on the last ring would be" with scenarios {
  (arguments, reason) = each(
    ("-c 1 --steps 9000000000000", "the wave would travel too far to say which cell it's in"),
    ("-c 0.001 --steps 100000000000000", "that would take too many steps to count"),
    ("--cells 100000000000000 --steps 1", "no computer has room for so many cells"),
  )
  with_tool(() => {
    expect run_command("{arguments} --refine 10 upwind")
      == refused("--refine 10 is too many doublings: {reason}")
  })
}

test "refining is refused if the weights only fit the finer rings" with scenarios {
  with_tool(() => {
    expect run_command("--cells 8 --refine 1 wide=0,0,0,c,1-c,0,0,0,0")
      == refused("wide: it has 9 weights, but the ring has only 8 cells")
  })
}
