// The Smearing line, and the verdict "smears".
import server/scenarios
import /src/main { with_tool }
import ./helpers { expect_report, saved, words_for }

test "a loss of exactly 5% smears" with scenarios {
  arguments =
    each("--cells 20 -c 1.5 beam-warming", "--shape spike --cells 40 -c 0.95 lax-friedrichs")
  with_tool(() => {
    expect words_for("--steps 1 {arguments}").contains("YES. It only keeps 95.0%")
  })
}

test "the verdict counts a loss of exactly 5% too" with scenarios {
  expect_report(
    "--brief --shape spike --cells 40 -c 0.95 --steps 1 lax-friedrichs",
    saved("smearing/five_percent"),
  )
}

test "smearing doesn't come and go with where the exact shape ends" with scenarios {
  steps = each(50, 51, 52)
  with_tool(() => {
    expect words_for("--steps {steps} lax-wendroff").contains("Smearing: YES. It only keeps 92.7%")
  })
}

test "a shape that ends between cells is measured against its start" with scenarios {
  (arguments, expected) = each(
    ("-c 0.95 lax-wendroff beam-warming", saved("smearing/square_between_cells")),
    ("--shape spike --steps 1 upwind still=1 lax-wendroff", saved("smearing/spike_between_cells")),
  )
  expect_report(arguments, expected)
}
