// The Lag line, and the verdicts "lags" and "leads".
import server/scenarios
import /src/main { with_tool }
import ./helpers { expect_report, saved, words_for }

test "a wave that's exactly a quarter of a cell out has reached that limit" with scenarios {
  expect_report(
    "--brief --shape sine -c 0.25 --cells 50 --steps 1 still=1 half=0.5,0.5,0 near=0.001,0.999,0",
    saved("lag/quarter_of_a_cell"),
  )
}

test "a wave is faint with under 1% of the energy that it started with" with scenarios {
  with_tool(() => {
    expect words_for("--shape spike --steps 1 dim=0.099").contains("Lag: can't be told.")
    expect words_for("--shape spike --steps 1 dim=0.101").contains("Lag: YES.")
  })
}

test "a misshapen wave isn't followed to a side where its speeds can't take it" with scenarios {
  (arguments, expected) = each(
    ("--shape bell --cells 32 -c -0.1 --laps 15 lax-wendroff", saved("lag/slow_bell")),
    ("--brief --shape bell --cells 32 -c 0.9 --steps 4800 beam-warming", saved("lag/fast_bell")),
  )
  expect_report(arguments, expected)
}

test "a slow wave isn't put ahead by its center, or by its weights" with scenarios {
  // The student's weights drift at 0.5, but the ring's longest wave only moves 0.464 cells a step.
  (arguments, verdict) = each(
    ("-c 0.1 centered", "UNSTABLE"),
    ("--shape sine --cells 8 -c 0.49 --steps 500 near=0.375,0.75,-0.125", "LOST"),
  )
  with_tool(() => {
    words = words_for(arguments)
    expect words.contains(": {verdict},") and words.contains("or too spread out. Stability:")
  })
}
