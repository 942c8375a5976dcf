// Waves that are half a lap or more out of place, by their center or by their weights.
import server/scenarios
import /src/main { with_tool }
import ./helpers { expect_report, saved, words_for }

test "a wave that's exactly half a lap out is lost on every ring" with scenarios {
  expect_report(
    "--brief --shape sine -c 0.25 --cells 100 --steps 40 --refine 3 back=0,0,1",
    saved("lost/half_a_lap"),
  )
}

test "a spike that's copied to exactly half a lap behind is lost" with scenarios {
  with_tool(() => {
    expect words_for("--shape spike -c 0.6 --steps 20 back=0,0,1").contains("== back: LOST,")
  })
}

test "a scheme that's written backward is lost, though its wave is faint" with scenarios {
  expected = """
    A packet on a ring of 64 cells moves 0.5 cells to the right in each step. In
    128 steps it should travel 64 cells, or 1 lap.

    rank  scheme         error  verdict
       1  upwind         99.9%  smears
       2  lax-wendroff  122.4%  smears, lags
       -  back           99.9%  LOST, half a lap or more out of place

    """
  expect_report("--brief --shape packet upwind back=0,1-c,c lax-wendroff", expected)
}

test "a spike that went backward is lost on a large ring" with scenarios {
  expected = """
    A spike on a ring of 4,000 cells moves 0.5 cells to the right in each step. In
    8,000 steps it should travel 4000 cells, or 1 lap.

    rank  scheme  error  verdict
       1  upwind  99.4%  smears
       -  back    99.4%  LOST, half a lap or more out of place

    """
  expect_report("--brief --shape spike --cells 4000 upwind back=0,1-c,c", expected)
}

test "a faint wave that went right instead of left is lost" with scenarios {
  expect_report(
    "--brief --shape packet -c -0.4 lax-friedrichs left=0,0.6,0.4 right=0.4,0.6,0",
    saved("leftward/packet"),
  )
}

test "a faint wave is ranked if its weights put it under half a lap out" with scenarios {
  expected = """
    A packet on a ring of 64 cells moves 0.5 cells to the right in each step. In
    63 steps it should travel 31.5 cells, or 0.49 laps.

    rank  scheme   error  verdict
       1  fast    100.0%  smears
       2  blur    100.0%  smears

    """
  expect_report("--brief --shape packet --steps 63 blur=0.25,0.5,0.25 fast=0.9,0,0", expected)
}

test "a faint wave is lost at half a lap, but not for fading or vanishing" with scenarios {
  expected = """
    A packet on a ring of 64 cells moves 0.5 cells to the right in each step. In
    64 steps it should travel 32 cells, or 0.5 laps.

    rank  scheme    error  verdict
       1  faded    100.0%  smears
       2  nothing  100.0%  smears
       -  blur     100.0%  LOST, half a lap or more out of place

    """
  expect_report(
    "--brief --shape packet --steps 64 blur=0.25,0.5,0.25 faded=0.9*c,0.9*(1-c),0 nothing=0",
    expected,
  )
}

test "rounding doesn't rank a faint wave that's exactly half a lap out" with scenarios {
  with_tool(() => {
    expect words_for("-c 0.9 --steps 320 fast=0.9,0,0").contains("== fast: LOST,")
    expect words_for("-c 0.9000000001 --steps 320 fast=0.9,0,0").contains("== fast: smears ==")
  })
}

test "a wave that's exactly half a lap out is listed below the ranked ones" with scenarios {
  expect_report("--brief -c 0.9 --steps 320 fast=0.9,0,0 upwind", saved("lost/rounded_half_lap"))
}

test "a lost wave's Lag line says where its weights would put it" with scenarios {
  (arguments, expected) = each(
    ("--shape packet back=0,1-c,c", saved("lost/faint_behind")),
    ("--steps 64 fast=0.9,0,0", saved("lost/faint_ahead")),
  )
  expect_report(arguments, expected)
}

test "a wave is still lost if its speeds rule out the distance, which isn't given" with scenarios {
  expect_report(
    "--shape sine --cells 8 -c 0.49 --steps 500 near=0.375,0.75,-0.125",
    saved("lost/no_distance"),
  )
}

test "only weights that are half a lap out add to the Lag line, stable or not" with scenarios {
  untold = "Lag: can't be told. The wave is too faint or too spread out."
  with_tool(() => {
    expect words_for("--steps 63 fast=0.9,0,0").contains("{untold} Stability:")
    unstable = words_for("--shape packet back=0,0.5,0.51")
    expect unstable.contains("== back: UNSTABLE, but hasn't blown up yet ==")
    expect unstable.contains("{untold} Its weights would put it 128.63 cells behind. Stability:")
  })
}
