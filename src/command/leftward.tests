// Time steps below 0.
import server/scenarios
import ./helpers { expect_report, saved }

test "a negative time step sends the wave to the left" with scenarios {
  expect_report("--brief -c -0.5 lax-friedrichs lax-wendroff centered", saved("leftward/square"))
}

test "at one cell per step to the left, the schemes that turn round are exact" with scenarios {
  expect_report(
    "--brief --shape packet --cells 131 -c -1 --steps 200 downwind upwind beam-warming fromm "
      + "old=c,1-c,0",
    saved("leftward/exact"),
  )
}

test "a student's c keeps its sign, and lag is measured toward the left" with scenarios {
  expect_report(
    "--brief --shape bell --cells 33 -c -0.8 --steps 13 lax-wendroff "
      + "mine=c*(c+1)/2,1-c^2,c*(c-1)/2 slow=0,0.4,0.6 fast=0,0.1,0.9",
    saved("leftward/own_weights"),
  )
}

test "laps are counted in the wave's own direction" with scenarios {
  expect_report(
    "--brief --shape triangle --time-step=-1 --laps 0.3 left=0,0,1 right=1,0,0 still=0,1,0",
    saved("leftward/triangle"),
  )
}

test "the whole leftward report, with its plots, advice and speeds" with scenarios {
  expect_report(
    "--shape bell --cells 32 -c -1.2 --steps 7 lax-wendroff slow=0,0.1,0.9",
    saved("leftward/whole"),
  )
}

test "a leftward wave can be refined" with scenarios {
  expect_report(
    "--brief --shape sine --cells 32 -c -0.9 --steps 6 --refine 2 lax-wendroff right=0.9,0.1,0",
    saved("leftward/refined"),
  )
}
