// The Ripples line.
import server/scenarios
import ./helpers { expect_report, saved }

test "an unstable scheme that overshoots perhaps ripples" with scenarios {
  expect_report("--steps 1 centered", saved("ripples/overshoot"))
}

test "an unstable scheme's overshoot of 2% is told, and one of 0.5% isn't" with scenarios {
  arguments = "--shape sine -c 1 --steps 1 slight=1.005,0,0 more=1.02,0,0"
  expect_report(arguments, saved("ripples/slight_overshoot"))
}
