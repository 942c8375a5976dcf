// Weights that make a wave grow, or blow up.
import server/scenarios { run_command }
import /src/main { with_tool }
import ./helpers { expect_report, saved }

test "weights that overflow, or wipe the wave out, still get a report" with scenarios {
  with_tool(() => {
    result = run_command("--shape square huge=1e308,1e308,-1e308 nothing=0")
    expect result.exit_code == 0
    expect not result.stdout.contains("NaN")
    expect result.stdout.contains("== huge: BLEW UP, stopped at step 1 ==")
    expect result.stdout.contains("== nothing: smears ==")
  })
}

test "large weights that add up to 1 aren't said to make the level grow" with scenarios {
  expect_report(
    "-c 23.1 lax-wendroff mine=c*(c+1)/2,1-c^2,c*(c-1)/2 more=c*(c+1)/2,1.001-c^2,c*(c-1)/2",
    saved("stability/steady_level"),
  )
}
