// Command lines that are refused. Those that only --refine refuses are in refined.tests.
import server/scenarios { run_command }
import /src/main { with_tool }
import ./helpers { refused }

test "a run that makes no sense is refused" with scenarios {
  with_tool(() => {
    expect run_command("sideways") == refused(
      "there's no scheme called \"sideways\". See --list, or write your own as in mine=c,1-c,0"
    )
    expect run_command("-c 1e-300") == refused("that would take too many steps to count")
    expect run_command("-c 1e300")
      == refused("the wave would travel too far to say which cell it's in")
    for arguments in ["-c 0", "-c nan", "--laps 0", "--steps -1", "--laps 1 --steps 1"] {
      expect run_command(arguments).exit_code == 2
    }
  })
}

test "an even number of weights is refused, and the other schemes get no report" with scenarios {
  with_tool(() => {
    expect run_command("upwind mine=c,1-c")
      == refused("mine: give an odd number of weights, with the cell's own in the middle")
  })
}

test "a time step of zero is refused, whatever its sign, and so is an infinite one" with scenarios {
  time_step = each("0", "-0", "-0.0", "-1e-999", "-inf")
  with_tool(() => {
    result = run_command("-c {time_step} lax-wendroff")
    expect result.exit_code == 2 and result.stdout == "" and result.stderr.contains("time-step")
  })
}

test "a time step that's out of reach is refused, even if no step is taken" with scenarios {
  with_tool(() => {
    expect run_command("--steps 0 -c 1e300 lax-wendroff")
      == refused("the wave would travel too far to say which cell it's in")
  })
}

test "a wave can go no further to the left than to the right" with scenarios {
  too_far = "the wave would travel too far to say which cell it's in"
  with_tool(() => {
    expect run_command("-c -1e13 --steps 1000 lax-wendroff") == refused(too_far)
    expect run_command("-c -1e13 --steps 900 lax-wendroff").exit_code == 0
    expect run_command("-c -1e300 --steps 0") == refused(too_far)
    expect run_command("-c -1e-300") == refused("that would take too many steps to count")
    expect run_command("-c -1 --steps 9000000000000 --refine 10")
      == refused("--refine 10 is too many doublings: {too_far}")
  })
}
