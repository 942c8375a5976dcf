// The default report, and the list of shapes and schemes.
import server/scenarios { run_command }
import /src/main { with_tool }
import ./helpers { expect_report, saved }

test "the whole report, with no arguments" with scenarios {
  expect_report("", saved("overview/default"))
}

test "the brief report is just the opening and the ranking" with scenarios {
  expect_report("--brief", saved("overview/brief"))
}

test "the list describes the shapes and the schemes" with scenarios {
  with_tool(() => {
    lines = run_command("--list").stdout.lines().map(line => "{line}")
    expect lines.has("bell      a smooth bump")
    expect lines.has("upwind          |c| <= 1  c, 1-c, 0")
    expect lines.has("centered        never     c/2, 1, -c/2")
    expect lines.has("upwind        0, 1+c, -c")
    expect lines.all(line => line.size <= 78)
  })
}

test "the list ignores --refine" with scenarios {
  expect_report(each("--list", "--list --refine 2"), saved("overview/list"))
}
