// These tests run the real main on a simulated machine. Those in scenes/ do too, a subject to a
// file.
import server/scenarios { CommandResult, run_command }

pub const setup = "ann: begin\nann: insert a at end\nann: insert b at end\nann: commit\n"
pub const first_version = "version 1: 2 stops\n  1. a\n  2. b\n"

// Runs a test on a machine that has no route yet.
pub fn with_machine(scene: fn()) { scenarios.run(main, autostart: false, scene) }

// Runs a test on a machine where the folder "hill" holds the first version.
pub fn with_route(scene: fn()) {
  scenarios.run(main, autostart: false, files: [("setup", setup)], () => {
    expect run_command("run hill setup").exit_code == 0
    scene()
  })
}

pub fn run(lines: Str) -> CommandResult { run_command("run hill", input: lines.replace(";", "\n")) }

pub fn expect_run(lines: Str, exit_code: Int, stdout: Str, complaint: Str = "") {
  outcome = run(lines)
  expect outcome.exit_code == exit_code and outcome.stdout == "{stdout}\n"
  expect outcome.stderr.contains(complaint)
}

pub fn expect_refusal(outcome: CommandResult, reason: Str) {
  expect outcome.exit_code == 3 and outcome.stdout == "" and outcome.stderr.contains(reason)
}

test "versions last from one run to the next" with scenarios {
  with_route(() => {
    expect run("bo: begin; bo: reverse a through b; bo: commit").exit_code == 0
    expect run_command("show hill")
      == CommandResult { stdout: "version 2: 2 stops\n  1. b\n  2. a\n" }
    expect run_command("show hill 1") == CommandResult { stdout: first_version }
    expect run_command("history hill").stdout.contains("version 2 by bo")
  })
}

test "a conflict or a missing commit exits with 1, and the script goes on" with scenarios {
  with_route(() => {
    for ending in ["bo: commit", ""] {
      outcome = run("bo: begin at 0; bo: insert x at end; {ending}; show")
      expect outcome.exit_code == 1 and outcome.stdout.contains(first_version)
    }
  })
}

test "a mistake exits with 2, and stops the script" with scenarios {
  with_route(() => {
    outcome = run("bo: begin; bo: remove a; bo: remove z; bo: commit")
    expect outcome.exit_code == 2 and outcome.stderr == "walk: line 3: \"z\" isn't on the route\n"
    expect run_command("show hill 2")
      == CommandResult { exit_code: 2, stderr: "walk: there is no version 2: the latest is 1\n" }
  })
}

test "a missing script or route exits with 3, and creates nothing" with scenarios {
  with_route(() => {
    expect run_command("run dale nothing").exit_code == 3
    expect run_command("show dale")
      == CommandResult { exit_code: 3, stderr: "walk: there is no route in that folder\n" }
  })
}

const hillside: [u8] = embed "../examples/hillside.walk"

// This is also the sample that `stet test --thorough` damages.
test "the longer example ends with a conflict that names the stops" with scenarios {
  with_machine(() => {
    outcome = run_command("run hill", input: hillside)
    expect outcome.exit_code == 1
    expect outcome.stdout.ends_with("""
      bo: committed version 2
      relabeled every stop
      cy: committed version 3
      ann: conflict, so nothing was committed
        wanted to insert "red door" between "blue stairs" and "well"
        but now "blue stairs" is followed by "chapel", not "well"
        because of version 2 by bo: reverse "well" through "chapel" between "blue stairs" and the end
      version 3: 6 stops
        1. bakery
        2. kiosk
        3. blue stairs
        4. chapel
        5. fig tree
        6. well

      """)
  })
}
