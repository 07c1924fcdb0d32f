// These tests run the real main on a simulated machine.
import server/scenarios { CommandResult, run_command }

const setup = "ann: begin\nann: insert a at end\nann: insert b at end\nann: commit\n"
const first_version = "version 1: 2 stops\n  1. a\n  2. b\n"

// Runs a test on a machine where the folder "hill" holds the first version.
fn with_route(scene: fn()) {
  scenarios.run(main, autostart: false, files: [("setup", setup)], () => {
    expect run_command("run hill setup").exit_code == 0
    scene()
  })
}

fn run(lines: Str) -> CommandResult { run_command("run hill", input: lines.replace(";", "\n")) }

test "versions last from one run to the next" with scenarios {
  with_route(() => {
    expect run("bo: begin; bo: reverse a through b; bo: commit").exit_code == 0
    expect run_command("show hill")
      == CommandResult { stdout: "version 2: 2 stops\n  1. b\n  2. a\n" }
    expect run_command("show hill 1") == CommandResult { stdout: first_version }
    expect run_command("history hill").stdout.contains("version 2 by bo")
  })
}

test "a conflict or a missing commit exits with 1, and the script goes on" with scenarios {
  with_route(() => {
    for ending in ["bo: commit", ""] {
      outcome = run("bo: begin at 0; bo: insert x at end; {ending}; show")
      expect outcome.exit_code == 1 and outcome.stdout.contains(first_version)
    }
  })
}

test "a mistake exits with 2, and stops the script" with scenarios {
  with_route(() => {
    outcome = run("bo: begin; bo: remove a; bo: remove z; bo: commit")
    expect outcome.exit_code == 2 and outcome.stderr == "walk: line 3: \"z\" isn't on the route\n"
    expect run_command("show hill 2")
      == CommandResult { exit_code: 2, stderr: "walk: there is no version 2: the latest is 1\n" }
  })
}

test "a missing script or route exits with 3, and creates nothing" with scenarios {
  with_route(() => {
    expect run_command("run dale nothing").exit_code == 3
    expect run_command("show dale")
      == CommandResult { exit_code: 3, stderr: "walk: there is no route in that folder\n" }
  })
}

// A transaction that leaves the labels after "a" crowded.
fn crowding() -> Text {
  inserts = List.filled_by(30, number => "bo: insert {number} after a;").join("")
  "bo: begin; {inserts} bo: commit;"
}

test "crowded labels are spread out between lines, and last to the next run" with scenarios {
  with_route(() => {
    output = run("{crowding()} ;;;;;; {each("", "relabel")}; labels").stdout
    listing = run_command("labels hill").stdout
    expect output.ends_with(listing)

    labels = listing.lines().filter_map(line => line.cut(' ').0.parse_digits(16))
    expect labels.size == 32
    for at in 1..32 { expect labels[at] - labels[at - 1] > 256 }
  })
}
