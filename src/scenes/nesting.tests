// A route whose folder holds other files, or another route.
import server/scenarios {
  CommandResult, check_concurrent, power_loss, remove_file, run_command, write_file,
}
import ../main { expect_refusal, expect_run, setup, with_machine }
import ./folders { files_in }
import ./steps { commit_by, parking, state_of }

fn commit_to(folder: Str, stop: Str) -> CommandResult {
  run_command("run {folder}", input: "ann: begin\nann: insert {stop} at end\nann: commit\n")
}

fn expect_only(stop: Str, folder: Str) {
  expect run_command("show {folder}")
    == CommandResult { stdout: "version 1: 1 stop\n  1. {stop}\n" }
}

test "a route can be created among other files" with scenarios {
  with_machine(() => {
    write_file("hill/notes.txt", "Mind the dog.\n")
    expect_refusal(run_command("history hill"), "there is no route in that folder")
    expect_run(
      """
        ann: begin; ann: insert end at end; ann: insert through before end
        ann: move through after end; ann: commit; history
        """,
      exit_code: 0,
      stdout: """
        ann: began at version 0
        ann: will insert "end" between the start and the end
        ann: will insert "through" between the start and "end"
        ann: will move "through" from between the start and "end" to between "end" and the end
        ann: committed version 1
        version 1 by ann
          insert "end" between the start and the end
          insert "through" between the start and "end"
          move "through" from between the start and "end" to between "end" and the end
        """,
    )
  })
}

test "a route can be created around one called from" with scenarios {
  with_machine(() => {
    expect commit_to("depot/from", "well").exit_code == 0
    expect run_command("run depot", input: "show")
      == CommandResult { stdout: "version 0: 0 stops\n" }
    expect commit_to("depot", "mill").exit_code == 0
    expect_only("mill", "depot")
    expect_only("well", "depot/from")
  })
}

test "a route behaves the same, whatever other route is in its folder" with scenarios {
  inner = "depot/{each("from", "from/store/begun", "store~", "route~.0", "route~.1", "to")}"
  is_outer_first = each(false, true)
  with_machine(() => {
    if is_outer_first {
      for folder in ["depot", "hill"] { expect run_command("run {folder}").exit_code == 0 }
    }

    expect commit_to(inner, "well").exit_code == 0
    files = files_in(inner)
    for command in ["show _", "run _", "history _", "parked _"] {
      alone = run_command(command.replace("_", "hill"), input: setup + parking)
      expect run_command(command.replace("_", "depot"), input: setup + parking)
        == CommandResult { ..alone, stderr: alone.stderr.replace("hill", "depot") }
    }

    for path in ["depot/route.0", "depot/route.1"] { remove_file(path) }
    expect_refusal(run_command("run depot"), "version 1 is missing")
    expect files_in(inner) == files
  })
}

test "whatever fails as a route is created around another, both then open" with scenarios {
  set_time_limit(120s)
  with_machine(() => {
    expect commit_to("depot/from", "well").exit_code == 0
    is_reported = simulate(() => commit_to("depot", "mill")).stdout.contains("committed")
    if each(false, true) { power_loss() }

    if state_of("depot") == "" {
      expect not is_reported and commit_to("depot", "mill").exit_code == 0
    }

    power_loss()
    expect_only("mill", "depot")
    expect_only("well", "depot/from")
  })
}

test "a run that creates a route around another takes turns with other commands" with scenarios {
  (first, second) = each(("run depot", "run depot"), ("run depot", "run depot/from"))
  with_machine(() => {
    expect commit_to("depot/from", "well").exit_code == 0
    check_concurrent(
      first,
      second,
      reads: ["history depot", "history depot/from"],
      busy: ["another run"],
      first_input: commit_by("bo"),
      second_input: commit_by("cy"),
    )
    expect state_of("depot").starts_with("version 1")
  })
}
