// Work that one session parks for another.
import server/scenarios { CommandResult, power_loss, run_command }
import ../main { expect_run, run, with_machine, with_route }
import ./folders { copy_folder, files_in }
import ./steps { Sequel, parking }

test "a day's edits are handed on twice, and whoever commits them is the author" with scenarios {
  with_machine(() => {
    expect_run(
      """
        ann: begin; ann: insert bakery at end; ann: insert well at end; ann: insert chapel at end
        ann: commit; ann: begin; ann: insert kiosk after bakery; ann: park; ann: resume
        ann: insert "fig tree" at end; ann: park for bo; parked; show; ann: begin; ann: abort
        """,
      exit_code: 0,
      stdout: """
        ann: began at version 0
        ann: will insert "bakery" between the start and the end
        ann: will insert "well" between "bakery" and the end
        ann: will insert "chapel" between "well" and the end
        ann: committed version 1
        ann: began at version 1
        ann: will insert "kiosk" between "bakery" and "well"
        ann: parked 1 edit at version 1
        ann: resumed 1 edit at version 1
        ann: will insert "fig tree" between "chapel" and the end
        ann: parked 2 edits at version 1 for bo
        bo: 2 edits at version 1
        version 1: 3 stops
          1. bakery
          2. well
          3. chapel
        ann: began at version 1
        ann: aborted
        """,
    )

    expect_run(
      "parked; ann: resume",
      exit_code: 2,
      stdout: "bo: 2 edits at version 1",
      complaint: "this session has nothing parked",
    )

    expect_run(
      """
        cy: begin; cy: insert "red door" before well; cy: commit; bo: resume
        bo: park for "relief 2"; cy: begin at 0; cy: park for di
        """,
      exit_code: 0,
      stdout: """
        cy: began at version 1
        cy: will insert "red door" between "bakery" and "well"
        cy: committed version 2
        bo: resumed 2 edits at version 1
        bo: parked 2 edits at version 1 for relief 2
        cy: began at version 0
        cy: parked 0 edits at version 0 for di
        """,
    )

    expect run_command("parked hill")
      == CommandResult { stdout: "di: 0 edits at version 0\nrelief 2: 2 edits at version 1\n" }

    expect_run(
      "\"relief 2\": resume; \"relief 2\": update; \"relief 2\": commit; history; parked",
      exit_code: 1,
      stdout: """
        relief 2: resumed 2 edits at version 1
        relief 2: updated to version 2: kept 1 edit, dropped 1 edit
          wanted to insert "kiosk" between "bakery" and "well"
          but now "bakery" is followed by "red door", not "well"
        relief 2: committed version 3
        version 1 by ann
          insert "bakery" between the start and the end
          insert "well" between "bakery" and the end
          insert "chapel" between "well" and the end
        version 2 by cy
          insert "red door" between "bakery" and "well"
        version 3 by relief 2
          insert "fig tree" between "chapel" and the end
        di: 0 edits at version 0
        """,
    )
  })
}

test "a park for oneself is a plain park, and a bad handover exits with 2" with scenarios {
  with_machine(() => {
    expect_run(
      "ann: begin; ann: insert well at start; ann: park for ann; parked; ann: park for bo",
      exit_code: 2,
      stdout: """
        ann: began at version 0
        ann: will insert "well" between the start and the end
        ann: parked 1 edit at version 0
        ann: 1 edit at version 0
        """,
      complaint: "this session has to begin a transaction first",
    )

    expect_run(
      "ann: resume; ann: park bo",
      exit_code: 2,
      stdout: "ann: resumed 1 edit at version 0",
      complaint: "expected park, or park for NAME",
    )

    expect_run(
      "ann: resume; ann: park for \" bo\"",
      exit_code: 2,
      stdout: "ann: resumed 1 edit at version 0",
      complaint: "a name can't be blank",
    )
  })
}

test "whatever fails, work that was never parked is handed over whole or not at all"
    with scenarios {
  with_route(() => {
    outcome = simulate(() => run(parking.replace("park", "park for cy")))
    if each(false, true) { power_loss() }

    listing = run_command("parked hill")
    expect listing.exit_code == 0
    if listing.stdout == "" and not outcome.stdout.contains("parked") { return }

    expect listing.stdout == "cy: 2 edits at version 1\n"
    expect run("cy: resume; cy: show").stdout.ends_with("3 stops\n  1. x\n  2. b\n  3. a\n")
  })
}

test "a handover never replaces what an earlier run parked" with scenarios {
  with_route(() => {
    expect run("{parking} cy: begin at 0; cy: insert y at end; cy: park").exit_code == 0
    copy_folder("hill", "dale")
    expect run_command("run dale", input: "bo: resume\nbo: park").exit_code == 0
    expect run("bo: resume; bo: park for cy; parked") == CommandResult {
      exit_code: 2,
      stdout: "bo: resumed 2 edits at version 1\nbo: parked 2 edits at version 1\n",
      stderr: "walk: line 2: cy already has parked work, so nothing was handed over\n",
    }

    expect files_in("hill") == files_in("dale")
  })
}

test "a refused handover parks the giver's edits, and then stops the script" with scenarios {
  with_machine(() => {
    expect_run(
      """
        ann: begin; ann: insert well at end; ann: commit; bo: begin; bo: insert gate at start
        bo: park; ann: begin; ann: insert kiosk at end; ann: park for bo; show
        """,
      exit_code: 2,
      stdout: """
        ann: began at version 0
        ann: will insert "well" between the start and the end
        ann: committed version 1
        bo: began at version 1
        bo: will insert "gate" between the start and "well"
        bo: parked 1 edit at version 1
        ann: began at version 1
        ann: will insert "kiosk" between "well" and the end
        ann: parked 1 edit at version 1
        """,
      complaint: "line 9: bo already has parked work, so nothing was handed over",
    )

    expect_run(
      "parked; cy: begin; cy: remove well; ann: resume; ann: insert mill at end; ann: park for cy",
      exit_code: 2,
      stdout: """
        ann: 1 edit at version 1
        bo: 1 edit at version 1
        cy: began at version 1
        cy: will remove "well" from between the start and the end
        ann: resumed 1 edit at version 1
        ann: will insert "mill" between "kiosk" and the end
        ann: parked 2 edits at version 1
        """,
      complaint: "line 6: cy has a transaction open, so nothing was handed over",
    )

    expect_run(
      """
        parked; bo: resume; bo: commit; ann: resume; ann: park for bo; bo: resume; bo: commit
        parked; show
        """,
      exit_code: 0,
      stdout: """
        ann: 2 edits at version 1
        bo: 1 edit at version 1
        bo: resumed 1 edit at version 1
        bo: committed version 2
        ann: resumed 2 edits at version 1
        ann: parked 2 edits at version 1 for bo
        bo: resumed 2 edits at version 1
        bo: committed version 3
        version 3: 4 stops
          1. gate
          2. well
          3. kiosk
          4. mill
        """,
    )
  })
}

test "whatever fails, a refused handover parks whole or not at all, and spares the relief"
    with scenarios {
  set_time_limit(120s)
  is_relief_open = each(false, true)
  script = "{if is_relief_open { "cy: begin\n" } else { "" }}{Sequel.hands_over.lines}"
  relief_work = if is_relief_open { "" } else { "cy: 0 edits at version 1\n" }
  with_route(() => {
    expect run(parking).exit_code == 0
    if not is_relief_open { expect run("cy: begin; cy: park").exit_code == 0 }

    outcome = simulate(() => run(script))
    power_loss()

    found = run_command("parked hill").stdout
    before = "bo: 2 edits at version 1\n{relief_work}"
    after = "bo: 3 edits at version 1\n{relief_work}"
    expect found == before or found == after
    if outcome.stdout.contains("bo: parked") { expect found == after }
    if outcome.stderr.contains("nothing was handed over") { expect found == after }
    if outcome.stderr.contains("wasn't saved") { expect found == before and outcome.exit_code == 3 }
  })
}
