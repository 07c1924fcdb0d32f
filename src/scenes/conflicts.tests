// Sessions whose edits meet, over several runs.
import server/scenarios { CommandResult, run_command }
import ../main { expect_run, with_machine }

test "an edit holds while its neighbors do, wherever they've been moved" with scenarios {
  with_machine(() => {
    expect_run(
      """
        office: begin; office: insert gate at end; office: insert well at end
        office: insert mill at end; office: insert kiosk at end; office: insert chapel at end
        office: commit; ann: begin; bo: begin
        ann: move well through mill between kiosk and chapel
        bo: insert shed between well and mill; ann: commit; relabel; bo: commit; show
        """,
      exit_code: 0,
      stdout: """
        office: began at version 0
        office: will insert "gate" between the start and the end
        office: will insert "well" between "gate" and the end
        office: will insert "mill" between "well" and the end
        office: will insert "kiosk" between "mill" and the end
        office: will insert "chapel" between "kiosk" and the end
        office: committed version 1
        ann: began at version 1
        bo: began at version 1
        ann: will move "well" through "mill" from between "gate" and "kiosk" to between "kiosk" and "chapel"
        bo: will insert "shed" between "well" and "mill"
        ann: committed version 2
        relabeled every stop
        bo: committed version 3
        version 3: 6 stops
          1. gate
          2. kiosk
          3. well
          4. shed
          5. mill
          6. chapel
        """,
    )

    expect run_command("show hill 2") == CommandResult {
      stdout: "version 2: 5 stops\n  1. gate\n  2. kiosk\n  3. well\n  4. mill\n  5. chapel\n",
    }

    expect_run(
      """
        cy: begin at 1; cy: insert depot at start; cy: insert barn after well; cy: remove kiosk
        cy: park; cy: resume; cy: commit; cy: resume; cy: update
        """,
      exit_code: 1,
      stdout: """
        cy: began at version 1
        cy: will insert "depot" between the start and "gate"
        cy: will insert "barn" between "well" and "mill"
        cy: will remove "kiosk" from between "mill" and "chapel"
        cy: parked 3 edits at version 1
        cy: resumed 3 edits at version 1
        cy: conflict, so nothing was committed
          wanted to insert "barn" between "well" and "mill"
          but now "well" is followed by "shed", not "mill"
          because of version 3 by bo: insert "shed" between "well" and "mill"
        cy: resumed 3 edits at version 1
        cy: updated to version 3: kept 1 edit, dropped 2 edits
          wanted to insert "barn" between "well" and "mill"
          but now "well" is followed by "shed", not "mill"
          wanted to remove "kiosk" from between "mill" and "chapel"
          but now "mill" is followed by "chapel", not "kiosk"
        cy: left as last parked, as the script ended without a commit
        """,
    )

    expect_run(
      """
        di: begin at 2; di: insert barn before mill; bo: begin; bo: remove shed; bo: commit
        di: commit; bo: begin; bo: remove gate; ann: begin; show
        """,
      exit_code: 1,
      stdout: """
        di: began at version 2
        di: will insert "barn" between "well" and "mill"
        bo: began at version 3
        bo: will remove "shed" from between "well" and "mill"
        bo: committed version 4
        di: committed version 5
        bo: began at version 5
        bo: will remove "gate" from between the start and "kiosk"
        ann: began at version 5
        version 5: 6 stops
          1. gate
          2. kiosk
          3. well
          4. barn
          5. mill
          6. chapel
        bo: aborted, as the script ended without a commit
        """,
    )

    expect_run(
      """
        'relief 2': begin; 'relief 2': remove kiosk; 'relief 2': insert kiosk at end; bo: begin
        bo: insert shed at end; bo: commit; 'relief 2': update; 'relief 2': park for cy; show
        """,
      exit_code: 2,
      stdout: """
        relief 2: began at version 5
        relief 2: will remove "kiosk" from between "gate" and "well"
        relief 2: will insert "kiosk" between "chapel" and the end
        bo: began at version 5
        bo: will insert "shed" between "chapel" and the end
        bo: committed version 6
        relief 2: updated to version 6: kept 1 edit, dropped 1 edit
          wanted to insert "kiosk" between "chapel" and the end
          but now "chapel" is followed by "shed", not the end
        relief 2: parked 1 edit at version 6
        """,
      complaint: "line 8: cy already has parked work, so nothing was handed over",
    )

    expect_run(
      "parked; 'relief 2': park for cy; parked",
      exit_code: 2,
      stdout: """
        cy: 3 edits at version 1
        relief 2: 1 edit at version 6
        """,
      complaint: "line 2: this session has to begin a transaction first",
    )
  })
}
