// Parked work, from one run to the next.
import server/scenarios { CommandResult, run_command }
import ../main { expect_run, first_version, run, with_machine, with_route }

test "parked work, and its end, last to the next run, even after a mistake" with scenarios {
  with_route(() => {
    expect run("bo: begin; bo: remove a; bo: park; bo: resume; bo: remove b; oops").exit_code == 2
    expect run("bo: resume; bo: show") == CommandResult {
      stdout: "bo: resumed 1 edit at version 1\nbo: version 1 with 1 edit: 1 stop\n  1. b\n",
    }

    expect run("bo: resume; bo: abort; oops").exit_code == 2
    expect run("bo: resume")
      == CommandResult { exit_code: 2, stderr: "walk: line 1: this session has nothing parked\n" }
    expect run_command("show hill").stdout == first_version
  })
}

test "a day's edits are parked, refused, updated and committed, over several runs" with scenarios {
  with_machine(() => {
    expect_run(
      """
        office: begin; office: insert bakery at end; office: insert kiosk at end
        office: insert stairs at end; office: insert well at end; office: insert chapel at end
        office: commit; cy: begin at 0; cy: park; ann: begin; ann: insert depot at start
        ann: insert "red door" after stairs; ann: insert shed after "red door"
        ann: reverse depot through bakery; ann: insert mill after bakery; ann: park; bo: begin
        bo: reverse well through chapel; bo: insert mill at end; bo: commit; relabel; show
        """,
      exit_code: 0,
      stdout: """
        office: began at version 0
        office: will insert "bakery" between the start and the end
        office: will insert "kiosk" between "bakery" and the end
        office: will insert "stairs" between "kiosk" and the end
        office: will insert "well" between "stairs" and the end
        office: will insert "chapel" between "well" and the end
        office: committed version 1
        cy: began at version 0
        cy: parked 0 edits at version 0
        ann: began at version 1
        ann: will insert "depot" between the start and "bakery"
        ann: will insert "red door" between "stairs" and "well"
        ann: will insert "shed" between "red door" and "well"
        ann: will reverse "depot" through "bakery" between the start and "kiosk"
        ann: will insert "mill" between "bakery" and "depot"
        ann: parked 5 edits at version 1
        bo: began at version 1
        bo: will reverse "well" through "chapel" between "stairs" and the end
        bo: will insert "mill" between "well" and the end
        bo: committed version 2
        relabeled every stop
        version 2: 6 stops
          1. bakery
          2. kiosk
          3. stairs
          4. chapel
          5. well
          6. mill
        """,
    )

    expect run_command("parked hill")
      == CommandResult { stdout: "ann: 5 edits at version 1\ncy: 0 edits at version 0\n" }

    expect_run("ann: resume; ann: show; ann: commit; parked", exit_code: 1, stdout: """
      ann: resumed 5 edits at version 1
      ann: version 1 with 5 edits: 9 stops
        1. bakery
        2. mill
        3. depot
        4. kiosk
        5. stairs
        6. red door
        7. shed
        8. well
        9. chapel
      ann: conflict, so nothing was committed
        wanted to insert "red door" between "stairs" and "well"
        but now "stairs" is followed by "chapel", not "well"
        because of version 2 by bo: reverse "well" through "chapel" between "stairs" and the end
      ann: 5 edits at version 1
      cy: 0 edits at version 0
      """)

    expect_run(
      "ann: resume; ann: update; ann: insert \"red door\" after stairs; parked; ann: park; parked",
      exit_code: 1,
      stdout: """
        ann: resumed 5 edits at version 1
        ann: updated to version 2: kept 2 edits, dropped 3 edits
          wanted to insert "red door" between "stairs" and "well"
          but now "stairs" is followed by "chapel", not "well"
          wanted to insert "shed" between "red door" and "well"
          but now "red door" isn't on the route
          wanted to insert "mill" between "bakery" and "depot"
          but now "mill" is already on the route
        ann: will insert "red door" between "stairs" and "chapel"
        ann: 5 edits at version 1
        cy: 0 edits at version 0
        ann: parked 3 edits at version 2
        ann: 3 edits at version 2
        cy: 0 edits at version 0
        """,
    )

    expect_run("cy: resume; ann: resume; ann: remove mill", exit_code: 1, stdout: """
      cy: resumed 0 edits at version 0
      ann: resumed 3 edits at version 2
      ann: will remove "mill" from between "well" and the end
      ann: left as last parked, as the script ended without a commit
      """)

    expect_run(
      "ann: resume; ann: update; ann: commit; parked; show; cy: resume",
      exit_code: 0,
      stdout: """
        ann: resumed 3 edits at version 2
        ann: updated to version 2: kept 3 edits, dropped 0 edits
        ann: committed version 3
        cy: 0 edits at version 0
        version 3: 8 stops
          1. bakery
          2. depot
          3. kiosk
          4. stairs
          5. red door
          6. chapel
          7. well
          8. mill
        cy: resumed 0 edits at version 0
        """,
    )

    expect_run(
      "ann: begin; ann: remove mill; ann: park; ann: resume; ann: remove well; cy: begin",
      exit_code: 2,
      stdout: """
        ann: began at version 3
        ann: will remove "mill" from between "well" and the end
        ann: parked 1 edit at version 3
        ann: resumed 1 edit at version 3
        ann: will remove "well" from between "chapel" and the end
        """,
      complaint: "this session has parked work, so it has to resume",
    )

    expect_run(
      "parked; ann: resume; ann: abort; cy: resume; cy: commit; parked; ann: resume",
      exit_code: 2,
      stdout: """
        ann: 1 edit at version 3
        cy: 0 edits at version 0
        ann: resumed 1 edit at version 3
        ann: aborted
        cy: resumed 0 edits at version 0
        cy: nothing to commit
        """,
      complaint: "this session has nothing parked",
    )
  })
}
