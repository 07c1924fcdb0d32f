// No part of a script is silently dropped.
import server/scenarios { CommandResult }
import ../main { expect_run, run, with_machine }

const hash_advice = "quote a name that holds #, or put a space after the # of a comment"
const apostrophe_advice = "put a name that holds an apostrophe in double quotes"

fn refused_over_hash(line: Int, stdout: Str) -> CommandResult {
  CommandResult { exit_code: 2, stdout, stderr: "walk: line {line}: {hash_advice}\n" }
}

test "a flat's number without quotes is a mistake, and not a comment" with scenarios {
  with_machine(() => {
    outcome = run("""
      ann: begin; ann: insert flat at end; ann: insert "flat #2" at end; ann: insert well at end
      ann: commit; ann: begin; ann: remove flat #2; ann: commit
      """)
    expect outcome.exit_code == 2 and outcome.stderr.ends_with("walk: line 7: {hash_advice}\n")
    expect outcome.stdout.ends_with("ann: committed version 1\nann: began at version 1\n")

    expect run("bo: begin; bo: insert kiosk at start; bo: insert gate after flat #2; bo: commit")
      == refused_over_hash(
        3,
        "bo: began at version 1\nbo: will insert \"kiosk\" between the start and \"flat\"\n",
      )
    expect run("bo: begin; bo: insert #7 at end; bo: commit")
      == refused_over_hash(2, "bo: began at version 1\n")
    expect run("show; show #0")
      == refused_over_hash(2, "version 1: 3 stops\n  1. flat\n  2. flat #2\n  3. well\n")

    commented = run("""
      ####;#cy: begin;  #2 isn't done;cy: begin #
      cy: remove "flat #2" # it's #2 that went;cy: commit #\tdone;show
      """)
    expect commented.exit_code == 0
    expect commented.stdout.ends_with("version 2: 2 stops\n  1. flat\n  2. well\n")
  })
}

test "an apostrophe in a bare word is a mistake, and isn't dropped from the name" with scenarios {
  with_machine(() => {
    expect_run(
      """
        # Tom's round;ann: begin;ann: insert "O'Neill's" at end # it's Tom's
        ann: insert Mary\\'s at end;ann: insert 'blue stairs' at end;ann: commit;ann: begin
        ann: insert O'Brien's at end;ann: commit
        """,
      exit_code: 2,
      stdout: """
        ann: began at version 0
        ann: will insert "O'Neill's" between the start and the end
        ann: will insert "Mary's" between "O'Neill's" and the end
        ann: will insert "blue stairs" between "Mary's" and the end
        ann: committed version 1
        ann: began at version 1
        """,
      complaint: "line 8: {apostrophe_advice}",
    )

    expect_run(
      "ann: begin at 0; ann: insert well at end; ann: park for 'O'Neill'",
      exit_code: 2,
      stdout: "ann: began at version 0\nann: will insert \"well\" between the start and the end",
      complaint: "line 3: {apostrophe_advice}",
    )

    expect_run(
      "parked; ann: begin; ann: insert Mary's after Tom's at end; ann: commit",
      exit_code: 2,
      stdout: "ann: began at version 1",
      complaint: "line 3: {apostrophe_advice}",
    )

    for stop in [`Tom's`, `'Tom's`, `'O'Brien's'`, `'O'\''Brien'`, `'Tom`] {
      advice: Str = if stop == `'Tom` { "a quote isn't closed" } else { apostrophe_advice }
      expect_run(
        "ann: begin; ann: insert {stop} at end",
        exit_code: 2,
        stdout: "ann: began at version 1",
        complaint: "line 2: {advice}",
      )
    }
  })
}

test "a step after a carriage return is a mistake, and isn't skipped" with scenarios {
  advice = "end each line with a line feed"
  with_machine(() => {
    expect run("# Monday\rann: begin\rann: insert well at end\rann: commit\r")
      == CommandResult { exit_code: 2, stderr: "walk: line 1: {advice}\n" }

    expect_run(
      """
        # Monday\r;ann: begin\r;ann: insert well at end # first\r;ann: commit\r\r;ann: begin\r
        ann: insert mill at end # next\rann: insert kiosk at end\r;ann: commit\r;
        """,
      exit_code: 2,
      stdout: """
        ann: began at version 0
        ann: will insert "well" between the start and the end
        ann: committed version 1
        ann: began at version 1
        """,
      complaint: "line 6: {advice}",
    )
  })
}
