// These tests run the real main on a simulated machine.
import server/scenarios {
  CommandResult, HostProcess, check_all_or_nothing, check_concurrent, main_host, power_loss,
  read_file_bytes, remove_file, run_command, set_disk_fault, start_command, wait, write_file,
}
import sim { FaultKind }

const setup = "ann: begin\nann: insert a at end\nann: insert b at end\nann: commit\n"
const first_version = "version 1: 2 stops\n  1. a\n  2. b\n"

// Runs a test on a machine where the folder "hill" holds the first version.
fn with_route(scene: fn()) {
  scenarios.run(main, autostart: false, files: [("setup", setup)], () => {
    expect run_command("run hill setup").exit_code == 0
    scene()
  })
}

fn run(lines: Str) -> CommandResult { run_command("run hill", input: lines.replace(";", "\n")) }

test "versions last from one run to the next" with scenarios {
  with_route(() => {
    expect run("bo: begin; bo: reverse a through b; bo: commit").exit_code == 0
    expect run_command("show hill")
      == CommandResult { stdout: "version 2: 2 stops\n  1. b\n  2. a\n" }
    expect run_command("show hill 1") == CommandResult { stdout: first_version }
    expect run_command("history hill").stdout.contains("version 2 by bo")
  })
}

test "a conflict or a missing commit exits with 1, and the script goes on" with scenarios {
  with_route(() => {
    for ending in ["bo: commit", ""] {
      outcome = run("bo: begin at 0; bo: insert x at end; {ending}; show")
      expect outcome.exit_code == 1 and outcome.stdout.contains(first_version)
    }
  })
}

test "a mistake exits with 2, and stops the script" with scenarios {
  with_route(() => {
    outcome = run("bo: begin; bo: remove a; bo: remove z; bo: commit")
    expect outcome.exit_code == 2 and outcome.stderr == "walk: line 3: \"z\" isn't on the route\n"
    expect run_command("show hill 2")
      == CommandResult { exit_code: 2, stderr: "walk: there is no version 2: the latest is 1\n" }
  })
}

test "a missing script or route exits with 3, and creates nothing" with scenarios {
  with_route(() => {
    expect run_command("run dale nothing").exit_code == 3
    expect run_command("show dale")
      == CommandResult { exit_code: 3, stderr: "walk: there is no route in that folder\n" }
  })
}

// A transaction that leaves the labels after "a" crowded.
fn crowding() -> Text {
  inserts = List.filled_by(30, number => "bo: insert {number} after a;").join("")
  "bo: begin; {inserts} bo: commit;"
}

test "crowded labels are spread out between lines, and last to the next run" with scenarios {
  with_route(() => {
    output = run("{crowding()} ;;;;;; {each("", "relabel")}; labels").stdout
    listing = run_command("labels hill").stdout
    expect output.ends_with(listing)

    labels = listing.lines().filter_map(line => line.cut(' ').0.parse_digits(16))
    expect labels.size == 32
    for at in 1..32 { expect labels[at] - labels[at - 1] > 256 }
  })
}

test "whatever fails, a commit is saved whole or not at all" with scenarios {
  // Beginning at version 1 makes the script harmless to run twice.
  script = "bo: begin at 1\nbo: insert x after a\nbo: move a at end\nbo: commit\n"

  // The tally needn't count a version that was never reported.
  with_route(
    () => check_all_or_nothing("run hill", input: script, reads: ["history hill"], ignored_files: [
      "hill/route.tally",
    ])
  )
}

test "whatever fails amid commits and relabeling, reported versions survive" with scenarios {
  script = "{crowding()} bo: begin; bo: reverse a through b; bo: commit; relabel"
  with_route(() => {
    // The folder "dale" shows what each version should be.
    expect run_command("run dale", input: setup + script.replace(";", "\n")).exit_code == 0
    CommandResult { stdout: output, stderr: complaint, .. } = simulate(() => run(script))

    // The next run carries on from what it finds, and that has to outlast a power cut too.
    expect run("cy: begin; cy: insert z at end; cy: commit").exit_code == 0
    power_loss()

    history = run_command("history hill").stdout
    saved = history.count("by bo")
    expect output.count("committed") <= saved <= output.count("committed") + 1
    if complaint.contains("wasn't saved") { expect saved == output.count("committed") }
    expect history.contains("version {saved + 2} by cy")
    for version in 0..=saved + 1 {
      expect run_command("show hill {version}") == run_command("show dale {version}")
    }
  })
}

test "a full disk stops a commit, and only postpones relabeling" with scenarios {
  with_route(() => {
    (script, exit_code, complaint) = each(
      ("bo: begin\nbo: remove a\nbo: commit\n", 3, "walk: version 2 wasn't saved"),
      ("relabel\n", 0, "walk: the new labels couldn't be saved"),
    )
    process = start_command("run hill")
    wait(1s)
    set_disk_fault(:full)
    process.type_text(script)
    process.close_input()
    expect process.wait_for_exit(1m) == exit_code and process.stderr().contains(complaint)
    expect not process.stdout().contains("committed")
    expect run_command("show hill").stdout == first_version
  })
}

test "two runs at once act as if one ran after the other" with scenarios {
  with_route(
    () => check_concurrent(
      "run hill",
      "run hill",
      reads: ["history hill"],
      busy: ["another run"],
      first_input: "bo: begin\nbo: insert x after a\nbo: commit\n",
      second_input: "cy: begin\ncy: insert y after a\ncy: commit\n",
    )
  )
}

test "a damaged log is refused, and not read as a shorter history" with scenarios {
  with_route(() => {
    expect run("bo: begin; bo: remove a; bo: commit").exit_code == 0
    for path in ["hill/route.0", "hill/route.1"] {
      write_file(path, (read_file_bytes(path) else []).replace("ann", "anx"))
    }

    outcome = run_command(each("show hill", "run hill"))
    expect outcome.exit_code == 3 and outcome.stdout == "" and outcome.stderr.contains("damaged")
  })
}

// Starts a run, and leaves it with version 2 written, and waiting for the disk to sync that.
fn start_slow_commit() -> HostProcess {
  writer = start_command("run hill")
  wait(1s)
  set_disk_fault(:slow(10s))
  writer.type_text("bo: begin\nbo: remove a\nbo: commit\n")
  wait(1s)
  writer
}

fn kill_amid_commit() {
  start_slow_commit().signal(:kill)
  set_disk_fault(:ok)
}

test "a commit isn't shown while it's being saved, as the save may yet fail" with scenarios {
  with_route(() => {
    writer = start_slow_commit()
    reader = start_command("show hill")
    wait(1s)
    set_disk_fault(:error)
    expect writer.wait_for_exit(1m) == 3
    expect reader.wait_for_exit(1m) == 0 and reader.stdout() == first_version
  })
}

test "a killed run's last commit outlasts a power cut, once it has been shown" with scenarios {
  with_route(() => {
    kill_amid_commit()
    shown = CommandResult { stdout: "version 2: 1 stop\n  1. b\n" }
    expect run_command("show hill") == shown
    power_loss()
    expect run_command("show hill") == shown
  })
}

// Kills and disk errors are tried apart. If a sync fails, and the run is killed before it can take
// the entry back, no reader can tell that the entry will never reach the disk.
test "whatever fails, what a command has printed stays in the history" with scenarios {
  script = "bo: begin\nbo: remove a\nbo: commit\nbo: begin\nbo: remove b\nbo: commit\n"
  with_route(() => {
    // One reader comes at any point in the run, and the others after it.
    printed = simulate(except: [each(FaultKind.error, :crash)], () => {
      writer = start_command("run hill", piped_input: script)
      beside = run_command("history hill")
      _ = writer.wait_for_exit(1m)
      [beside, run_command("history hill"), run("history")]
    })

    power_loss()
    expect run("cy: begin; cy: insert z at end; cy: commit").exit_code == 0
    history = run_command("history hill").stdout
    for outcome in printed {
      expect history.starts_with(outcome.stdout) and not outcome.stderr.contains("missing")
    }
  })
}

test "a route can be read from a disk that can't sync, with a warning" with scenarios {
  with_route(() => {
    set_disk_fault(:error)
    outcome = run_command("show hill")
    expect outcome.exit_code == 0 and outcome.stdout == first_version
    expect outcome.stderr.contains("may not outlast a power cut")
  })
}

test "a reader isn't turned away while a run recovers from a kill" with scenarios {
  with_route(() => {
    kill_amid_commit()
    check_concurrent("show hill", "run hill", reads: ["history hill"])
  })
}

type LastRun = ended | killed | torn

test "however the last run ended, a reader and a run never turn each other away" with scenarios {
  script = "cy: begin\ncy: insert y at end\ncy: commit\n"
  reader = each("show hill", "history hill", "labels hill")
  (first, second) = each((reader, "run hill"), ("run hill", reader))
  with_route(() => {
    match each(LastRun.all) {
      :ended => {}
      :killed => kill_amid_commit()
      :torn => {
        kill_amid_commit()
        log = read_file_bytes("hill/route.0") else panic("the run wrote its log")
        write_file("hill/route.0", log[..log.find_last('o') else panic("it ends with bo's commit")])
      }
    }

    check_concurrent(first, second, ["history hill"], first_input: script, second_input: script)
  })
}

test "a commit is saved while readers keep coming" with scenarios {
  with_route(() => {
    writer = start_command("run hill")
    wait(1s)
    set_disk_fault(:slow(1s))
    for second in 0..20 {
      _ = start_command("show hill")
      if second == 2 { writer.type_text("bo: begin\nbo: remove a\nbo: commit\n") }
      wait(1s)
    }

    expect writer.stdout().contains("committed version 2")
  })
}

test "however readers and commits crowd each other, each soon has its turn" with scenarios {
  reader = each("show hill", "history hill", "labels hill")
  readers_per_sync = each(1, 3)
  script = "bo: begin\nbo: move a at end\nbo: commit\n".repeat(100)
  with_route(() => {
    set_disk_fault(:slow(1s))
    writer = start_command("run hill", piped_input: script)

    // In each round the run gets further, and all the readers of the round before are answered.
    var earlier = List<HostProcess>()
    for _ in 0..3 {
      committed = writer.stdout().count("committed")
      var readers = List<HostProcess>()
      for _ in 0..8 * readers_per_sync {
        readers.push(start_command(reader))
        wait(1s / readers_per_sync)
      }

      expect writer.stdout().count("committed") > committed
      expect earlier.all(process => process.exit_code() == 0)
      earlier = readers
    }
  })
}

test "a route that has lost its spare file isn't said to be absent" with scenarios {
  with_route(() => {
    write_file("copy/route.0", read_file_bytes("hill/route.0") else panic("the run wrote its log"))
    expect run_command("show copy")
      == CommandResult { exit_code: 3, stderr: "walk: the route's file route.1 is missing\n" }
  })
}

test "a reader says that there's no route only if none of its files is there" with scenarios {
  reader = each("show", "history", "labels", "parked")
  (has_first, has_second, has_queue) = (each(true, false), each(true, false), each(true, false))
  with_route(() => {
    write_file("copy/notes.txt", "")
    for (name, is_kept) in [("0", has_first), ("1", has_second), ("queue", has_queue)] {
      contents = read_file_bytes("hill/route.{name}") else panic("the run wrote its files")
      if is_kept { write_file("copy/route.{name}", contents) }
    }

    outcome = run_command("{reader} copy")
    complaint = match (has_first, has_second) {
      (true, true) => {
        expect outcome == run_command("{reader} hill")
        return
      }
      (true, false) => "the route's file route.1 is missing"
      (false, true) => "the route's file route.0 is missing"
      (false, false) => "there is no route in that folder"
    }

    expect outcome == CommandResult { exit_code: 3, stderr: "walk: {complaint}\n" }
  })
}

const hillside: [u8] = embed "../examples/hillside.walk"

// This is also the sample that `stet test --thorough` damages.
test "the example ends as the README says" with scenarios {
  scenarios.run(main, autostart: false, () => {
    outcome = run_command("run hill", input: hillside)
    expect outcome.exit_code == 1
    expect outcome.stdout.ends_with("""
      bo: committed version 2
      relabeled every stop
      cy: committed version 3
      ann: conflict, so nothing was committed
        wanted to insert "red door" between "blue stairs" and "well"
        but now "blue stairs" is followed by "chapel", not "well"
        because of version 2 by bo: reverse "well" through "chapel" between "blue stairs" and the end
      version 3: 6 stops
        1. bakery
        2. kiosk
        3. blue stairs
        4. chapel
        5. fig tree
        6. well

      """)
  })
}

const hash_advice = "quote a name that holds #, or put a space after the # of a comment"

fn refused_over_hash(line: Int, stdout: Str) -> CommandResult {
  CommandResult { exit_code: 2, stdout, stderr: "walk: line {line}: {hash_advice}\n" }
}

test "a flat's number without quotes is a mistake, and not a comment" with scenarios {
  scenarios.run(main, autostart: false, () => {
    outcome = run("""
      ann: begin; ann: insert flat at end; ann: insert "flat #2" at end; ann: insert well at end
      ann: commit; ann: begin; ann: remove flat #2; ann: commit
      """)
    expect outcome.exit_code == 2 and outcome.stderr.ends_with("walk: line 7: {hash_advice}\n")
    expect outcome.stdout.ends_with("ann: committed version 1\nann: began at version 1\n")

    expect run("bo: begin; bo: insert kiosk at start; bo: insert gate after flat #2; bo: commit")
      == refused_over_hash(
        3,
        "bo: began at version 1\nbo: will insert \"kiosk\" between the start and \"flat\"\n",
      )
    expect run("bo: begin; bo: insert #7 at end; bo: commit")
      == refused_over_hash(2, "bo: began at version 1\n")
    expect run("show; show #0")
      == refused_over_hash(2, "version 1: 3 stops\n  1. flat\n  2. flat #2\n  3. well\n")

    commented = run("""
      ####;#cy: begin;  #2 isn't done;cy: begin #
      cy: remove "flat #2" # it's #2 that went;cy: commit #\tdone;show
      """)
    expect commented.exit_code == 0
    expect commented.stdout.ends_with("version 2: 2 stops\n  1. flat\n  2. well\n")
  })
}

const apostrophe_advice = "put a name that holds an apostrophe in double quotes"

test "an apostrophe in a bare word is a mistake, and isn't dropped from the name" with scenarios {
  scenarios.run(main, autostart: false, () => {
    expect_run(
      """
        # Tom's round;ann: begin;ann: insert "O'Neill's" at end # it's Tom's
        ann: insert Mary\\'s at end;ann: insert 'blue stairs' at end;ann: commit;ann: begin
        ann: insert O'Brien's at end;ann: commit
        """,
      exit_code: 2,
      stdout: """
        ann: began at version 0
        ann: will insert "O'Neill's" between the start and the end
        ann: will insert "Mary's" between "O'Neill's" and the end
        ann: will insert "blue stairs" between "Mary's" and the end
        ann: committed version 1
        ann: began at version 1
        """,
      complaint: "line 8: {apostrophe_advice}",
    )

    expect_run(
      "ann: begin at 0; ann: insert well at end; ann: park for 'O'Neill'",
      exit_code: 2,
      stdout: "ann: began at version 0\nann: will insert \"well\" between the start and the end",
      complaint: "line 3: {apostrophe_advice}",
    )

    expect_run(
      "parked; ann: begin; ann: insert Mary's after Tom's at end; ann: commit",
      exit_code: 2,
      stdout: "ann: began at version 1",
      complaint: "line 3: {apostrophe_advice}",
    )

    for stop in [`Tom's`, `'Tom's`, `'O'Brien's'`, `'O'\''Brien'`, `'Tom`] {
      advice: Str = if stop == `'Tom` { "a quote isn't closed" } else { apostrophe_advice }
      expect_run(
        "ann: begin; ann: insert {stop} at end",
        exit_code: 2,
        stdout: "ann: began at version 1",
        complaint: "line 2: {advice}",
      )
    }
  })
}

test "a step after a carriage return is a mistake, and isn't skipped" with scenarios {
  advice = "end each line with a line feed"
  scenarios.run(main, autostart: false, () => {
    expect run("# Monday\rann: begin\rann: insert well at end\rann: commit\r")
      == CommandResult { exit_code: 2, stderr: "walk: line 1: {advice}\n" }

    expect_run(
      """
        # Monday\r;ann: begin\r;ann: insert well at end # first\r;ann: commit\r\r;ann: begin\r
        ann: insert mill at end # next\rann: insert kiosk at end\r;ann: commit\r;
        """,
      exit_code: 2,
      stdout: """
        ann: began at version 0
        ann: will insert "well" between the start and the end
        ann: committed version 1
        ann: began at version 1
        """,
      complaint: "line 6: {advice}",
    )
  })
}

fn commit_by(author: Str) -> Text {
  "{author}: begin\n{author}: insert {author}-door at end\n{author}: commit\n"
}

fn contents_of(path: Str) -> List<u8> { read_file_bytes(path) else panic("a run wrote that file") }

fn cut(path: Str, size: Int) { write_file(path, contents_of(path)[..size]) }

// An entry of the log ends with its author's name and a line break.
fn end_of_commit(log: [u8], author: Str) -> Int? {
  log.find_bytes("{author}\n").map(at => at + author.size + 1)
}

fn cut_into_commit(author: Str) {
  for path in ["hill/route.0", "hill/route.1"] {
    if end_of_commit(contents_of(path), author) is some(end) { cut(path, end - 1) }
  }
}

fn expect_refusal(outcome: CommandResult, reason: Str) {
  expect outcome.exit_code == 3 and outcome.stdout == "" and outcome.stderr.contains(reason)
}

fn expect_refusals(folder: Str, reason: Str) {
  files = files_in(folder)
  for command in ["show _", "show _ 1", "history _", "labels _", "parked _", "run _", "run _"] {
    expect_refusal(run_command(command.replace("_", folder), input: commit_by("eve")), reason)
  }

  expect files_in(folder) == files
}

test "a copy that was cut short doesn't pass for the whole route" with scenarios {
  scenarios.run(main, autostart: false, () => {
    expect run(List.filled_by(200, at => commit_by("s{at + 1}")).join("")).exit_code == 0
    cut("hill/route.0", 4096)
    left = contents_of("hill/route.0")
    kept = List.filled_by(200, at => end_of_commit(left, "s{at + 1}")).count(end => end is not none)
    expect_refusals("hill", "versions {kept + 1} to 200 are missing")
  })
}

test "a log that's cut where a version ends is refused until README.md's step" with scenarios {
  with_route(() => {
    expect run(commit_by("bo") + commit_by("cy")).exit_code == 0
    second_version = run_command("show hill 2")
    end = end_of_commit(contents_of("hill/route.0"), "bo") else panic("bo committed")
    cut("hill/route.0", end)
    expect_refusals("hill", "version 3 is missing")

    remove_file("hill/route.tally")
    expect run_command("show hill") == second_version
    expect run(commit_by("di")).stdout.ends_with("di: committed version 3\n")

    cut_into_commit("di")
    expect_refusals("hill", "version 3 is missing")
  })
}

fn files_in(folder: Str) -> List<(Text, List<u8>)> {
  paths = main_host().edit_disk(disk => disk.files.keys()).sorted()
  paths.filter_map(path => (copy (try path.strip_prefix("{folder}/")), contents_of(path)))
}

// How a folder came by its second and third versions. Recovering moves the log to its other file.
type Past = two_runs | recovered | relabeled

fn add_two_versions(past: Past) {
  if past is :recovered { kill_amid_commit() } else { expect run(commit_by("bo")).exit_code == 0 }
  expect run(commit_by("cy")).exit_code == 0
  if past is :relabeled { expect run("relabel").exit_code == 0 }
}

// Each size at which a file loses some of its data, and a few in the zeros that pad the log.
fn shorter_sizes(contents: [u8]) -> List<Int> {
  last = contents.find_last_where(byte => byte != 0) else return []
  (List.filled_by(last + 3, size => size) + [contents.size - 1]).filter(
    size => size < contents.size
  )
}

// Checks a folder whose log was cut to `left`, against "hill", which has all three versions.
fn expect_what_is_left(folder: Str, left: [u8], is_damaged: Bool) {
  if is_damaged { return expect_refusals(folder, "the journal is damaged") }

  kept = ["ann", "bo", "cy"].count(author => end_of_commit(left, author) is not none)
  if kept < 3 {
    lost = if kept == 2 { "version 3 is" } else { "versions {kept + 1} to 3 are" }
    expect_refusals(folder, "{lost} missing")
    remove_file("{folder}/route.tally")
  }

  expect_version(folder, kept)
}

fn expect_version(folder: Str, version: Int) {
  expected = run_command("show hill {version}").stdout
  for outcome in [run_command("show {folder}"), run_command("run {folder}", input: "show")] {
    expect outcome.exit_code == 0 and outcome.stdout == expected
  }
}

test "wherever a file is cut, each command has every version or refuses the folder" with scenarios {
  set_time_limit(120s)
  past = each(Past.all)
  with_route(() => {
    add_two_versions(past)
    files = files_in("hill")

    // The log itself notices a cut in its first line, or in what it copied as it recovered.
    log_name = if past is :recovered { "route.1" } else { "route.0" }
    log = contents_of("hill/{log_name}")
    copied = if past is :recovered { end_of_commit(log, "bo") else panic("it's there") } else { 0 }
    sealed = copied + log[copied + 1..].find_or_end('\n') + 2
    expect files.has((log_name, log))

    for (cut_name, whole) in files {
      for size in shorter_sizes(whole) {
        for (name, _) in files_in("copy") { remove_file("copy/{name}") }
        for (name, contents) in files { write_file("copy/{name}", contents) }
        cut("copy/{cut_name}", size)
        if cut_name == log_name {
          expect_what_is_left("copy", log[..size], is_damaged: size < sealed)
        } else {
          expect_version("copy", 3)
        }
      }
    }
  })
}

test "whatever fails, the route opens, and losing a reported version is noticed" with scenarios {
  scenarios.run(main, autostart: false, () => {
    expect run("").exit_code == 0
    output = simulate(() => run(commit_by("bo") + commit_by("cy"))).stdout
    later = if each(false, true) { run(commit_by("di")) } else { CommandResult {} }
    expect later.exit_code == 0
    power_loss()

    history = run_command("history hill")
    expect history.exit_code == 0
    reported =
      ["bo", "cy", "di"].filter(name => (output + later.stdout).contains("{name}: committed"))
    expect reported.all(name => history.stdout.contains("by {name}"))

    latest = reported.last() else return
    cut_into_commit(latest)
    expect_refusal(run_command("show hill"), "missing")
  })
}

test "a folder with no tally, or a garbled one, is protected from its next commit" with scenarios {
  is_garbled = each(false, true)
  with_route(() => {
    remove_file("hill/route.tally")
    if is_garbled { write_file("hill/route.tally", "9".repeat(100)) }
    for outcome in [run_command("show hill"), run("show")] {
      expect outcome.exit_code == 0 and outcome.stdout == first_version
      expect if is_garbled {
        outcome.stderr.contains("tally is damaged")
      } else {
        outcome.stderr == ""
      }
    }

    end = end_of_commit(contents_of("hill/route.0"), "ann") else panic("ann committed")
    expect run(commit_by("bo")).exit_code == 0
    cut("hill/route.0", end)
    expect_refusals("hill", "version 2 is missing")
  })
}

test "a reader isn't turned away while a commit creates the tally" with scenarios {
  (first, second) = each(("show hill", "run hill"), ("run hill", "show hill"))
  script = commit_by("bo")
  with_route(() => {
    remove_file("hill/route.tally")
    check_concurrent(first, second, ["history hill"], first_input: script, second_input: script)
  })
}

test "a tally that has lost its whole log isn't taken for a new route" with scenarios {
  with_route(() => {
    for path in ["hill/route.0", "hill/route.1"] { remove_file(path) }
    for command in ["show hill", "run hill", "run hill", "show hill"] {
      expect_refusal(run_command(command, input: commit_by("bo")), "version 1 is missing")
    }
  })
}

test "a version that's saved but can't be counted isn't reported as committed" with scenarios {
  with_route(() => {
    process = start_command("run hill")
    wait(1s)
    set_disk_fault(:error_after(1))
    process.type_text(commit_by("bo"))
    expect process.wait_for_exit(1m) == 3 and not process.stdout().contains("committed")
    expect process.stderr().contains("walk: version 2 was saved, but couldn't be counted: ")

    set_disk_fault(:ok)
    power_loss()
    expect run_command("show hill").stdout.starts_with("version 2:")
  })
}

fn replace_with_copy(folder: Str) {
  for (name, contents) in files_in(folder) {
    remove_file("{folder}/{name}")
    write_file("{folder}/{name}", contents)
  }
}

// Returns the last line of a run that can't save version 2, after what `spoil` has done.
fn complaint_after(spoil: fn()) -> Text {
  process = start_command("run hill")
  wait(1s)
  spoil()
  process.type_text(commit_by("bo"))
  expect process.wait_for_exit(1m) == 3 and not process.stdout().contains("committed")
  process.stderr().lines().last() else panic("it gave no message")
}

test "a save into a folder that was replaced says just once that it's in doubt" with scenarios {
  with_route(() => {
    expect complaint_after(() => replace_with_copy("hill"))
      == "walk: version 2 may or may not have been saved"
  })
}

test "whatever fails, a save tells its fate once, and then only a reason" with scenarios {
  fates = ["wasn't saved", "may or may not have been saved", "was saved, but couldn't be counted"]
  with_route(() => {
    outcome = simulate(() => run(commit_by("bo")))
    complaint = outcome.stderr.cut_text("walk: version 2 ").1 else return
    (fate, reason) = complaint.trim().cut_text(": ")
    expect fates.has(fate)
    match reason {
      some(why) => {
        expect not why.is_blank() and not fates.any(told => why.contains(told))
      }
      none => { expect fate == "may or may not have been saved" }
    }
  })
}

test "parked work, and its end, last to the next run, even after a mistake" with scenarios {
  with_route(() => {
    expect run("bo: begin; bo: remove a; bo: park; bo: resume; bo: remove b; oops").exit_code == 2
    expect run("bo: resume; bo: show") == CommandResult {
      stdout: "bo: resumed 1 edit at version 1\nbo: version 1 with 1 edit: 1 stop\n  1. b\n",
    }

    expect run("bo: resume; bo: abort; oops").exit_code == 2
    expect run("bo: resume")
      == CommandResult { exit_code: 2, stderr: "walk: line 1: this session has nothing parked\n" }
    expect run_command("show hill").stdout == first_version
  })
}

fn expect_run(lines: Str, exit_code: Int, stdout: Str, complaint: Str = "") {
  outcome = run(lines)
  expect outcome.exit_code == exit_code and outcome.stdout == "{stdout}\n"
  expect outcome.stderr.contains(complaint)
}

test "a day's edits are parked, refused, updated and committed, over several runs" with scenarios {
  scenarios.run(main, autostart: false, () => {
    expect_run(
      """
        office: begin; office: insert bakery at end; office: insert kiosk at end
        office: insert stairs at end; office: insert well at end; office: insert chapel at end
        office: commit; cy: begin at 0; cy: park; ann: begin; ann: insert depot at start
        ann: insert "red door" after stairs; ann: insert shed after "red door"
        ann: reverse depot through bakery; ann: insert mill after bakery; ann: park; bo: begin
        bo: reverse well through chapel; bo: insert mill at end; bo: commit; relabel; show
        """,
      exit_code: 0,
      stdout: """
        office: began at version 0
        office: will insert "bakery" between the start and the end
        office: will insert "kiosk" between "bakery" and the end
        office: will insert "stairs" between "kiosk" and the end
        office: will insert "well" between "stairs" and the end
        office: will insert "chapel" between "well" and the end
        office: committed version 1
        cy: began at version 0
        cy: parked 0 edits at version 0
        ann: began at version 1
        ann: will insert "depot" between the start and "bakery"
        ann: will insert "red door" between "stairs" and "well"
        ann: will insert "shed" between "red door" and "well"
        ann: will reverse "depot" through "bakery" between the start and "kiosk"
        ann: will insert "mill" between "bakery" and "depot"
        ann: parked 5 edits at version 1
        bo: began at version 1
        bo: will reverse "well" through "chapel" between "stairs" and the end
        bo: will insert "mill" between "well" and the end
        bo: committed version 2
        relabeled every stop
        version 2: 6 stops
          1. bakery
          2. kiosk
          3. stairs
          4. chapel
          5. well
          6. mill
        """,
    )

    expect run_command("parked hill")
      == CommandResult { stdout: "ann: 5 edits at version 1\ncy: 0 edits at version 0\n" }

    expect_run("ann: resume; ann: show; ann: commit; parked", exit_code: 1, stdout: """
      ann: resumed 5 edits at version 1
      ann: version 1 with 5 edits: 9 stops
        1. bakery
        2. mill
        3. depot
        4. kiosk
        5. stairs
        6. red door
        7. shed
        8. well
        9. chapel
      ann: conflict, so nothing was committed
        wanted to insert "red door" between "stairs" and "well"
        but now "stairs" is followed by "chapel", not "well"
        because of version 2 by bo: reverse "well" through "chapel" between "stairs" and the end
      ann: 5 edits at version 1
      cy: 0 edits at version 0
      """)

    expect_run(
      "ann: resume; ann: update; ann: insert \"red door\" after stairs; parked; ann: park; parked",
      exit_code: 1,
      stdout: """
        ann: resumed 5 edits at version 1
        ann: updated to version 2: kept 2 edits, dropped 3 edits
          wanted to insert "red door" between "stairs" and "well"
          but now "stairs" is followed by "chapel", not "well"
          wanted to insert "shed" between "red door" and "well"
          but now "red door" isn't on the route
          wanted to insert "mill" between "bakery" and "depot"
          but now "mill" is already on the route
        ann: will insert "red door" between "stairs" and "chapel"
        ann: 5 edits at version 1
        cy: 0 edits at version 0
        ann: parked 3 edits at version 2
        ann: 3 edits at version 2
        cy: 0 edits at version 0
        """,
    )

    expect_run("cy: resume; ann: resume; ann: remove mill", exit_code: 1, stdout: """
      cy: resumed 0 edits at version 0
      ann: resumed 3 edits at version 2
      ann: will remove "mill" from between "well" and the end
      ann: left as last parked, as the script ended without a commit
      """)

    expect_run(
      "ann: resume; ann: update; ann: commit; parked; show; cy: resume",
      exit_code: 0,
      stdout: """
        ann: resumed 3 edits at version 2
        ann: updated to version 2: kept 3 edits, dropped 0 edits
        ann: committed version 3
        cy: 0 edits at version 0
        version 3: 8 stops
          1. bakery
          2. depot
          3. kiosk
          4. stairs
          5. red door
          6. chapel
          7. well
          8. mill
        cy: resumed 0 edits at version 0
        """,
    )

    expect_run(
      "ann: begin; ann: remove mill; ann: park; ann: resume; ann: remove well; cy: begin",
      exit_code: 2,
      stdout: """
        ann: began at version 3
        ann: will remove "mill" from between "well" and the end
        ann: parked 1 edit at version 3
        ann: resumed 1 edit at version 3
        ann: will remove "well" from between "chapel" and the end
        """,
      complaint: "this session has parked work, so it has to resume",
    )

    expect_run(
      "parked; ann: resume; ann: abort; cy: resume; cy: commit; parked; ann: resume",
      exit_code: 2,
      stdout: """
        ann: 1 edit at version 3
        cy: 0 edits at version 0
        ann: resumed 1 edit at version 3
        ann: aborted
        cy: resumed 0 edits at version 0
        cy: nothing to commit
        """,
      complaint: "this session has nothing parked",
    )
  })
}

test "a day's edits are handed on twice, and whoever commits them is the author" with scenarios {
  scenarios.run(main, autostart: false, () => {
    expect_run(
      """
        ann: begin; ann: insert bakery at end; ann: insert well at end; ann: insert chapel at end
        ann: commit; ann: begin; ann: insert kiosk after bakery; ann: park; ann: resume
        ann: insert "fig tree" at end; ann: park for bo; parked; show; ann: begin; ann: abort
        """,
      exit_code: 0,
      stdout: """
        ann: began at version 0
        ann: will insert "bakery" between the start and the end
        ann: will insert "well" between "bakery" and the end
        ann: will insert "chapel" between "well" and the end
        ann: committed version 1
        ann: began at version 1
        ann: will insert "kiosk" between "bakery" and "well"
        ann: parked 1 edit at version 1
        ann: resumed 1 edit at version 1
        ann: will insert "fig tree" between "chapel" and the end
        ann: parked 2 edits at version 1 for bo
        bo: 2 edits at version 1
        version 1: 3 stops
          1. bakery
          2. well
          3. chapel
        ann: began at version 1
        ann: aborted
        """,
    )

    expect_run(
      "parked; ann: resume",
      exit_code: 2,
      stdout: "bo: 2 edits at version 1",
      complaint: "this session has nothing parked",
    )

    expect_run(
      """
        cy: begin; cy: insert "red door" before well; cy: commit; bo: resume
        bo: park for "relief 2"; cy: begin at 0; cy: park for di
        """,
      exit_code: 0,
      stdout: """
        cy: began at version 1
        cy: will insert "red door" between "bakery" and "well"
        cy: committed version 2
        bo: resumed 2 edits at version 1
        bo: parked 2 edits at version 1 for relief 2
        cy: began at version 0
        cy: parked 0 edits at version 0 for di
        """,
    )

    expect run_command("parked hill")
      == CommandResult { stdout: "di: 0 edits at version 0\nrelief 2: 2 edits at version 1\n" }

    expect_run(
      "\"relief 2\": resume; \"relief 2\": update; \"relief 2\": commit; history; parked",
      exit_code: 1,
      stdout: """
        relief 2: resumed 2 edits at version 1
        relief 2: updated to version 2: kept 1 edit, dropped 1 edit
          wanted to insert "kiosk" between "bakery" and "well"
          but now "bakery" is followed by "red door", not "well"
        relief 2: committed version 3
        version 1 by ann
          insert "bakery" between the start and the end
          insert "well" between "bakery" and the end
          insert "chapel" between "well" and the end
        version 2 by cy
          insert "red door" between "bakery" and "well"
        version 3 by relief 2
          insert "fig tree" between "chapel" and the end
        di: 0 edits at version 0
        """,
    )
  })
}

test "a park for oneself is a plain park, and a bad handover exits with 2" with scenarios {
  scenarios.run(main, autostart: false, () => {
    expect_run(
      "ann: begin; ann: insert well at start; ann: park for ann; parked; ann: park for bo",
      exit_code: 2,
      stdout: """
        ann: began at version 0
        ann: will insert "well" between the start and the end
        ann: parked 1 edit at version 0
        ann: 1 edit at version 0
        """,
      complaint: "this session has to begin a transaction first",
    )

    expect_run(
      "ann: resume; ann: park bo",
      exit_code: 2,
      stdout: "ann: resumed 1 edit at version 0",
      complaint: "expected park, or park for NAME",
    )

    expect_run(
      "ann: resume; ann: park for \" bo\"",
      exit_code: 2,
      stdout: "ann: resumed 1 edit at version 0",
      complaint: "a name can't be blank",
    )
  })
}

const parking_lost = "walk: the route's history was cut short: a change to parked work is missing\n"
const parking = "bo: begin\nbo: insert x after a\nbo: move a at end\nbo: park\n"

// The log's last line is a mark of its own, which the next entry is written over.
fn end_of_entries() -> Int {
  contents_of("hill/route.0").cut_last('\n').0.cut_last('\n').0.size
}

// What a second run does with the work that `parking` left.
table Sequel  | lines: Str                                    | listing: Str {
  parks_again | "bo: resume\nbo: remove b\nbo: park\n"        | "bo: 3 edits at version 1\n"
  hands_over  | "bo: resume\nbo: remove b\nbo: park for cy\n" | "cy: 3 edits at version 1\n"
  aborts      | "bo: resume\nbo: abort\n"                     | ""
  commits     | "bo: resume\nbo: commit\n"                    | ""
}

test "a cut that loses a park or its end is refused until README.md's step" with scenarios {
  set_time_limit(120s)
  sequel = each(Sequel.all)
  with_route(() => {
    start = end_of_entries()
    expect run(parking).exit_code == 0
    parked = end_of_entries()
    expect run(sequel.lines).exit_code == 0

    for size in start..end_of_entries() {
      for (name, contents) in files_in("hill") { write_file("copy/{name}", contents) }
      cut("copy/route.0", size)
      expect_refusals(
        "copy",
        if sequel is :commits { "version 2 is missing" } else { parking_lost },
      )

      remove_file("copy/route.tally")
      listing = if size < parked { "" } else { "bo: 2 edits at version 1\n" }
      expect run_command("parked copy") == CommandResult { stdout: listing }
      expect_version("copy", 1)
    }
  })
}

test "a cut tally loses no parked work, and the next park mends it" with scenarios {
  with_route(() => {
    expect run(parking).exit_code == 0
    for size in shorter_sizes(contents_of("hill/route.tally")) {
      for (name, contents) in files_in("hill") { write_file("copy/{name}", contents) }
      cut("copy/route.tally", size)
      expect run_command("run copy", input: "bo: resume\nbo: park").exit_code == 0
      cut("copy/route.0", end_of_entries())
      expect_refusal(run_command("parked copy"), parking_lost)
    }
  })
}

test "parked work is protected in a folder that has no version" with scenarios {
  scenarios.run(main, autostart: false, () => {
    expect run("bo: begin; bo: park; {each("", "bo: resume; bo: commit")}").exit_code == 0
    cut("hill/route.0", end_of_entries() - 1)
    expect_refusals("hill", parking_lost)

    for path in ["hill/route.0", "hill/route.1"] { remove_file(path) }
    for command in ["parked hill", "run hill"] {
      expect_refusal(run_command(command), parking_lost)
    }
  })
}

test "a change to parked work that can't be saved isn't reported, and exits with 3" with scenarios {
  with_route(() => {
    expect run("bo: begin; bo: park; di: begin; di: park").exit_code == 0
    process = start_command("run hill")
    wait(1s)
    set_disk_fault(:full)
    process.type_text(
      "bo: resume\nbo: {each("park", "park for cy", "park for di", "abort", "commit")}\n"
    )
    expect process.wait_for_exit(1m) == 3
    expect process.stdout() == "bo: resumed 0 edits at version 1\n"
    expect process.stderr().contains("walk: the change to parked work wasn't saved")
    expect run_command("parked hill").stdout
      == "bo: 0 edits at version 1\ndi: 0 edits at version 1\n"
  })
}

// This leaves out standard error, where a run tells of recovering from a crash.
fn state_of(folder: Str) -> Text {
  outcome = run_command("run {folder}", input: "parked\nhistory")
  expect outcome.exit_code == 0
  outcome.stdout
}

test "whatever fails, parked work is replaced, ended or committed whole" with scenarios {
  set_time_limit(120s)
  sequel = each(Sequel.all)
  with_route(() => {
    expect run(parking).exit_code == 0
    before = state_of("hill")
    expect run_command("run dale", input: setup + parking + sequel.lines).exit_code == 0
    after = state_of("dale")
    expect after.starts_with("{sequel.listing}version 1")

    outcome = simulate(() => run(sequel.lines))
    if each(false, true) { power_loss() }
    found = state_of("hill")
    expect found == before or found == after
    if outcome.stdout.count("\n") == sequel.lines.count("\n") { expect found == after }
    if outcome.stderr.contains("wasn't saved") { expect found == before }
    if found == before { expect run(sequel.lines).exit_code == 0 }

    power_loss()
    expect state_of("hill") == after
  })
}

test "whatever fails in a folder's first park, all that was reported stays protected"
    with scenarios {
  with_route(() => {
    start = end_of_entries()
    is_reported = simulate(() => run(parking)).stdout.contains("parked")
    power_loss()

    listing = run_command("parked hill")
    expect listing.exit_code == 0
    expect listing.stdout == "bo: 2 edits at version 1\n"
      or (listing.stdout == "" and not is_reported)
    if is_reported {
      cut("hill/route.0", start)
      expect_refusal(run_command("parked hill"), parking_lost)
    }

    cut_into_commit("ann")
    expect_refusal(run_command("show hill"), "version 1 is missing")
  })
}

test "whatever fails, work that was never parked is handed over whole or not at all"
    with scenarios {
  with_route(() => {
    outcome = simulate(() => run(parking.replace("park", "park for cy")))
    if each(false, true) { power_loss() }

    listing = run_command("parked hill")
    expect listing.exit_code == 0
    if listing.stdout == "" and not outcome.stdout.contains("parked") { return }

    expect listing.stdout == "cy: 2 edits at version 1\n"
    expect run("cy: resume; cy: show").stdout.ends_with("3 stops\n  1. x\n  2. b\n  3. a\n")
  })
}

test "a handover never replaces what an earlier run parked" with scenarios {
  with_route(() => {
    expect run("{parking} cy: begin at 0; cy: insert y at end; cy: park").exit_code == 0
    for (name, contents) in files_in("hill") { write_file("dale/{name}", contents) }
    expect run_command("run dale", input: "bo: resume\nbo: park").exit_code == 0
    expect run("bo: resume; bo: park for cy; parked") == CommandResult {
      exit_code: 2,
      stdout: "bo: resumed 2 edits at version 1\nbo: parked 2 edits at version 1\n",
      stderr: "walk: line 2: cy already has parked work, so nothing was handed over\n",
    }

    expect files_in("hill") == files_in("dale")
  })
}

test "a refused handover parks the giver's edits, and then stops the script" with scenarios {
  scenarios.run(main, autostart: false, () => {
    expect_run(
      """
        ann: begin; ann: insert well at end; ann: commit; bo: begin; bo: insert gate at start
        bo: park; ann: begin; ann: insert kiosk at end; ann: park for bo; show
        """,
      exit_code: 2,
      stdout: """
        ann: began at version 0
        ann: will insert "well" between the start and the end
        ann: committed version 1
        bo: began at version 1
        bo: will insert "gate" between the start and "well"
        bo: parked 1 edit at version 1
        ann: began at version 1
        ann: will insert "kiosk" between "well" and the end
        ann: parked 1 edit at version 1
        """,
      complaint: "line 9: bo already has parked work, so nothing was handed over",
    )

    expect_run(
      "parked; cy: begin; cy: remove well; ann: resume; ann: insert mill at end; ann: park for cy",
      exit_code: 2,
      stdout: """
        ann: 1 edit at version 1
        bo: 1 edit at version 1
        cy: began at version 1
        cy: will remove "well" from between the start and the end
        ann: resumed 1 edit at version 1
        ann: will insert "mill" between "kiosk" and the end
        ann: parked 2 edits at version 1
        """,
      complaint: "line 6: cy has a transaction open, so nothing was handed over",
    )

    expect_run(
      """
        parked; bo: resume; bo: commit; ann: resume; ann: park for bo; bo: resume; bo: commit
        parked; show
        """,
      exit_code: 0,
      stdout: """
        ann: 2 edits at version 1
        bo: 1 edit at version 1
        bo: resumed 1 edit at version 1
        bo: committed version 2
        ann: resumed 2 edits at version 1
        ann: parked 2 edits at version 1 for bo
        bo: resumed 2 edits at version 1
        bo: committed version 3
        version 3: 4 stops
          1. gate
          2. well
          3. kiosk
          4. mill
        """,
    )
  })
}

test "whatever fails, a refused handover parks whole or not at all, and spares the relief"
    with scenarios {
  set_time_limit(120s)
  is_relief_open = each(false, true)
  script = "{if is_relief_open { "cy: begin\n" } else { "" }}{Sequel.hands_over.lines}"
  relief_work = if is_relief_open { "" } else { "cy: 0 edits at version 1\n" }
  with_route(() => {
    expect run(parking).exit_code == 0
    if not is_relief_open { expect run("cy: begin; cy: park").exit_code == 0 }

    outcome = simulate(() => run(script))
    power_loss()

    found = run_command("parked hill").stdout
    before = "bo: 2 edits at version 1\n{relief_work}"
    after = "bo: 3 edits at version 1\n{relief_work}"
    expect found == before or found == after
    if outcome.stdout.contains("bo: parked") { expect found == after }
    if outcome.stderr.contains("nothing was handed over") { expect found == after }
    if outcome.stderr.contains("wasn't saved") { expect found == before and outcome.exit_code == 3 }
  })
}

test "a reader never sees half of a handover" with scenarios {
  (first, second) = each(("parked hill", "run hill"), ("run hill", "parked hill"))
  script = Sequel.hands_over.lines
  with_route(() => {
    expect run(parking).exit_code == 0
    check_concurrent(first, second, ["parked hill"], first_input: script, second_input: script)
  })
}

test "parked work is listed beside a run that changes it" with scenarios {
  (first, second) = each(("parked hill", "run hill"), ("run hill", "parked hill"))
  is_first_park = each(true, false)
  script: Str = if is_first_park { parking } else { Sequel.commits.lines }
  with_route(() => {
    if not is_first_park { expect run(parking).exit_code == 0 }
    check_concurrent(
      first,
      second,
      ["parked hill", "history hill"],
      first_input: script,
      second_input: script,
    )
  })
}

fn commit_to(folder: Str, stop: Str) -> CommandResult {
  run_command("run {folder}", input: "ann: begin\nann: insert {stop} at end\nann: commit\n")
}

fn expect_only(stop: Str, folder: Str) {
  expect run_command("show {folder}")
    == CommandResult { stdout: "version 1: 1 stop\n  1. {stop}\n" }
}

test "a route can be created around one called from" with scenarios {
  scenarios.run(main, autostart: false, () => {
    expect commit_to("depot/from", "well").exit_code == 0
    expect run_command("run depot", input: "show")
      == CommandResult { stdout: "version 0: 0 stops\n" }
    expect commit_to("depot", "mill").exit_code == 0
    expect_only("mill", "depot")
    expect_only("well", "depot/from")
  })
}

test "a route behaves the same, whatever other route is in its folder" with scenarios {
  inner = "depot/{each("from", "from/store/begun", "store~", "route~.0", "route~.1", "to")}"
  is_outer_first = each(false, true)
  scenarios.run(main, autostart: false, () => {
    if is_outer_first {
      for folder in ["depot", "hill"] { expect run_command("run {folder}").exit_code == 0 }
    }

    expect commit_to(inner, "well").exit_code == 0
    files = files_in(inner)
    for command in ["show _", "run _", "history _", "parked _"] {
      alone = run_command(command.replace("_", "hill"), input: setup + parking)
      expect run_command(command.replace("_", "depot"), input: setup + parking)
        == CommandResult { ..alone, stderr: alone.stderr.replace("hill", "depot") }
    }

    for path in ["depot/route.0", "depot/route.1"] { remove_file(path) }
    expect_refusal(run_command("run depot"), "version 1 is missing")
    expect files_in(inner) == files
  })
}

test "whatever fails as a route is created around another, both then open" with scenarios {
  set_time_limit(120s)
  scenarios.run(main, autostart: false, () => {
    expect commit_to("depot/from", "well").exit_code == 0
    is_reported = simulate(() => commit_to("depot", "mill")).stdout.contains("committed")
    if each(false, true) { power_loss() }

    if state_of("depot") == "" {
      expect not is_reported and commit_to("depot", "mill").exit_code == 0
    }

    power_loss()
    expect_only("mill", "depot")
    expect_only("well", "depot/from")
  })
}

test "a run that creates a route around another takes turns with other commands" with scenarios {
  (first, second) = each(("run depot", "run depot"), ("run depot", "run depot/from"))
  scenarios.run(main, autostart: false, () => {
    expect commit_to("depot/from", "well").exit_code == 0
    check_concurrent(
      first,
      second,
      reads: ["history depot", "history depot/from"],
      busy: ["another run"],
      first_input: commit_by("bo"),
      second_input: commit_by("cy"),
    )
    expect state_of("depot").starts_with("version 1")
  })
}
