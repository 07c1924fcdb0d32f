// Folders whose files are damaged, missing or cut short.
import server/scenarios { CommandResult, power_loss, remove_file, run_command, write_file }
import ../main { expect_refusal, first_version, run, with_machine, with_route }
import ./folders {
  contents_of, copy_folder, cut, cut_into_commit, end_of_commit, end_of_entries, files_in,
}
import ./steps { Sequel, commit_by, kill_amid_commit, parking }

const parking_lost = "walk: the route's history was cut short: a change to parked work is missing\n"

// How a folder came by its second and third versions. Recovering moves the log to its other file.
type Past = two_runs | recovered | relabeled

fn add_two_versions(past: Past) {
  if past is :recovered { kill_amid_commit() } else { expect run(commit_by("bo")).exit_code == 0 }
  expect run(commit_by("cy")).exit_code == 0
  if past is :relabeled { expect run("relabel").exit_code == 0 }
}

// Each size at which a file loses some of its data, and a few in the zeros that pad the log.
fn shorter_sizes(contents: [u8]) -> List<Int> {
  last = contents.find_last_where(byte => byte != 0) else return []
  (List.filled_by(last + 3, size => size) + [contents.size - 1]).filter(
    size => size < contents.size
  )
}

fn expect_refusals(folder: Str, reason: Str) {
  files = files_in(folder)
  for command in ["show _", "show _ 1", "history _", "labels _", "parked _", "run _", "run _"] {
    expect_refusal(run_command(command.replace("_", folder), input: commit_by("eve")), reason)
  }

  expect files_in(folder) == files
}

fn expect_version(folder: Str, version: Int) {
  expected = run_command("show hill {version}").stdout
  for outcome in [run_command("show {folder}"), run_command("run {folder}", input: "show")] {
    expect outcome.exit_code == 0 and outcome.stdout == expected
  }
}

// Checks a folder whose log was cut to `left`, against "hill", which has all three versions.
fn expect_what_is_left(folder: Str, left: [u8], is_damaged: Bool) {
  if is_damaged { return expect_refusals(folder, "the journal is damaged") }

  kept = ["ann", "bo", "cy"].count(author => end_of_commit(left, author) is not none)
  if kept < 3 {
    lost = if kept == 2 { "version 3 is" } else { "versions {kept + 1} to 3 are" }
    expect_refusals(folder, "{lost} missing")
    remove_file("{folder}/route.tally")
  }

  expect_version(folder, kept)
}

test "a damaged log is refused, and not read as a shorter history" with scenarios {
  with_route(() => {
    expect run("bo: begin; bo: remove a; bo: commit").exit_code == 0
    for path in ["hill/route.0", "hill/route.1"] {
      write_file(path, contents_of(path).replace("ann", "anx"))
    }

    outcome = run_command(each("show hill", "run hill"))
    expect outcome.exit_code == 3 and outcome.stdout == "" and outcome.stderr.contains("damaged")
  })
}

test "a route that has lost its spare file isn't said to be absent" with scenarios {
  with_route(() => {
    write_file("copy/route.0", contents_of("hill/route.0"))
    expect run_command("show copy")
      == CommandResult { exit_code: 3, stderr: "walk: the route's file route.1 is missing\n" }
  })
}

test "a reader says that there's no route only if none of its files is there" with scenarios {
  reader = each("show", "history", "labels", "parked")
  (has_first, has_second, has_queue) = (each(true, false), each(true, false), each(true, false))
  with_route(() => {
    write_file("copy/notes.txt", "")
    for (name, is_kept) in [("0", has_first), ("1", has_second), ("queue", has_queue)] {
      contents = contents_of("hill/route.{name}")
      if is_kept { write_file("copy/route.{name}", contents) }
    }

    outcome = run_command("{reader} copy")
    complaint = match (has_first, has_second) {
      (true, true) => {
        expect outcome == run_command("{reader} hill")
        return
      }
      (true, false) => "the route's file route.1 is missing"
      (false, true) => "the route's file route.0 is missing"
      (false, false) => "there is no route in that folder"
    }

    expect outcome == CommandResult { exit_code: 3, stderr: "walk: {complaint}\n" }
  })
}

test "a tally that has lost its whole log isn't taken for a new route" with scenarios {
  with_route(() => {
    for path in ["hill/route.0", "hill/route.1"] { remove_file(path) }
    for command in ["show hill", "run hill", "run hill", "show hill"] {
      expect_refusal(run_command(command, input: commit_by("bo")), "version 1 is missing")
    }
  })
}

test "a copy that was cut short doesn't pass for the whole route" with scenarios {
  with_machine(() => {
    expect run(List.filled_by(200, at => commit_by("s{at + 1}")).join("")).exit_code == 0
    cut("hill/route.0", 4096)
    left = contents_of("hill/route.0")
    kept = List.filled_by(200, at => end_of_commit(left, "s{at + 1}")).count(end => end is not none)
    expect_refusals("hill", "versions {kept + 1} to 200 are missing")
  })
}

test "a log that's cut where a version ends is refused until README.md's step" with scenarios {
  with_route(() => {
    expect run(commit_by("bo") + commit_by("cy")).exit_code == 0
    second_version = run_command("show hill 2")
    end = end_of_commit(contents_of("hill/route.0"), "bo") else panic("bo committed")
    cut("hill/route.0", end)
    expect_refusals("hill", "version 3 is missing")

    remove_file("hill/route.tally")
    expect run_command("show hill") == second_version
    expect run(commit_by("di")).stdout.ends_with("di: committed version 3\n")

    cut_into_commit("di")
    expect_refusals("hill", "version 3 is missing")
  })
}

test "wherever a file is cut, each command has every version or refuses the folder" with scenarios {
  set_time_limit(120s)
  past = each(Past.all)
  with_route(() => {
    add_two_versions(past)
    files = files_in("hill")

    // The log itself notices a cut in its first line, or in what it copied as it recovered.
    log_name = if past is :recovered { "route.1" } else { "route.0" }
    log = contents_of("hill/{log_name}")
    copied = if past is :recovered { end_of_commit(log, "bo") else panic("it's there") } else { 0 }
    sealed = copied + log[copied + 1..].find_or_end('\n') + 2
    expect files.has((log_name, log))

    for (cut_name, whole) in files {
      for size in shorter_sizes(whole) {
        copy_folder("hill", "copy")
        cut("copy/{cut_name}", size)
        if cut_name == log_name {
          expect_what_is_left("copy", log[..size], is_damaged: size < sealed)
        } else {
          expect_version("copy", 3)
        }
      }
    }
  })
}

test "whatever fails, the route opens, and losing a reported version is noticed" with scenarios {
  with_machine(() => {
    expect run("").exit_code == 0
    output = simulate(() => run(commit_by("bo") + commit_by("cy"))).stdout
    later = if each(false, true) { run(commit_by("di")) } else { CommandResult {} }
    expect later.exit_code == 0
    power_loss()

    history = run_command("history hill")
    expect history.exit_code == 0
    reported =
      ["bo", "cy", "di"].filter(name => (output + later.stdout).contains("{name}: committed"))
    expect reported.all(name => history.stdout.contains("by {name}"))

    latest = reported.last() else return
    cut_into_commit(latest)
    expect_refusal(run_command("show hill"), "missing")
  })
}

test "a folder with no tally, or a garbled one, is protected from its next commit" with scenarios {
  is_garbled = each(false, true)
  with_route(() => {
    remove_file("hill/route.tally")
    if is_garbled { write_file("hill/route.tally", "9".repeat(100)) }
    for outcome in [run_command("show hill"), run("show")] {
      expect outcome.exit_code == 0 and outcome.stdout == first_version
      expect if is_garbled {
        outcome.stderr.contains("tally is damaged")
      } else {
        outcome.stderr == ""
      }
    }

    end = end_of_commit(contents_of("hill/route.0"), "ann") else panic("ann committed")
    expect run(commit_by("bo")).exit_code == 0
    cut("hill/route.0", end)
    expect_refusals("hill", "version 2 is missing")
  })
}

test "a cut that loses a park or its end is refused until README.md's step" with scenarios {
  set_time_limit(120s)
  sequel = each(Sequel.all)
  with_route(() => {
    start = end_of_entries()
    expect run(parking).exit_code == 0
    parked = end_of_entries()
    expect run(sequel.lines).exit_code == 0

    for size in start..end_of_entries() {
      copy_folder("hill", "copy")
      cut("copy/route.0", size)
      expect_refusals(
        "copy",
        if sequel is :commits { "version 2 is missing" } else { parking_lost },
      )

      remove_file("copy/route.tally")
      listing = if size < parked { "" } else { "bo: 2 edits at version 1\n" }
      expect run_command("parked copy") == CommandResult { stdout: listing }
      expect_version("copy", 1)
    }
  })
}

test "a cut tally loses no parked work, and the next park mends it" with scenarios {
  with_route(() => {
    expect run(parking).exit_code == 0
    for size in shorter_sizes(contents_of("hill/route.tally")) {
      copy_folder("hill", "copy")
      cut("copy/route.tally", size)
      expect run_command("run copy", input: "bo: resume\nbo: park").exit_code == 0
      cut("copy/route.0", end_of_entries())
      expect_refusal(run_command("parked copy"), parking_lost)
    }
  })
}

test "parked work is protected in a folder that has no version" with scenarios {
  with_machine(() => {
    expect run("bo: begin; bo: park; {each("", "bo: resume; bo: commit")}").exit_code == 0
    cut("hill/route.0", end_of_entries() - 1)
    expect_refusals("hill", parking_lost)

    for path in ["hill/route.0", "hill/route.1"] { remove_file(path) }
    for command in ["parked hill", "run hill"] {
      expect_refusal(run_command(command), parking_lost)
    }
  })
}

test "whatever fails in a folder's first park, all that was reported stays protected"
    with scenarios {
  with_route(() => {
    start = end_of_entries()
    is_reported = simulate(() => run(parking)).stdout.contains("parked")
    power_loss()

    listing = run_command("parked hill")
    expect listing.exit_code == 0
    expect listing.stdout == "bo: 2 edits at version 1\n"
      or (listing.stdout == "" and not is_reported)
    if is_reported {
      cut("hill/route.0", start)
      expect_refusal(run_command("parked hill"), parking_lost)
    }

    cut_into_commit("ann")
    expect_refusal(run_command("show hill"), "version 1 is missing")
  })
}
