// Scripts, and ways to run them, that several of this folder's tests use.
import server/scenarios { HostProcess, run_command, set_disk_fault, start_command, wait }

pub const parking = "bo: begin\nbo: insert x after a\nbo: move a at end\nbo: park\n"

// What a second run does with the work that `parking` left.
pub table Sequel | lines: Str                                    | listing: Str {
  parks_again    | "bo: resume\nbo: remove b\nbo: park\n"        | "bo: 3 edits at version 1\n"
  hands_over     | "bo: resume\nbo: remove b\nbo: park for cy\n" | "cy: 3 edits at version 1\n"
  aborts         | "bo: resume\nbo: abort\n"                     | ""
  commits        | "bo: resume\nbo: commit\n"                    | ""
}

pub fn commit_by(author: Str) -> Text {
  "{author}: begin\n{author}: insert {author}-door at end\n{author}: commit\n"
}

// This leaves out standard error, where a run tells of recovering from a crash.
pub fn state_of(folder: Str) -> Text {
  outcome = run_command("run {folder}", input: "parked\nhistory")
  expect outcome.exit_code == 0
  outcome.stdout
}

// Starts a run, and only types its script once it has opened the route and `spoil` has been done.
pub fn type_after(spoil: fn(), script: Str) -> HostProcess {
  process = start_command("run hill")
  wait(1s)
  spoil()
  process.type_text(script)
  process
}

// Starts a run, and leaves it with version 2 written, and waiting for the disk to sync that.
pub fn start_slow_commit() -> HostProcess {
  writer = type_after(() => set_disk_fault(:slow(10s)), "bo: begin\nbo: remove a\nbo: commit\n")
  wait(1s)
  writer
}

pub fn kill_amid_commit() {
  start_slow_commit().signal(:kill)
  set_disk_fault(:ok)
}
