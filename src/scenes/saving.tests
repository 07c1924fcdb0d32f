// Commits, parked work and labels are saved whole, or the run says that they weren't.
import server/scenarios {
  CommandResult, check_all_or_nothing, power_loss, run_command, set_disk_fault,
}
import ../main { first_version, run, setup, with_route }
import ./folders { copy_folder }
import ./steps { Sequel, commit_by, parking, state_of, type_after }

// A transaction that leaves the labels after "a" crowded.
fn crowding() -> Text {
  inserts = List.filled_by(30, number => "bo: insert {number} after a;").join("")
  "bo: begin; {inserts} bo: commit;"
}

// Returns the last line of a run that can't save version 2, after what `spoil` has done.
fn complaint_after(spoil: fn()) -> Text {
  process = type_after(spoil, commit_by("bo"))
  expect process.wait_for_exit(1m) == 3 and not process.stdout().contains("committed")
  process.stderr().lines().last() else panic("it gave no message")
}

test "crowded labels are spread out between lines, and last to the next run" with scenarios {
  with_route(() => {
    output = run("{crowding()} ;;;;;; {each("", "relabel")}; labels").stdout
    listing = run_command("labels hill").stdout
    expect output.ends_with(listing)

    labels = listing.lines().filter_map(line => line.cut(' ').0.parse_digits(16))
    expect labels.size == 32
    for at in 1..32 { expect labels[at] - labels[at - 1] > 256 }
  })
}

test "whatever fails, a commit is saved whole or not at all" with scenarios {
  // Beginning at version 1 makes the script harmless to run twice.
  script = "bo: begin at 1\nbo: insert x after a\nbo: move a at end\nbo: commit\n"

  // The tally needn't count a version that was never reported.
  with_route(
    () => check_all_or_nothing("run hill", input: script, reads: ["history hill"], ignored_files: [
      "hill/route.tally",
    ])
  )
}

test "whatever fails amid commits and relabeling, reported versions survive" with scenarios {
  script = "{crowding()} bo: begin; bo: reverse a through b; bo: commit; relabel"
  with_route(() => {
    // The folder "dale" shows what each version should be.
    expect run_command("run dale", input: setup + script.replace(";", "\n")).exit_code == 0
    CommandResult { stdout: output, stderr: complaint, .. } = simulate(() => run(script))

    // The next run carries on from what it finds, and that has to outlast a power cut too.
    expect run("cy: begin; cy: insert z at end; cy: commit").exit_code == 0
    power_loss()

    history = run_command("history hill").stdout
    saved = history.count("by bo")
    expect output.count("committed") <= saved <= output.count("committed") + 1
    if complaint.contains("wasn't saved") { expect saved == output.count("committed") }
    expect history.contains("version {saved + 2} by cy")
    for version in 0..=saved + 1 {
      expect run_command("show hill {version}") == run_command("show dale {version}")
    }
  })
}

test "whatever fails, parked work is replaced, ended or committed whole" with scenarios {
  set_time_limit(120s)
  sequel = each(Sequel.all)
  with_route(() => {
    expect run(parking).exit_code == 0
    before = state_of("hill")
    expect run_command("run dale", input: setup + parking + sequel.lines).exit_code == 0
    after = state_of("dale")
    expect after.starts_with("{sequel.listing}version 1")

    outcome = simulate(() => run(sequel.lines))
    if each(false, true) { power_loss() }
    found = state_of("hill")
    expect found == before or found == after
    if outcome.stdout.count("\n") == sequel.lines.count("\n") { expect found == after }
    if outcome.stderr.contains("wasn't saved") { expect found == before }
    if found == before { expect run(sequel.lines).exit_code == 0 }

    power_loss()
    expect state_of("hill") == after
  })
}

test "a full disk stops a commit, and only postpones relabeling" with scenarios {
  with_route(() => {
    (script, exit_code, complaint) = each(
      ("bo: begin\nbo: remove a\nbo: commit\n", 3, "walk: version 2 wasn't saved"),
      ("relabel\n", 0, "walk: the new labels couldn't be saved"),
    )
    process = type_after(() => set_disk_fault(:full), script)
    process.close_input()
    expect process.wait_for_exit(1m) == exit_code and process.stderr().contains(complaint)
    expect not process.stdout().contains("committed")
    expect run_command("show hill").stdout == first_version
  })
}

test "a change to parked work that can't be saved isn't reported, and exits with 3" with scenarios {
  with_route(() => {
    expect run("bo: begin; bo: park; di: begin; di: park").exit_code == 0
    step = each("park", "park for cy", "park for di", "abort", "commit")
    process = type_after(() => set_disk_fault(:full), "bo: resume\nbo: {step}\n")
    expect process.wait_for_exit(1m) == 3
    expect process.stdout() == "bo: resumed 0 edits at version 1\n"
    expect process.stderr().contains("walk: the change to parked work wasn't saved")
    expect run_command("parked hill").stdout
      == "bo: 0 edits at version 1\ndi: 0 edits at version 1\n"
  })
}

test "a version that's saved but can't be counted isn't reported as committed" with scenarios {
  with_route(() => {
    expect complaint_after(() => set_disk_fault(:error_after(1)))
      .starts_with("walk: version 2 was saved, but couldn't be counted: ")

    set_disk_fault(:ok)
    power_loss()
    expect run_command("show hill").stdout.starts_with("version 2:")
  })
}

test "a save into a folder that was replaced says just once that it's in doubt" with scenarios {
  with_route(() => {
    expect complaint_after(() => copy_folder("hill", "hill"))
      == "walk: version 2 may or may not have been saved"
  })
}

// Each simulated fault has a cause to give. The test above has the failure that has none.
test "whatever fails, a save tells its fate once, and then only a reason" with scenarios {
  fates = ["wasn't saved", "may or may not have been saved", "was saved, but couldn't be counted"]
  with_route(() => {
    outcome = simulate(() => run(commit_by("bo")))
    complaint = outcome.stderr.cut_text("walk: version 2 ").1 else return
    (fate, reason) = complaint.trim().cut_text(": ")
    expect fates.has(fate)
    expect reason is some(why) and not why.is_blank() and not fates.any(told => why.contains(told))
  })
}
