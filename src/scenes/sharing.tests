// Runs and readers that use one folder at the same time.
import sim { FaultKind }
import server/scenarios {
  CommandResult, HostProcess, check_concurrent, power_loss, remove_file, run_command,
  set_disk_fault, start_command, wait,
}
import ../main { first_version, run, with_route }
import ./folders { contents_of, cut }
import ./steps { Sequel, commit_by, kill_amid_commit, parking, start_slow_commit }

type LastRun = ended | killed | torn

test "two runs at once act as if one ran after the other" with scenarios {
  with_route(
    () => check_concurrent(
      "run hill",
      "run hill",
      reads: ["history hill"],
      busy: ["another run"],
      first_input: "bo: begin\nbo: insert x after a\nbo: commit\n",
      second_input: "cy: begin\ncy: insert y after a\ncy: commit\n",
    )
  )
}

test "a commit isn't shown while it's being saved, as the save may yet fail" with scenarios {
  with_route(() => {
    writer = start_slow_commit()
    reader = start_command("show hill")
    wait(1s)
    set_disk_fault(:error)
    expect writer.wait_for_exit(1m) == 3
    expect reader.wait_for_exit(1m) == 0 and reader.stdout() == first_version
  })
}

test "a killed run's last commit outlasts a power cut, once it has been shown" with scenarios {
  with_route(() => {
    kill_amid_commit()
    shown = CommandResult { stdout: "version 2: 1 stop\n  1. b\n" }
    expect run_command("show hill") == shown
    power_loss()
    expect run_command("show hill") == shown
  })
}

// Kills and disk errors are tried apart. If a sync fails, and the run is killed before it can take
// the entry back, no reader can tell that the entry will never reach the disk.
test "whatever fails, what a command has printed stays in the history" with scenarios {
  script = "bo: begin\nbo: remove a\nbo: commit\nbo: begin\nbo: remove b\nbo: commit\n"
  with_route(() => {
    // One reader comes at any point in the run, and the others after it.
    printed = simulate(except: [each(FaultKind.error, :crash)], () => {
      writer = start_command("run hill", piped_input: script)
      beside = run_command("history hill")
      _ = writer.wait_for_exit(1m)
      [beside, run_command("history hill"), run("history")]
    })

    power_loss()
    expect run("cy: begin; cy: insert z at end; cy: commit").exit_code == 0
    history = run_command("history hill").stdout
    for outcome in printed {
      expect history.starts_with(outcome.stdout) and not outcome.stderr.contains("missing")
    }
  })
}

test "a route can be read from a disk that can't sync, with a warning" with scenarios {
  with_route(() => {
    set_disk_fault(:error)
    outcome = run_command("show hill")
    expect outcome.exit_code == 0 and outcome.stdout == first_version
    expect outcome.stderr.contains("may not outlast a power cut")
  })
}

test "however the last run ended, a reader and a run never turn each other away" with scenarios {
  set_time_limit(120s)

  // With no script, the run only recovers.
  script = each("", "cy: begin\ncy: insert y at end\ncy: commit\n")
  reader = each("show hill", "history hill", "labels hill")
  (first, second) = each((reader, "run hill"), ("run hill", reader))
  with_route(() => {
    match each(LastRun.all) {
      :ended => {}
      :killed => kill_amid_commit()
      :torn => {
        kill_amid_commit()
        log = contents_of("hill/route.0")
        cut("hill/route.0", log.find_last('o') else panic("it ends with bo's commit"))
      }
    }

    check_concurrent(first, second, ["history hill"], first_input: script, second_input: script)
  })
}

test "a reader isn't turned away while a commit creates the tally" with scenarios {
  (first, second) = each(("show hill", "run hill"), ("run hill", "show hill"))
  script = commit_by("bo")
  with_route(() => {
    remove_file("hill/route.tally")
    check_concurrent(first, second, ["history hill"], first_input: script, second_input: script)
  })
}

test "parked work is listed beside a run that changes it" with scenarios {
  (first, second) = each(("parked hill", "run hill"), ("run hill", "parked hill"))
  is_first_park = each(true, false)
  script: Str = if is_first_park { parking } else { Sequel.commits.lines }
  with_route(() => {
    if not is_first_park { expect run(parking).exit_code == 0 }
    check_concurrent(
      first,
      second,
      ["parked hill", "history hill"],
      first_input: script,
      second_input: script,
    )
  })
}

test "a reader never sees half of a handover" with scenarios {
  (first, second) = each(("parked hill", "run hill"), ("run hill", "parked hill"))
  script = Sequel.hands_over.lines
  with_route(() => {
    expect run(parking).exit_code == 0
    check_concurrent(first, second, ["parked hill"], first_input: script, second_input: script)
  })
}

test "a commit is saved while readers keep coming" with scenarios {
  with_route(() => {
    writer = start_command("run hill")
    wait(1s)
    set_disk_fault(:slow(1s))
    for second in 0..20 {
      _ = start_command("show hill")
      if second == 2 { writer.type_text("bo: begin\nbo: remove a\nbo: commit\n") }
      wait(1s)
    }

    expect writer.stdout().contains("committed version 2")
  })
}

test "however readers and commits crowd each other, each soon has its turn" with scenarios {
  reader = each("show hill", "history hill", "labels hill")
  readers_per_sync = each(1, 3)
  script = "bo: begin\nbo: move a at end\nbo: commit\n".repeat(100)
  with_route(() => {
    set_disk_fault(:slow(1s))
    writer = start_command("run hill", piped_input: script)

    // In each round the run gets further, and all the readers of the round before are answered.
    var earlier = List<HostProcess>()
    for _ in 0..3 {
      committed = writer.stdout().count("committed")
      var readers = List<HostProcess>()
      for _ in 0..8 * readers_per_sync {
        readers.push(start_command(reader))
        wait(1s / readers_per_sync)
      }

      expect writer.stdout().count("committed") > committed
      expect earlier.all(process => process.exit_code() == 0)
      earlier = readers
    }
  })
}
