// The command that drives the engine.
import cli
import io
import system
import ./journal { Journal }
import ./script { Query }
import ./sessions
import ./store { Store }
import ./trouble { Trouble }
import ./wording

// Keeps a delivery route, which several sessions can reorder at once.
data Options { command: Command }

type Command =
  | run(folder: cli.File, script: cli.File?)  // run a script, or else standard input
  | show(folder: cli.File, version: Size?)    // print the route at a version, or else the latest
  | history(folder: cli.File)                 // list each version's edits
  | labels(folder: cli.File)                  // print the latest route with its position labels
  | parked(folder: cli.File)                  // list each session's parked work

Options is cli.Cli { command as "COMMAND" }

table Exit  | code: u8 {
  done      | 0
  lost_work | 1
  mistake   | 2
  trouble   | 3
}

type BadLine { number: Int, message: Text }

// Only the journal changes the folder, and records only count as saved by going through it.
claim never uses files except [
  files.read,
  io.lock,
  io.File.lock,
  io.sync,
  Journal.open,
  Journal.save,
]

claim never uses Store.take_unsaved except [Journal.open, Journal.save, journal.load]

// Only a script's lines act on transactions, so the relabeling between them can't end one.
claim never uses Store.begin except [sessions.run_line]
claim never uses Store.stage except [sessions.run_line]
claim never uses Store.park except [sessions.run_line]
claim never uses Store.hand_over except [sessions.run_line]
claim never uses Store.resume except [sessions.run_line]
claim never uses Store.update except [sessions.run_line]
claim never uses Store.commit except [sessions.run_line]
claim never uses Store.abort except [sessions.run_line]

fn main() -> u8 {
  options = cli.read<Options>("walk") catch e { return cli.report(e) }
  exit = perform(options.command) catch failure {
    return match failure {
      BadLine(line) => report(:mistake, "line {line.number}: {line.message}")
      store.Misuse(reason) => report(:mistake, wording.misuse(reason))
      store.DamagedWork(_) => report(:trouble, Trouble.damaged.message())
      io.Error(e) => report(:trouble, "{e}")
      Trouble(reason) => report(:trouble, reason.message())
    }
  }

  exit.code
}

fn perform(command: Command) -> Exit {
  match command {
    :run(folder, script) => run_script(folder.path(), io.reader_or_stdin(script?.path()))
    :show(folder, version) => print_answer(folder.path(), :show(version))
    :history(folder) => print_answer(folder.path(), :history)
    :labels(folder) => print_answer(folder.path(), :labels)
    :parked(folder) => print_answer(folder.path(), :parked)
  }
}

// A failure to save ends the run, so nothing is ever built on a commit that isn't on the disk.
fn run_script(folder: Path, take input: io.Reader) -> Exit {
  // Nothing is printed while a version or a change to parked work is unsaved, or after a failed
  // save.
  claim never uses Stdout except [print_reply]
  claim before print_reply(_, _) { Journal.save never failed }

  var store = Store.new(), number = 0, lost_work = false
  var log = Journal.open(folder, edit store)
  while input.read_line() is some(line) {
    // Each line starts with every version and all parked work on the disk.
    invariant store.has_saved_all_work()

    number += 1
    saved_counts = store.counts()
    reply = sessions.run_line(edit store, line)

    // A commit or a change to parked work has to be saved before it's reported. New labels wait to
    // be saved with one, so that relabeling has no write of its own that could fail while
    // transactions are open.
    if store.counts() != saved_counts { log.save(edit store) }
    print_reply(store, reply)
    if reply.mistake is some(message) { fail BadLine { number, message } }

    lost_work = lost_work or reply.lost_work
    _ = store.relabel_next()
  }

  ending = sessions.unfinished(store)
  print_reply(store, ending)
  finish_relabeling(edit store, edit log)
  if lost_work or ending.lost_work { :lost_work } else { :done }
}

fn print_reply(store: Store, reply: sessions.Reply) {
  proved require store.has_saved_all_work()

  io.write_stdout(reply.text)
}

// If this isn't saved, the route keeps its old labels, and the next run finds the same crowding.
fn finish_relabeling(edit store: Store, edit log: Journal) {
  while store.relabel_next() {}
  log.save(edit store) catch _ { Log.line("walk: the new labels couldn't be saved") }
}

fn print_answer(folder: Path, query: Query) -> Exit {
  io.write_stdout(sessions.answer(journal.load(folder), query))
  :done
}

fn report(exit: Exit, message: Str) -> u8 {
  io.report(exit.code, "walk: {system.unquoted_line(message)}")
}
