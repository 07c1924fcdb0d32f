// Keeps a store in a folder, as a write-ahead log of its records. Every version stays readable, so
// the log is itself the data, and is never compacted.
import backoff
import bytes { Bytes }
import error
import io
import server/wal
import ./records { Record, can_replay, history_of }
import ./store { Store }

const log_name = "route"
const log_files: List<Text> = ["route.0", "route.1"]
const queue_name = "route.queue"
const no_route = "there is no route in that folder"

// One entry of the log, which a crash leaves whole or not at all.
data Batch { records: List<Record> }

Batch is Bytes { is_saved = true }

pub type Journal { folder: Path, log: wal.BlockingLog }

pub data Trouble { message: Text }

// Loads a folder into an empty store, creating the folder if need be, and locks out other writers.
pub fn Journal.open(folder: Path, edit store: Store) -> Journal {
  claim if (old store).unsaved.is_empty() { store.unsaved.is_empty() }

  log = wal.open_blocking(folder, log_name, entry => replay(edit store, entry)) catch e {
    fail trouble_opening(e)
  }

  Journal { folder, log }
}

// Returns once all that the store has done is on the disk.
pub fn Journal.save(edit self, edit store: Store) {
  spec batch = Batch { records: (old store).unsaved }

  // All that's unsaved goes into one entry, so a commit is never split over two.
  claim before wal.BlockingLog.append(_, entry) { bytes.spells(entry, batch) }
  claim wal.BlockingLog.append.calls.size <= 1
  claim if succeeds {
    batch.records.is_empty() or wal.BlockingLog.append returned _
  }

  claim store.unsaved.is_empty() and store.history == (old store).history

  records = store.take_unsaved()
  if records.is_empty() { return }

  // The entry can be read as soon as it's written, but is taken back if its sync fails. So readers
  // are kept out until that's settled.
  _turn = turn_to_save(@folder) catch e {
    fail Trouble { message: "version {store.version()} wasn't saved: {e}" }
  }

  @log.append(bytes.encode(Batch { records })) catch e {
    fate = if e.had_no_effect() { "wasn't saved" } else { "may or may not have been saved" }
    fail Trouble { message: "version {store.version()} {fate}: {e.operator_message()}" }
  }
}

// Loads a store without changing the folder, which a run may be using.
pub fn load(folder: Path) -> Store {
  var store = Store.new()
  for entry in take settled_entries(folder) {
    if not replay(edit store, entry) { fail Trouble { message: "the journal is damaged" } }
  }

  store
}

// Returns the log's entries, at a moment when no save is under way. Saves wait for this, which is
// why it leaves the slower work of replaying to its caller.
fn settled_entries(folder: Path) -> List<List<u8>> {
  _turn = turn_to_read(folder) catch io.Error { reason: :missing, .. } {
    fail Trouble { message: no_route }
  }

  // A run that starts after a kill rewrites the log, and a read that overlaps that has to be
  // redone.
  entries = backoff.retry(() => read_entries(folder), e => e.cause is :busy) catch e {
    fail if e.cause is :missing { trouble_finding(folder) } else { trouble_opening(e) }
  }

  // A run that was killed may have left its last entry unsynced. If the disk can't sync, as when
  // it's failing or is a read-only backup, the route can still be read.
  for name in log_files {
    io.sync("{folder}/{name}") catch e {
      Log.line("walk: the latest version may not outlast a power cut: {e}")
    }
  }

  entries
}

// A turn is a lock on the folder. Whoever is waiting for one holds a lock on the queue's file, so
// that readers who come later can't get ahead of a save, nor saves ahead of a reader.
fn turn_to_save(folder: Path) -> io.Lock {
  _place = io.lock("{folder}/{queue_name}")
  io.lock("{folder}/")
}

fn turn_to_read(folder: Path) -> io.Lock {
  // A save creates the file, so if it's missing, there's none to wait behind.
  queue: io.File? = io.open("{folder}/{queue_name}") catch io.Error { reason: :missing, .. } {
    none
  }

  if queue is some(place) { place.lock(shared: true) }
  io.lock("{folder}/", shared: true)
}

fn read_entries(folder: Path) -> List<List<u8>> {
  var entries = List<List<u8>>()
  wal.read(folder, log_name, entry => {
    entries.push(entry)
    true
  })

  entries
}

fn replay(edit store: Store, entry: [u8]) -> Bool {
  // An entry reads back as the records that were put in it, and they're checked again.
  claim every written: Batch {
    if bytes.spells(entry, written) {
      result == can_replay((old store).saved + written.records)
        and (not result
          or (store.saved == (old store).saved + written.records
            and store.history == history_of(store.saved)))
    }
  }

  var batch = bytes.try_decode<Batch>(entry) else return false
  store.replay(take batch.records) catch _ { return false }
  true
}

// The log can't be read without both of its files, but the one that's left may hold the history.
fn trouble_finding(folder: Path) -> Trouble {
  match log_files.filter(name => not io.exists("{folder}/{name}")) {
    [lost] => Trouble { message: "the route's file {lost} is missing" }
    else => Trouble { message: no_route }
  }
}

fn trouble_opening(e: error.Error) -> Trouble {
  message: Text = match e.cause {
    :missing => no_route
    :busy => "another run is using that folder"
    else => e.operator_message()
  }

  Trouble { message }
}
