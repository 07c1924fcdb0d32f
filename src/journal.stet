// Keeps a store in a folder, as a write-ahead log of its records. Every version stays readable, so
// the log is itself the data, and is never compacted.
import backoff
import bytes { Bytes }
import error
import file_details
import io
import server/wal
import ./cuts { check_none_lost }
import ./layout { is_own_file, log_files, log_name }
import ./records { Counts, Record, can_replay, history_of }
import ./store { Store }
import ./tally { Tally }
import ./trouble { Fate, Subject, Trouble }
import ./turns { turn_to_read, turn_to_save }

// What the library writes first in a log.
const log_start = "\n"

// One entry of the log, which a crash leaves whole or not at all.
data Batch { records: List<Record> }

Batch is Bytes { is_saved = true }

pub type Journal { folder: Path, log: wal.BlockingLog }

// What a folder held at one moment.
data Contents { entries: List<List<u8>>, counted: Counts }

spec fn has_all_that_was_counted(store: Store) -> Bool {
  last tally.read returned counted
    and counted.versions <= store.version()
    and counted.parkings <= store.counts().parkings
}

// Loads a folder into an empty store, creating the folder if need be, and locks out other writers.
pub fn Journal.open(folder: Path, edit store: Store) -> Journal {
  claim if (old store).unsaved.is_empty() { store.unsaved.is_empty() }
  claim if succeeds { has_all_that_was_counted(store) }

  // Opening takes a cut for a crash and rewrites the log, so look first, and leave a cut one alone.
  counted = tally.read(folder)
  if counted != (Counts {}) and peek_at_counts(folder) is some(found) {
    check_none_lost(found, counted)
  }

  _turn = start_log_among_others(folder)
  log = wal.open_blocking(folder, log_name, entry => replay(edit store, entry)) catch e {
    fail trouble_opening(e)
  }

  check_none_lost(store.counts(), counted)
  Journal { folder, log }
}

// Counts the log's records without replaying them. Returns none if it can't be read as it is,
// which opening it will either mend or explain.
fn peek_at_counts(folder: Path) -> Counts? {
  var found = Counts {}
  wal.read(folder, log_name, entry => {
    batch = bytes.try_decode<Batch>(entry) else return false
    found.versions += batch.records.count(record => record is :commit(_))
    found.parkings += batch.records.count(record => record.is_parking())
    true
  }) catch _ {
    return none
  }

  found
}

// The log's library won't start an empty log beside certain names, such as from/route.0, which it
// takes for a server's half-moved data. But it does start over a log whose first write was torn. So
// if a new route's folder holds anything else, this writes the line feed that a log begins with.
//
// The library empties the file again before it writes, so the turn has to last until the log is
// open. If a crash comes first, the next run does the same again.
fn start_log_among_others(folder: Path) -> io.Lock? {
  // A log with no more than that line feed has yet to be started over, so it needs the turn too.
  if log_size(folder) > log_start.size { return none }

  names = io.list_names(folder) catch io.Error { reason: :missing, .. } { return none }
  if names.all(name => is_own_file(name)) { return none }

  turn = turn_to_save(folder)
  if log_size(folder) == 0 {
    file_details.append("{folder}/{log_files[0]}", log_start, mode: 0o600)
  }

  turn
}

fn log_size(folder: Path) -> Int {
  var size = 0
  for name in log_files { size += io.stat("{folder}/{name}")?.size else 0 }
  size
}

// Returns once all that the store has done is on the disk.
pub fn Journal.save(edit self, edit store: Store) {
  spec batch = Batch { records: (old store).unsaved }

  // All that's unsaved goes into one entry, so a commit is never split over two.
  claim before wal.BlockingLog.append(_, entry) { bytes.spells(entry, batch) }
  claim wal.BlockingLog.append.calls.size <= 1
  claim if succeeds {
    batch.records.is_empty() or wal.BlockingLog.append returned _
  }

  // The tally never gets ahead of the log, so a crash can't make it look as if records were lost.
  claim before Tally.set(_, counts) {
    wal.BlockingLog.append returned _ and counts == (old store).counts()
  }

  claim if succeeds { batch.records.is_empty() or Tally.set returned _ }
  claim store.unsaved.is_empty() and store.history == (old store).history

  records = store.take_unsaved()
  if records.is_empty() { return }

  is_parking = records.any(record => record.is_parking())
  subject: Subject = if is_parking { :parking } else { :version(store.version()) }

  // The entry can be read as soon as it's written, but is taken back if its sync fails. So readers
  // are kept out until that's settled.
  (_turn, count) = (turn_to_save(@folder), Tally.open(@folder)) catch e {
    fail Trouble.save_failed(subject, :not_saved, "{e}")
  }

  @log.append(bytes.encode(Batch { records })) catch e {
    fate: Fate = if e.had_no_effect() { :not_saved } else { :in_doubt }

    // If the log knows of no cause, its message only repeats the fate.
    reason: Text? = if e.cause is :unknown { none } else { e.operator_message() }
    fail Trouble.save_failed(subject, fate, reason)
  }

  count.set(store.counts()) catch e { fail Trouble.save_failed(subject, :not_counted, "{e}") }
}

// Loads a store without changing the folder, which a run may be using.
pub fn load(folder: Path) -> Store {
  claim if succeeds { has_all_that_was_counted(result) }

  Contents { entries, counted } = settled_contents(folder)
  var store = Store.new()
  for entry in take entries {
    if not replay(edit store, entry) { fail Trouble.damaged }
  }

  check_none_lost(store.counts(), counted)
  store
}

// Reads the folder at a moment when no save is under way. Saves wait for this, which is why it
// leaves the slower work of replaying to its caller.
fn settled_contents(folder: Path) -> Contents {
  _turn = turn_to_read(folder) catch io.Error { reason: :missing, .. } { fail Trouble.no_route }

  counted = tally.read(folder)

  // A run that starts after a kill rewrites the log, and a read that overlaps that has to be
  // redone.
  entries = backoff.retry(() => read_entries(folder), e => e.cause is :busy) catch e {
    if e.cause is :missing { check_never_written(folder, counted) }
    fail trouble_opening(e)
  }

  // A run that was killed may have left its last entry unsynced. If the disk can't sync, as when
  // it's failing or is a read-only backup, the route can still be read.
  for name in log_files {
    io.sync("{folder}/{name}") catch e {
      Log.line("walk: the latest version may not outlast a power cut: {e}")
    }
  }

  Contents { entries, counted }
}

fn read_entries(folder: Path) -> List<List<u8>> {
  var entries = List<List<u8>>()
  wal.read(folder, log_name, entry => {
    entries.push(entry)
    true
  })

  entries
}

// A log that can't be found means that there's no route only if neither of its files is left, and
// the tally counts nothing.
fn check_never_written(folder: Path, counted: Counts) {
  missing = log_files.filter(name => not io.exists("{folder}/{name}"))
  if missing is [name] { fail Trouble.missing_file(name) }

  check_none_lost(Counts {}, counted)
}

fn replay(edit store: Store, entry: [u8]) -> Bool {
  // An entry reads back as the records that were put in it, and they're checked again.
  claim every written: Batch {
    if bytes.spells(entry, written) {
      result == can_replay((old store).saved + written.records)
        and (not result
          or (store.saved == (old store).saved + written.records
            and store.history == history_of(store.saved)))
    }
  }

  var batch = bytes.try_decode<Batch>(entry) else return false
  store.replay(take batch.records) catch _ { return false }
  true
}

fn trouble_opening(e: error.Error) -> Trouble {
  match e.cause {
    :missing => :no_route
    :busy => :in_use
    else => :open_failed(e.operator_message())
  }
}
