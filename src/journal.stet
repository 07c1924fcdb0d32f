// Keeps a store in a folder, as a write-ahead log of its records. Every version stays readable, so
// the log is itself the data, and is never compacted.
import bytes { Bytes }
import error
import server/wal
import ./records { Record, can_replay, history_of }
import ./store { Store }

const log_name = "route"

// One entry of the log, which a crash leaves whole or not at all.
data Batch { records: List<Record> }

Batch is Bytes { is_saved = true }

pub type Journal { log: wal.BlockingLog }

pub data Trouble { message: Text }

// Loads a folder into an empty store, creating the folder if need be, and locks out other writers.
pub fn Journal.open(folder: Path, edit store: Store) -> Journal {
  claim if (old store).unsaved.is_empty() { store.unsaved.is_empty() }

  log = wal.open_blocking(folder, log_name, entry => replay(edit store, entry)) catch e {
    fail trouble_opening(e)
  }

  Journal { log }
}

// Returns once all that the store has done is on the disk.
pub fn Journal.save(edit self, edit store: Store) {
  spec batch = Batch { records: (old store).unsaved }

  // All that's unsaved goes into one entry, so a commit is never split over two.
  claim before wal.BlockingLog.append(_, entry) { bytes.spells(entry, batch) }
  claim wal.BlockingLog.append.calls.size <= 1
  claim if succeeds {
    batch.records.is_empty() or wal.BlockingLog.append returned _
  }

  claim store.unsaved.is_empty() and store.history == (old store).history

  records = store.take_unsaved()
  if records.is_empty() { return }

  @log.append(bytes.encode(Batch { records })) catch e {
    fate = if e.had_no_effect() { "wasn't saved" } else { "may or may not have been saved" }
    fail Trouble { message: "version {store.version()} {fate}: {e.operator_message()}" }
  }
}

// Loads a store without writing or locking anything.
pub fn load(folder: Path) -> Store {
  var store = Store.new()
  wal.read(folder, log_name, entry => replay(edit store, entry)) catch e { fail trouble_opening(e) }
  store
}

fn replay(edit store: Store, entry: [u8]) -> Bool {
  // An entry reads back as the records that were put in it, and they're checked again.
  claim every written: Batch {
    if bytes.spells(entry, written) {
      result == can_replay((old store).saved + written.records)
        and (not result
          or (store.saved == (old store).saved + written.records
            and store.history == history_of(store.saved)))
    }
  }

  var batch = bytes.try_decode<Batch>(entry) else return false
  store.replay(take batch.records) catch _ { return false }
  true
}

fn trouble_opening(e: error.Error) -> Trouble {
  message: Text = match e.cause {
    :missing => "there is no route in that folder"
    :busy => "another run is using that folder"
    else => e.operator_message()
  }

  Trouble { message }
}
