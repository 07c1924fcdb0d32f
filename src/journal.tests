import system { FakeDisk }
import ./drafts { Commit }
import ./edits { Edit }
import ./helpers { gap, stops }

with Fs, Disk, FileInfo, FileControl = FakeDisk.new()

fn entry_of(changes: List<Edit>) -> List<u8> {
  bytes.encode(Batch { records: [:commit(Commit { author: "ann", changes })] })
}

// Writes a log with sound checksums, in which the route a b is followed by one more entry.
fn write_log(entry: [u8]) {
  var log = wal.open_blocking("hill", log_name, _ => true)
  log.append(entry_of([:insert("a", gap(none, none)), :insert("b", gap("a", none))]))
  log.append(entry)
  wal.ended(log)
}

test "entries are replayed in order" {
  write_log(entry_of([:insert("x", gap("a", "b"))]))
  expect load("hill").head.stops() == stops("a x b")
}

test "a log is refused if an entry can't be read, or doesn't apply to the route before it" {
  write_log(
    each(
      copy "not a batch".bytes,
      entry_of([:insert("x", gap("b", "a"))]),
      entry_of([:insert("x", gap("a", "b")), :insert("a", gap("b", none))]),
      bytes.encode(Batch { records: [:relabel_around("z")] }),
    )
  )

  var store = Store.new()
  expect load("hill") fails Trouble.damaged
  expect Journal.open("hill", edit store) fails Trouble.open_failed(_)
}
