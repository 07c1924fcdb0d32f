// Ways to look at a route's files, and to spoil them.
import server/scenarios { main_host, read_file_bytes, remove_file, write_file }

pub fn contents_of(path: Str) -> List<u8> {
  read_file_bytes(path) else panic("a run wrote that file")
}

pub fn files_in(folder: Str) -> List<(Text, List<u8>)> {
  paths = main_host().edit_disk(disk => disk.files.keys()).sorted()
  paths.filter_map(path => (copy (try path.strip_prefix("{folder}/")), contents_of(path)))
}

// Leaves `to` with new files that hold just what `from` did, even if the two are the same folder.
pub fn copy_folder(from: Str, to: Str) {
  files = files_in(from)
  for (name, _) in files_in(to) { remove_file("{to}/{name}") }
  for (name, contents) in files { write_file("{to}/{name}", contents) }
}

pub fn cut(path: Str, size: Int) { write_file(path, contents_of(path)[..size]) }

// An entry of the log ends with its author's name and a line break.
pub fn end_of_commit(log: [u8], author: Str) -> Int? {
  log.find_bytes("{author}\n").map(at => at + author.size + 1)
}

pub fn cut_into_commit(author: Str) {
  for path in ["hill/route.0", "hill/route.1"] {
    if end_of_commit(contents_of(path), author) is some(end) { cut(path, end - 1) }
  }
}

// The log's last line is a mark of its own, which the next entry is written over.
pub fn end_of_entries() -> Int {
  contents_of("hill/route.0").cut_last('\n').0.cut_last('\n').0.size
}
