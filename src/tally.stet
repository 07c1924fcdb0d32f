// Counts a route's versions, in a file beside its log. A log that has lost its end looks just like
// one that a crash left, and only this count tells the two apart.
import crc
import io

pub type Tally { file: io.File }

// Returns how many versions the folder's log is known to have held. It may hold more.
pub fn read(folder: Path) -> Size {
  contents = contents_in(folder) else return 0
  decode(contents) else {
    // A power cut can garble the write that it interrupts, and the route has to open after that.
    Log.line("walk: route.tally is damaged, so there's no telling whether versions have been lost")
    0
  }
}

// Replaces a file that's missing or damaged. That's atomic, so a crash can't leave it half made.
pub fn Tally.open(folder: Path) -> Tally {
  has_count = contents_in(folder) is some(contents) and decode(contents) is not none
  if not has_count { io.save(path_in(folder), encode(0)) }

  // If a run was killed before it synced the new name, the next did so as it opened the log.
  Tally { file: io.open_to_write(path_in(folder), create: false) }
}

// This is paid for by each commit, so it writes in place, and doesn't sync the file's timestamps.
pub fn Tally.set(self, versions: Size) {
  claim before Disk.sync(_, _) { io.File.write_at returned _ }
  claim if succeeds { Disk.sync returned :done }

  @file.write_at(0, encode(versions))
  if Disk.sync(@file.handle, whole: false) is :failed(reason) { fail @file.error(reason) }
}

fn path_in(folder: Path) -> Path { "{folder}/route.tally" }

fn contents_in(folder: Path) -> List<u8>? {
  io.read(path_in(folder)) catch io.Error { reason: :missing, .. } { none }
}

// The line is there twice, so a write that stops partway leaves either the new count or the old.
fn encode(versions: Size) -> List<u8> { "{line_for(versions)}\n".repeat(2).into_bytes() }

fn decode(contents: [u8]) -> Size? { contents.split('\n').filter_map(parse_line).first() }

// Every count takes the same number of bytes, so that each covers the one before.
fn line_for(versions: Size) -> Text {
  digits = versions.zero_pad(17)
  "{digits} {crc.crc32(0, digits).hex(8)}"
}

fn parse_line(line: [u8]) -> Size? {
  versions = try Size.of(try line.cut(' ').0.parse_digits(10))
  if line == line_for(versions).bytes { versions } else { none }
}
