// Counts a route's versions and changes to parked work, in a file beside its log. A log that has
// lost its end looks just like one that a crash left, and only these counts tell the two apart.
import crc
import io
import ./layout { tally_path }
import ./records { Counts }

pub type Tally { path: Path, file: io.File, size: Size }

// Returns how much the folder's log is known to have held. It may hold more.
pub fn read(folder: Path) -> Counts {
  contents = contents_in(folder) else return Counts {}
  decode(contents) else {
    // A power cut can garble the write that it interrupts, and the route has to open after that.
    Log.line("walk: route.tally is damaged, so there's no telling whether versions have been lost")
    Counts {}
  }
}

// Replaces a file that's missing or damaged. That's atomic, so a crash can't leave it half made.
pub fn Tally.open(folder: Path) -> Tally {
  path = tally_path(folder)
  var contents = contents_in(folder) else []
  if decode(contents) is none {
    contents = encode(Counts {})
    io.save(path, contents)
  }

  // If a run was killed before it synced the new name, the next did so as it opened the log.
  Tally { path, file: io.open_to_write(path, create: false), size: contents.size }
}

pub fn Tally.set(take self, counts: Counts) {
  claim if succeeds { Tally.overwrite returned _ or io.save returned _ }

  // The lines grow at a folder's first park. Written in place, one could spoil both old ones.
  contents = encode(counts)
  if contents.size == @size { @overwrite(contents) } else { io.save(@path, contents) }
}

// This is paid for by each commit, so it writes in place, and doesn't sync the file's timestamps.
fn Tally.overwrite(self, contents: [u8]) {
  claim before Disk.sync(_, _) { io.File.write_at returned _ }
  claim if succeeds { Disk.sync returned :done }

  @file.write_at(0, contents)
  if Disk.sync(@file.handle, whole: false) is :failed(reason) { fail @file.error(reason) }
}

fn contents_in(folder: Path) -> List<u8>? {
  io.read(tally_path(folder)) catch io.Error { reason: :missing, .. } { none }
}

// The line is there twice, so a write that stops partway leaves either the new counts or the old.
fn encode(counts: Counts) -> List<u8> { "{line_for(counts)}\n".repeat(2).into_bytes() }

fn decode(contents: [u8]) -> Counts? { contents.split('\n').filter_map(parse_line).first() }

// Every count takes the same number of bytes, so that each covers the one before. A folder where
// nothing was ever parked has only the first, as it did before there was parking.
fn line_for(counts: Counts) -> Text {
  var digits = counts.versions.zero_pad(17)
  if counts.parkings > 0 { digits.add("+{counts.parkings.zero_pad(17)}") }
  "{digits} {crc.crc32(0, digits).hex(8)}"
}

fn parse_line(line: [u8]) -> Counts? {
  (versions, parkings) = line.cut(' ').0.cut('+')
  var counts = Counts { versions: try parse_count(versions) }
  if parkings is some(digits) { counts.parkings = try parse_count(digits) }
  if line == line_for(counts).bytes { counts } else { none }
}

fn parse_count(digits: [u8]) -> Size? { Size.of(try digits.parse_digits(10)) }
