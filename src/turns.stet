// Lets saves and readers take turns. A turn is a lock on the folder. Whoever is waiting for one
// holds a lock on the queue's file, so that readers who come later can't get ahead of a save, nor
// saves ahead of a reader.
import io
import ./layout { queue_file }

pub fn turn_to_save(folder: Path) -> io.Lock {
  _place = io.lock("{folder}/{queue_file}")
  io.lock("{folder}/")
}

pub fn turn_to_read(folder: Path) -> io.Lock {
  // A save creates the file, so if it's missing, there's none to wait behind.
  queue: io.File? = io.open("{folder}/{queue_file}") catch io.Error { reason: :missing, .. } {
    none
  }

  if queue is some(place) { place.lock(shared: true) }
  io.lock("{folder}/", shared: true)
}
