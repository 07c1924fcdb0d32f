// Notices a log that was cut short, by comparing what it holds with what the tally counted.
import ./records { Counts }
import ./trouble { Trouble }

pub fn check_none_lost(found: Counts, counted: Counts) {
  claim succeeds == (found.versions >= counted.versions and found.parkings >= counted.parkings)

  if found.versions < counted.versions {
    fail Trouble.cut_short(:versions(found.versions + 1, counted.versions))
  }

  if found.parkings < counted.parkings { fail Trouble.cut_short(:parking) }
}
