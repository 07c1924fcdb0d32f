# Reviews

## 2027-01-08, at fbfbe1c

I found no bug in the program, and one in README.md's steps for a backup.

### Bug: the backup steps can pass their check without giving a good backup
The steps are `cp -Rp hill backup && sync`, and then a comparison of the two histories. If that
passes, `backup` should be a separate copy with every version and all parked work, since someone will
restore from it. It passed in both of these cases:

1. **`hill` is a symbolic link to the route's folder.** `backup` was just another link. Once the real
   folder was removed, `walk show backup` said "there is no route in that folder".
2. **The steps are followed twice,** and in between comes only `ann: begin`, `ann: insert k at end`,
   `ann: park for bo`. `walk parked backup` should print `bo: 1 edit at version 1`, and printed
   nothing. The new copy was in `backup/hill`.

### For the owner to decide
Each of these is as README.md or NOTES.md says. I tried each, and it could hurt a user.

- **A handover to someone who has work drops the giver's edits.** With even 0 edits parked for Bo,
  `ann: park for bo` exits with 2 and says "nothing was handed over". It doesn't say that what Ann and
  every other session hadn't parked is gone. Should Ann's work be parked for her first?
- **A cut that hits both the log and route.tally loses work with exit code 0.** A reported handover was
  gone, with just the warning about the tally, which speaks only of versions. A copy that runs out of
  room could cut both.
- **`remove flat # 2` removes "flat",** and exits with 0, even if "flat # 2" is on the route.
- **Two apostrophes vanish, as in a shell.** `insert O'Brien's at end` adds "OBriens".
- **A mistyped relief gets the work.** `park for bo:` parks it for "bo:", and `bo: resume` finds
  nothing. `parked` shows that slip, but can't show a zero-width mark in a name, which is accepted too.
- **A reader that stalls holds up commits.** One waited for as long as I held a reader's lock.

README.md's Size doesn't mention that each park saves all of its edits again, for good. Parking after
each of 3,000 insertions made a folder of 383 MB, and `show` then took 447 MB of memory.

### What I tried, and found right
- 210,000 random lines over 2,400 runs, against a model of my own: every kind of edit, old snapshots,
  updates, parks, relabeling and 4,000 handovers, with names that look like keywords or hold quotes
  and `#`. Output and exit codes matched. The "but now" and "because of" lines weren't compared.
- 300 kills and other signals amid a chain of handovers, and a limit on file size during one.
- A cut or a flipped bit at each byte of the log's data, before and after recoveries, a cut at each
  byte of route.tally, and each file removed. The folder had everything or was refused.
- Files and folders overwritten, replaced, cut or moved under a run; a second run through a link; one
  route inside another; closed and full streams; and `history` piped into `run`.
- 200,000 insertions at the middle, an update that drops 200,000 edits, 20,000 handovers on 100,000
  stops, 1,000 open transactions and a name of 80 MB, each under 10 s. Making 80 reversals of 100,000
  stops, handing them over and committing them took 26 s.

I didn't try power cuts or failed syncs.
