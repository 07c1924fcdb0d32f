# Reviews

## 2027-01-08, at fbfbe1c

I found no bug in the program, and one in README.md's steps for a backup.

### Bug: the backup steps can pass their check without giving a good backup
The steps are `cp -Rp hill backup && sync`, and then a comparison of the two histories. If that
passes, `backup` should be a separate copy with every version and all parked work, since someone will
restore from it. It passed in both of these cases:

1. **`hill` is a symbolic link to the route's folder.** `backup` was just another link. Once the real
   folder was removed, `walk show backup` said "there is no route in that folder".
2. **The steps are followed twice,** and in between comes only `ann: begin`, `ann: insert k at end`,
   `ann: park for bo`. `walk parked backup` should print `bo: 1 edit at version 1`, and printed
   nothing. The new copy was in `backup/hill`.

### For the owner to decide
Each of these is as README.md or NOTES.md says. I tried each, and it could hurt a user.

- **A handover to someone who has work drops the giver's edits.** With even 0 edits parked for Bo,
  `ann: park for bo` exits with 2 and says "nothing was handed over". It doesn't say that what Ann and
  every other session hadn't parked is gone. Should Ann's work be parked for her first?
- **A cut that hits both the log and route.tally loses work with exit code 0.** A reported handover was
  gone, with just the warning about the tally, which speaks only of versions. A copy that runs out of
  room could cut both.
- **`remove flat # 2` removes "flat",** and exits with 0, even if "flat # 2" is on the route.
- **Two apostrophes vanish, as in a shell.** `insert O'Brien's at end` adds "OBriens".
- **A mistyped relief gets the work.** `park for bo:` parks it for "bo:", and `bo: resume` finds
  nothing. `parked` shows that slip, but can't show a zero-width mark in a name, which is accepted too.
- **A reader that stalls holds up commits.** One waited for as long as I held a reader's lock.

README.md's Size doesn't mention that each park saves all of its edits again, for good. Parking after
each of 3,000 insertions made a folder of 383 MB, and `show` then took 447 MB of memory.

### What I tried, and found right
- 210,000 random lines over 2,400 runs, against a model of my own: every kind of edit, old snapshots,
  updates, parks, relabeling and 4,000 handovers, with names that look like keywords or hold quotes
  and `#`. Output and exit codes matched. The "but now" and "because of" lines weren't compared.
- 300 kills and other signals amid a chain of handovers, and a limit on file size during one.
- A cut or a flipped bit at each byte of the log's data, before and after recoveries, a cut at each
  byte of route.tally, and each file removed. The folder had everything or was refused.
- Files and folders overwritten, replaced, cut or moved under a run; a second run through a link; one
  route inside another; closed and full streams; and `history` piped into `run`.
- 200,000 insertions at the middle, an update that drops 200,000 edits, 20,000 handovers on 100,000
  stops, 1,000 open transactions and a name of 80 MB, each under 10 s. Making 80 reversals of 100,000
  stops, handing them over and committing them took 26 s.

I didn't try power cuts or failed syncs.

## 2027-01-08, at 23fc9e6

I looked where the review above didn't, and found one small bug, which loses no data. The bug in the
backup steps is still open.

### Bug: a route can't be created in a folder that holds a route called `from`

    echo show | walk run depot/from
    echo show | walk run depot

The second run should print `version 0: 0 stops`, since README.md says that `run` creates a route
that's new. It works if the inner route is `depot/to`, or if the outer one is made first. Here it
exited with 3, and wrongly told the user that data had been moved:

> walk: DATA: this folder holds only the files that an earlier Stet's DATA_MOVE set aside, so a server
> would start here with no data. Finish the move with the build that began it, or restore a backup

### For the owner to decide
I tried each of these. None breaks a stated rule, but each could hurt a user.

- **A refused commit drops every edit since the last park,** even those that still hold, and names
  only the first bad one. By then it's too late for `update` to keep the rest.
- **An update can keep half of a pair of edits.** Ann has `remove a` and `insert a at end`, and Bo
  commits a stop at the end. Her `update` and `commit` then take "a" off the route. The dropped
  insertion is reported, and the exit code is 1, but the script has committed by then.
- **Work can be handed to a name that reads as a comment.** After `park for "#2"`, `parked` lists
  `#2: 1 edit at version 0`. The lines `#2: resume` and `#2: commit` do nothing, and the run exits
  with 0.
- **A script whose lines end in a bare carriage return is skipped whole** if it starts with a comment.
  It prints nothing, and exits with 0.
- **Each `relabel` line slows every later command, for good.** With 100,000 stops and 1,000 of them,
  `walk parked` took 11 s, and without them 0.05 s. README.md's Size doesn't mention that.

### What I tried, and found right
- 11,800 runs that park, hand over and commit, up to four to a folder. In 6,800 of them a write, sync,
  truncation or rename failed, or the run was killed at one. "Wasn't saved" and "was saved" were true
  each time.
- 55,000 power cuts amid those runs, simulated by dropping unsynced sectors and file names from the
  real program's traced writes. Each folder opened, had all that was reported and no half of anything,
  and took the next save.
- 650 runs and readers in which one read, open, stat, lock or sync failed. None lost a version or
  parked work, or printed a short history.
- Three runs and three readers competing for a route of 100,000 stops, through 290 kills. No reader
  was turned away, and each version that was reported or shown stayed.
- 300,000 random lines against a model of my own, this time with the "but now" and "because of" lines
  of 23,000 conflicts, and the reasons for 20,000 dropped edits.
- Folders written by builds of 73279f0, c303811 and 9455eb6, with old and new builds taking turns.
- Odd folder names, links, a user's own files called route.0 or route.1, a terminal and a named pipe
  as the script, CR LF, byte-order marks, UTF-16, and names with joiners or escapes.
- Moves that crowd one gap, 2,000 nested reversals, removing 200,000 stops and one commit of 1.2 GB,
  each under 10 s. 300 refused commits, each behind 100 reversals of 5,000 stops, took 27 s in all.
