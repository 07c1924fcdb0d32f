# Notes

## Open questions about the spec
- **Is the colon part of the word in `'relief 2': resume`?** Single quotes count only around a whole
  word. Taken as no, so that line works. Its quotes go around the whole name, and hide no apostrophe.

## Rules that must always hold
1. Every live stop appears exactly once in each snapshot, even after a kill.
2. Relabeling never changes the walking order, and never aborts a transaction.
3. An edit commits only if the neighbors that it relied on are still next to each other.
4. A commit is refused only over a real conflict, and the refusal names the stops.
5. A commit is saved whole or not at all, and one that was reported survives a kill or a power cut.
6. A snapshot never changes, and nobody else sees an edit before it's committed.
7. A word such as `#2` in a step is never silently dropped.
8. With any one file of a protected folder cut short, each command either has every version and
   every change to parked work that was reported, or refuses the folder. A refusal destroys no whole
   version or parked work that's left.
9. After a kill or a power cut, the route opens with no manual step, and has every commit that was
   reported.
10. Work that was reported as parked stays, edit for edit, until its own session replaces or ends it,
    whatever is committed or relabeled. If a kill or a power cut interrupts its commit, it's either
    committed or still parked, never both or neither.
11. A park, or the end of parked work, is saved whole before it's reported.
12. An update keeps or reports each edit, drops none that holds, and a commit straight after it is
    never refused.
13. Parked edits appear in no version and no other session's route.
14. Work that's handed over arrives edit for edit, with its snapshot.
15. After a kill or a power cut, a handover has happened whole or not at all, and one that was
    reported has happened.
16. A handover that's refused because the relief has work loses none of the giver's edits, and changes
    nobody else's parked work.
17. A backup that passes README.md's check is a separate copy, with every version and all parked work.
18. An apostrophe inside a word, or a step after a carriage return, is never silently dropped.

## Other rules
- Neighbors have a direction, so two stops aren't "next to each other" once their alley is reversed.
- A move or a reversal relies on the neighbors inside its stretch, as well as those at its ends.
- A stop can be removed. One that's removed and inserted again is the same stop.
- A stop is its name, compared byte for byte, even if two names look alike.
- "In the background" means between a script's lines, a stretch at a time and outside any
  transaction. There is no second thread, so a script always prints the same.
- A name can't be blank, have a space at either end or hold control characters. In a new name, marks
  that don't show, such as a zero-width space, are passed over in judging the first two.
- The white space before a comment line's `#`, after any comment's or after a carriage return may be
  any of Unicode's, such as a no-break space.
- A shell's `$'…'` is a mistake, since its quotes don't go around the whole word.
- A line's mistakes come in this order: not being UTF-8, a carriage return, and then the leftmost of a
  stray apostrophe, an open quote and a bare `#2`.
- Only the route at commit counts, so neighbors that were parted and came together again still hold.
- A conflict ends that transaction and reports its first bad edit. The script goes on.
- If a conflict was brought about more than once, the latest edit to do so is blamed.
- A mistake, such as naming a stop that isn't in the session's snapshot, stops the script. So does a
  commit or a change to parked work that can't be saved. Earlier commits and parked work stay, and
  open transactions are dropped. No mistake parks anything, except a handover to a relief who has work.
- A transaction outlives its run only as it was last parked. One with no edits makes no version.
- Parked work has to be resumed before it can be aborted, committed, updated, shown or handed over.
- A handover with no transaction open is told to begin one, whatever the other session has. If that
  session has resumed its parked work, the mistake names the parked work.
- `begin at` with parked work is told to resume, even if there's no such version.
- At a script's end, only a resumed transaction's edits are compared with what's parked, and not its
  snapshot. So an update that kept every edit, and wasn't parked, is forgotten with no line.
- Moving a stretch to where it is, or reversing one stop, is an edit that changes nothing.
- Relabeling makes no version. New labels are saved with the next commit or change to parked work,
  or when the script reaches its end. If that last save fails there's a warning, and the exit code
  doesn't change.
- A second `run` on a folder that's in use exits with 3. The other commands can read beside a run.
  They wait for a save that's under way, and a save waits only for the readers that came before it.
- A reader that's suspended while it reads the log holds up commits until it's resumed or ended.
- A reader syncs the log before it prints. If it can't, it warns, and prints all the same.
- A route's folder may hold other files and other routes, under any name but its own files', which
  begin with `route.`.
- A `run` that creates a route says so on standard error, when it first saves something.
- If a sync fails and its entry can't be taken back, as when the run is killed just then, that
  version or change to parked work can be shown and yet be lost in a power cut.
- A damaged log is refused, unless the damage is at its end, looks like a crash and takes no version
  or change to parked work that route.tally counts. One that's refused as damaged isn't salvaged.
- A version that's saved but can't be counted isn't reported as committed. The run says so and exits
  with 3. Like one whose run was killed just then, it stays, and is protected from the next save.
  The same goes for a change to parked work.
- Saving new labels also brings route.tally up to date, or creates it.
- If both of the log's files are missing, every version that route.tally counts is said to be
  missing, or if it counts none, a change to parked work that it counts. A run that's refused for
  that leaves an empty log behind.
- If one of the log's two files is missing, a reader names it and exits with 3. A run makes it again
  if it was the spare, and otherwise refuses the folder.
