# Notes

## Rules that must always hold
1. Every live stop appears exactly once in each snapshot, even after a kill.
2. Relabeling never changes the walking order, and never aborts a transaction.
3. An edit commits only if the neighbors that it relied on are still next to each other. A commit is
   refused only over a real conflict, and the refusal names the stops.
4. A snapshot never changes. Until an edit is committed, it appears in no version and no other
   session's route, even if it's parked.
5. A commit, a park, a handover or the end of parked work is saved whole or not at all, and before
   it's reported. After a kill or a power cut, the route opens with no manual step, and has all that
   was reported. Parked work whose commit was interrupted is either committed or still parked, never
   both or neither.
6. Work that was reported as parked stays, edit for edit, until its own session replaces or ends it,
   whatever is committed or relabeled.
7. A handover loses no edit. The work arrives edit for edit, with its snapshot. If it's refused because
   the relief has work, the giver keeps every edit, and nobody else's parked work changes.
8. An update keeps or reports each edit, drops none that holds, and a commit straight after it is
   never refused.
9. A word such as `#2` in a step, an apostrophe inside a word, or a step after a carriage return is
   never silently dropped.
10. With any one file of a protected folder cut short, each command either has every version and
    every change to parked work that was reported, or refuses the folder. A refusal destroys no whole
    version or parked work that's left.
11. A backup that passes README.md's check is a separate copy, with every version and all parked work.

## Other rules

### Scripts
- A name can't be blank, have a space at either end or hold control characters. In a new name, marks
  that don't show, such as a zero-width space, are passed over in judging the first two.
- The white space before a comment line's `#`, after any comment's or after a carriage return may be
  any of Unicode's, such as a no-break space.
- A line's mistakes come in this order: not being UTF-8, a carriage return, and then the leftmost of a
  stray apostrophe, an open quote and a bare `#2`.

### Edits and conflicts
- Neighbors have a direction, so two stops aren't "next to each other" once their alley is reversed.
- A stop that's removed and inserted again is the same stop.
- Moving a stretch to where it is, or reversing one stop, is an edit that changes nothing.
- A transaction with no edits makes no version.
- Only the route at commit counts, so neighbors that were parted and came together again still hold.
- The script goes on after a conflict.

### Parked work
- Parked work has to be resumed before it can be aborted, committed, updated, shown or handed over.
- A handover with no transaction open is told to begin one, whatever the other session has. If that
  session has resumed its parked work, the mistake names the parked work.
- `begin at` with parked work is told to resume, even if there's no such version.
- At a script's end, only a resumed transaction's edits are compared with what's parked, and not its
  snapshot. So an update that kept every edit, and wasn't parked, is forgotten with no line.

### Relabeling
- "In the background" means between a script's lines, a stretch at a time and outside any
  transaction. There is no second thread, so a script always prints the same.
- New labels are saved with the next commit or change to parked work, or when the script reaches its
  end. If that last save fails there's a warning, and the exit code doesn't change.
- Saving new labels also brings route.tally up to date, or creates it.

### The folder
- A route's folder may hold other files and other routes, under any name but its own files', which
  begin with `route.`.
- A `run` that creates a route says so on standard error, when it first saves something.
- A second `run` on a folder that's in use exits with 3. Readers wait for a save that's under way, and
  a save waits only for the readers that came before it.
- A reader syncs the log before it prints. If it can't, it warns, and prints all the same.
- A commit or a change to parked work that can't be saved stops the script. Earlier commits and parked
  work stay, and open transactions are dropped.
- If a sync fails and its entry can't be taken back, as when the run is killed just then, that
  version or change to parked work can be shown and yet be lost in a power cut.
- A version that's saved but can't be counted isn't reported as committed. The run says so and exits
  with 3. Like one whose run was killed just then, it stays, and is protected from the next save.
  The same goes for a change to parked work.
- A damaged log is refused, unless the damage is at its end, looks like a crash and takes no version
  or change to parked work that route.tally counts. One that's refused as damaged isn't salvaged.
- If both of the log's files are missing, every version that route.tally counts is said to be
  missing, or if it counts none, a change to parked work that it counts. A run that's refused for
  that leaves an empty log behind.
- If one of the log's two files is missing, a reader names it and exits with 3. A run makes it again
  if it was the spare, and otherwise refuses the folder.
