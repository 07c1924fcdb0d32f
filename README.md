# walk

`walk` keeps a delivery route, which is a list of stops in walking order, along with every earlier
version of it. Several carriers can insert stops, move stretches and reverse alleys at the same time.
A carrier's edits are committed only if the neighbors that they relied on are still next to each other.
If they aren't, `walk` names the stops, and says whose edit came between them.

## A first run

Build the program with `stet build -o tmp/walk`. Then give it a folder to keep the route in, and a
script. In this one, the office enters two stops, and Ann and Bo each want the gap between them.

    tmp/walk run tmp/hill <<'END'
    office: begin
    office: insert gate at end
    office: insert well at end
    office: commit
    ann: begin
    bo: begin
    ann: insert "red door" after gate
    bo: insert kiosk before well
    bo: commit
    ann: commit
    show
    END

Bo commits first, so Ann is refused. The run prints this, and exits with 1:

    office: began at version 0
    office: will insert "gate" between the start and the end
    office: will insert "well" between "gate" and the end
    office: committed version 1
    ann: began at version 1
    bo: began at version 1
    ann: will insert "red door" between "gate" and "well"
    bo: will insert "kiosk" between "gate" and "well"
    bo: committed version 2
    ann: conflict, so nothing was committed
      wanted to insert "red door" between "gate" and "well"
      but now "gate" is followed by "kiosk", not "well"
      because of version 2 by bo: insert "kiosk" between "gate" and "well"
    version 2: 3 stops
      1. gate
      2. kiosk
      3. well

It also says, on standard error, that it created the route.

The example needs a new folder. The route stays in tmp/hill, so a second run there finds that "gate"
is already on it, and exits with 2. The same goes for the longer script in examples/hillside.walk.

The rules for edits, commits and parked work are proved. Reading a script, printing, and surviving a
crash are only tested. [The last section](#whats-proved-and-whats-tested) has the details.

## Commands

The rest of this page takes it that `walk` is on your PATH.

| Command | What it does |
|-|-|
| `walk run FOLDER [SCRIPT]` | Runs a script, or standard input. Creates the route if it's new |
| `walk show FOLDER [VERSION]` | Prints the route at a version, or else the latest. Version 0 is empty |
| `walk history FOLDER` | Lists each version's author and edits |
| `walk labels FOLDER` | Prints the latest route with its sortable position labels |
| `walk parked FOLDER` | Lists each session's work as it was last parked |

The exit code is 1 if edits were refused over a conflict, dropped by an update, or neither committed
nor parked. It's 2 for a mistake in the command or the script, and 3 for trouble with a file.

`show`, `history`, `labels` and `parked` can read beside a run. If one is suspended while it reads,
as by Ctrl-Z, it holds up commits until it's resumed or ended.

## Scripts

Each line is one step. Most begin with the name of a session, such as a carrier. A session begins a
transaction, edits its own snapshot of the route, and commits those edits to make the next version.

| Line | What it does |
|-|-|
| `NAME: begin [at VERSION]` | Starts session NAME's transaction, on the latest version or an older one |
| `NAME: insert STOP PLACE` | Adds a stop |
| `NAME: move STOP [through STOP] PLACE` | Moves a stop or a stretch |
| `NAME: reverse STOP through STOP` | Walks a stretch the other way |
| `NAME: remove STOP` | Takes a stop off the route |
| `NAME: show` | Prints the session's snapshot, with its own edits |
| `NAME: park` | Saves the transaction in the folder, and closes it |
| `NAME: park for OTHER` | Closes the transaction, and saves it as session OTHER's parked work |
| `NAME: resume` | Reopens the parked transaction, in this run or a later one |
| `NAME: update` | Moves the transaction onto the latest version, and drops the edits that no longer hold |
| `NAME: commit`, `NAME: abort` | Ends the transaction |
| `show [VERSION]`, `history`, `labels`, `parked` | The same as those commands |
| `relabel` | Renumbers every stop now. Crowded stretches are relabeled without being asked |

A PLACE is `after STOP`, `before STOP`, `between STOP and STOP`, `at start` or `at end`.

An edit relies on both neighbors at its PLACE, even if it names only one. It also relies on each pair
of neighbors in and around what it moves, reverses or removes. The start and the end count as
neighbors.

### Words, lines and comments

Words are quoted as in a shell, but single quotes count only around a whole word, as in
`'blue stairs'`. A session's colon may follow its quotes, so `'relief 2': resume` works. Any other `'`
is a mistake, unless it's escaped, in double quotes or in a comment. So write `"O'Brien's"`.

Only a line feed ends a line, so a comment runs on past a separator such as U+2028. A carriage return
may come before the line feed. One with anything but white space after it on its line is a mistake,
even in a comment or in quotes.

A line that begins with `#`, after any white space, is a comment. Later in a line, a comment begins
with a `#` that stands alone. A bare word such as `#2` is a mistake there, so write
`remove "flat #2"`. That check can't help with `remove flat # 2`, which removes "flat".

Names are compared byte for byte, even if they look alike. So "café" can be on the route twice, if
its accent is encoded in two ways.

## Parking and updating

A refused commit drops every edit since the last park, even those that still hold. So `update` or
`park` before you commit work that you'd be sorry to lose.

Parked work stays in the folder, even while it's resumed, until its session parks again, hands it
over, aborts, commits a version or has nothing to commit. Until then the session has to `resume`, and
can't `begin`. A refused commit, the script's end or any mistake but a refused handover leaves what
was last parked.

`ann: park for bo` hands Ann's transaction over, with its snapshot and edits, and she can begin again.
It's then Bo's parked work, and whoever commits it is its author. If Bo has parked work or an open
transaction, Bo has to finish that first. Ann's transaction is then parked under her own name, just as
by `ann: park`, and the script stops with a mistake. `ann: park for ann` is a plain park.
Work that's handed to a mistyped name is listed by `parked`, and can be resumed under that name.

`update` judges each edit in turn, on the latest route with the edits kept so far. It never gives an
edit other neighbors, and it says why it dropped each one:

    ann: updated to version 2: kept 4 edits, dropped 1 edit
      wanted to insert "red door" between "blue stairs" and "well"
      but now "blue stairs" is followed by "chapel", not "well"

An update saves nothing, so follow it with `commit` or `park`. It can keep a stop's removal and drop
its reinsertion, which takes the stop off the route. So use `move` to put a stop somewhere else.

Once anything has been parked in a folder, a `walk` from before there was parking refuses it.

## Backups

While no `run` is using the route, copy its folder to a new one, check that the copy has the same
bytes, and check that it opens:

    mkdir backup && cp -RLp hill/. backup && sync && diff -r hill backup && walk parked backup

That lists the backup's parked work, if it has any, and exits with 0. If a step fails, it says why,
and you have no new backup. The steps refuse a destination that exists, so give each backup a new
name, and remove an earlier one only after they've passed.

## Damaged folders

The history is in route.0 or route.1, along with parked work. Each commit and each change to parked
work is counted in route.tally before it's reported. If the history has been cut short of those
counts, every command leaves it alone, exits with 3 and says what's lost, in one of these ways:

    walk: the route's history was cut short: versions 83 to 200 are missing
    walk: the route's history was cut short: a change to parked work is missing

**If you have no better copy,** this one step lets you go on from what's left. The lost versions'
numbers are then used again, and parked work is as it was at the cut, even if it has since ended.

    rm FOLDER/route.tally

That doesn't help if the message is "the journal is damaged". A cut gives that if it falls in the
log's first line, or among entries that a run has since copied as it recovered from a crash or a cut.

These losses can't be noticed:

- A complete older copy, which looks just like a route that had no more commits or parks.
- A cut log whose route.tally is missing, cut or older too. If route.tally can't be made out, as may
  also happen in a power cut, commands warn and go on, and the next commit or park mends it.
- A cut in a folder that was written before there was a route.tally. It's protected from its next
  commit or park on.

If a run is killed as it creates a route, readers may say that route.1 is missing, until the next
`run`.

## Size

Each command replays the whole history into memory, and each transaction that's open at the same time
holds its own copy of the route. With 100,000 stops all put into one gap, which is the worst case for
labels, `show` took 0.8 s and 52 MB. With a million it took 9 s and 480 MB.

Showing an old version, or beginning at one, takes time for each edit since. So 4,000 commits that
each began at version 1 took 7 s in all.

Each park saves all of its edits again, for good. Parking after each of 3,000 insertions made a folder
of 89 MB.

Every later command replays each `relabel` line. After 1,000 of them on 100,000 stops, `walk parked`
took 12 s, against 0.05 s without them.

## What's proved, and what's tested

### Proved

The rules below are proved of what the engine does with a line once it's parsed, if it finishes that
line. Reading and parsing a script are only tested. So is everything that's printed: that `show` lists
the right stops, for example, or that a reply says what happened.

**The route**
- Every live stop appears exactly once in each snapshot. No edit loses a stop or brings one in, other
  than the one that it removes or inserts.
- Relabeling changes no version's order and no open transaction or parked work.
- A version never changes during a run. A session sees the version that it asked to begin at, with
  only its own edits.

**Edits**
- A request becomes the one edit that fits its words and the session's snapshot, with the neighbors
  that the session could see. It's a mistake only if there's no such edit, or no open transaction.
- Wherever that edit applies, it does what was asked: what's inserted or moved is at the PLACE that
  was named, a reversed stretch has its ends swapped, and a removed stop is gone.
- An insertion between two stops needs them side by side, and lands directly between them.
- If a mistake says that a stop is missing, is already there or is followed by another, that's true
  of the route that the session sees.

**Transactions**
- A session can begin whenever it has no transaction or parked work, and the version exists. A
  commit, an abort, a park or a handover ends its transaction, even if the commit is refused. No line
  but a commit makes a version, and that holds only its own transaction's edits.
- While a run goes on, only a session's own lines can change or end its transaction. But any
  session's mistake stops the run, and edits that weren't committed or parked end with it.
- A transaction commits, whole, only if the neighbors that each of its edits names still hold. It's
  refused only if some don't, or a stop that it inserts is already there. Labels have no say in that.
- A refusal gives the first edit that doesn't apply, and names a stop or two neighbors that this edit
  relied on. What it says of them is true of the latest route, and wasn't of the session's snapshot.
- The cause of a conflict is always found. It's the latest edit that brought the conflict about, and
  was committed after the session's snapshot.

**Parking and updating**
- A park keeps the transaction's snapshot and edits, and a resume gives back just those. No later
  commit can stop that work from being resumed.
- Once work is parked, it changes only when its own session parks, hands over, aborts or has a commit
  that isn't refused.
- An open transaction can be handed over just when the other session has no work, open or parked. It
  arrives with its snapshot and edits, and can be resumed. The giver is left with nothing parked, and
  no third session is touched.
- If the other session has work, the transaction is parked whole for the giver, the line counts as a
  mistake, and no other session is touched. No other mistake changes anyone's parked work. That the
  script then stops is only tested.
- An update keeps just the edits that hold on the latest route with those kept before them, in order
  and unchanged. What's left can be committed, and if all of it could have been, nothing is dropped.
- An update lists each edit that it drops, in order, with a true reason why it no longer holds. That
  the list is then printed is only tested.

**Saving** is proved as far as the calls to the write-ahead log, which is from Stet's library.
- Replaying what was saved gives the same history and parked work. If only its earlier part is left,
  that gives the earlier versions.
- Each save gives the log all that's unsaved as one entry, which reads back unchanged. So a commit or
  a handover is never saved apart from the end of the parked work that it came from.
- A run prints no reply until the log has accepted every version and the parked work as it stands,
  and none after a save has failed.
- A save updates the counts in route.tally only after the log has accepted its entry, and succeeds
  only once that file is written and synced.
- A folder never opens with fewer versions or changes to parked work than the counts read from
  route.tally. That those are the right counts is only tested.

**Panics.** The engine's own code has no index out of range, overflow or other panic, short of
running out of memory or filling a list or a map. That leaves out the libraries that it calls, and
the modules script, wording, sessions, journal, tally, cuts, turns, layout, trouble and main.

### Checked at run time

- Each commit's neighbors are checked again whenever it's loaded, and a log that fails is refused.
- Parked edits are checked against their snapshot when they're resumed. If they don't apply, the run
  says that the journal is damaged, and exits with 3.
- Records are replayed only into a store that has nothing unsaved.

### Only tested

- The log keeps an entry whole or not at all, and loading gives back each one that it accepted. The
  tests simulate kills, power cuts and a failing disk, and kill the real program amid commits that
  hold every kind of edit, amid parks and their commits, and amid handovers.
- A cut log is noticed and left as it is, and no crash or reader is mistaken for a cut. The tests cut
  each of a folder's files at each byte of its data.
- Two runs can't write at once, readers and commits each get a turn, and a version that a reader has
  shown stays in the history. NOTES.md has the exceptions.
- Tests alone cover reading and parsing a script, picking the version that `show` prints, listing
  parked work, finding what's unfinished at a script's end, all that's printed, and the exit codes.
  Interleaved sessions are compared with a slow model that has no labels, down to the words of each
  edit and each conflict. Some of those trials crowd the labels until they run out.
- A route can be created around another, even amid a kill, a power cut or a second run.
- Background relabeling relieves crowding, and replaying gives the same labels.
- The first run and the steps for a backup work as shown. Tests take both from this page, and try the
  backup with links, earlier backups and bad copies.
