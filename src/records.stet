// What a store saves, and what replaying that comes to.
import ./drafts { Commit, Parked, order_after }
import ./edits { all_hold }
import ./order { position }
import ./route { Stop }

// Replaying a store's records in order rebuilds it, apart from its open transactions. A commit also
// ends its author's parked work, so that nothing can come between the two.
pub type Record =
  | commit(Commit)
  | relabel_around(Stop)
  | relabel_all
  | park(session: Text, work: Parked)
  | unpark(session: Text)

// How many of the records there are that mustn't be lost.
pub data Counts { versions: Size = 0, parkings: Size = 0 }

pub fn Record.is_parking(self) -> Bool { self is :park(_, _) | :unpark(_) }

// The history that records lead to, starting from an empty store.
pub spec fn history_of(records: [Record]) -> [Commit] {
  last = records.last() else return []
  earlier = history_of(records[..records.size - 1])
  if last is :commit(commit) { earlier + [commit] } else { earlier }
}

// The work that records leave parked for a session.
pub spec fn parked_by(records: [Record], session: Text) -> Parked? {
  last = try records.last()
  match last {
    :park(name, work) if name == session => work
    :unpark(name) if name == session => none
    :commit(commit) if commit.author == session => none
    else => parked_by(records[..records.size - 1], session)
  }
}

pub spec fn applies(walk: [Stop], record: Record) -> Bool {
  match record {
    :commit(commit) => all_hold(walk, commit.changes)
    :relabel_around(stop) => position(walk, stop) >= 0
    :relabel_all | :park(_, _) | :unpark(_) => true
  }
}

// True if each record applies to the route that those before it lead to.
pub spec fn can_replay(records: [Record]) -> Bool {
  last = records.last() else return true
  earlier = records[..records.size - 1]
  can_replay(earlier) and applies(order_after(history_of(earlier)), last)
}

pub proof fn one_more_record(records: [Record], record: Record) {
  claim can_replay(records + [record])
    == (can_replay(records) and applies(order_after(history_of(records)), record))
  claim history_of(records + [record])
    == if record is :commit(commit) { history_of(records) + [commit] } else { history_of(records) }
}

// However few of the records outlast a kill, they replay, and each version that they give is as it
// was.
pub proof fn cut_short(records: [Record], kept: Int) {
  require can_replay(records) and 0 <= kept <= records.size
  claim can_replay(records[..kept])
    and history_of(records[..kept]).is_prefix_of(history_of(records))

  if kept < records.size { cut_short(records[..records.size - 1], kept) }
}
