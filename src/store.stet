// The engine: the latest route, the commits that led to it, and each session's open transaction
// and parked work.
must only panic explicitly

import ./drafts { Commit, Draft, Parked, is_valid, order_after }
import ./edits { Conflict, Edit, all_hold, kept }
import ./order { has_no_repeats }
import ./rebasing { Refusal, are_dropped, rebase }
import ./records { Counts, Record, applies, can_replay, history_of, parked_by }
import ./route { Route, Stop }

part proofs/store

pub type Store {
  pub readonly head: Route,
  pub readonly history: List<Commit> = [],
  pub readonly open: Map<Text, Draft> = Map(),

  // Each session's work as it was last parked, which stays here while it's resumed.
  pub readonly parked: Map<Text, Parked> = Map(),

  // How many `park` and `unpark` records there have ever been, so a handover can add two. A commit
  // adds none, even if it ends parked work, since its version is counted.
  parkings: Size = 0,

  // Stops that a commit left crowded, and that the background relabeling hasn't looked at yet.
  crowded: Deque<Stop> = Deque(),

  // What has happened since the journal was last written.
  pub readonly unsaved: List<Record> = [],

  // All that happened before that: the records that were replayed, or were taken to be saved.
  pub readonly saved: ProofOnly<List<Record>> = proof_only([]),

  // The drafts of finished transactions. Bringing one up to date costs only the edits that it has
  // missed, where a new one would be a copy of the whole route.
  spare: List<Draft> = [],
}
  // Nothing is ever committed unless its neighbors held, and only commits decide the order.
  claim is_valid(@history) and @head.order() == order_after(@history)

  // A session sees the version that it began at, with its own edits and nobody else's.
  claim every _, draft in @open { draft.follows(@history) }
  claim every draft in @spare { draft.follows(@history) }

  // The store's records replay, and give exactly its history and its parked work.
  claim can_replay(@saved + @unsaved) and history_of(@saved + @unsaved) == @history
  claim every session: Text {
    parked_by(@saved + @unsaved, session) == @parked.get(session)
  }

  // A version never changes once it's made.
  claim every method { (old @history).is_prefix_of(@history) }

pub type Misuse =
  | already_open
  | not_open
  | has_parked_work
  | nothing_parked
  | no_such_version(asked: Size, latest: Size)

// Parked work that doesn't apply to its own snapshot, which only a damaged log can hold.
pub type DamagedWork {}

pub type Outcome = committed(version: Size) | unchanged | refused(Refusal)

pub type Handover = handed_over | refused(ReliefWork)
pub type ReliefWork = parked | open

pub fn Store.new() -> Store { Store { head: Route.new() } }

pub fn Store.version(self) -> Size { @history.size }

pub fn Store.counts(self) -> Counts { Counts { versions: @version(), parkings: @parkings } }

pub fn Store.stops_at(self, version: Size) -> List<Stop> {
  claim succeeds == (version <= @history.size)
  claim if succeeds {
    result == order_after(@history[..version]) and has_no_repeats(result)
  }

  @check_version(version)
  var draft = Draft.new(@version(), @head)
  draft.reset(@history, version)
  draft.route.stops()
}

pub fn Store.draft(self, session: Text) -> read Draft {
  @open.get(session) else fail Misuse.not_open
}

pub fn Store.begin(edit self, session: Text, version: Size) {
  claim succeeds
    == (not (old @open).has(session) and not @parked.has(session) and version <= @history.size)
  claim if fails { identical(@open, old @open) }
  claim if succeeds {
    @open.get(session) is some(begun) and begun.base == version and begun.changes.is_empty()
  }

  claim @history == old @history and spares_other_sessions(old self, self, session)

  if @open.has(session) { fail Misuse.already_open }
  if @parked.has(session) { fail Misuse.has_parked_work }
  @check_version(version)

  draft = @draft_at(version)
  @open[session] = draft
}

// Edits a session's own snapshot. Fails with a Conflict if the edit doesn't even apply to that.
pub fn Store.stage(edit self, session: Text, change: Edit) {
  claim succeeds
    == ((old @open).get(session) is some(was) and edits.holds(was.route.order(), change))
  claim if fails Conflict(reason) {
    (old @open).get(session) is some(was) and reason.explains(was.route.order(), change)
  }

  claim @open.has(session) == (old @open).has(session)
  claim if (old @open).get(session) is some(was) {
    @open.get(session) is some(now)
      and now.base == was.base
      and now.changes == if succeeds { was.changes + [change] } else { was.changes }
  }

  claim @history == old @history and spares_other_sessions(old self, self, session)

  edit draft = @open.get(session) else fail Misuse.not_open
  draft.apply(change)
}

// Moves a session's transaction onto the latest version, and returns the edits that it had to drop.
pub fn Store.update(edit self, session: Text) -> List<Refusal> {
  claim succeeds == (old @open).has(session) and succeeds == @open.has(session)
  claim if succeeds and (old @open).get(session) is some(was) {
    @open.get(session) is some(now)
      and now.base == @history.size
      and now.changes == kept(@head.order(), was.changes)
      and are_dropped(result, @head.order(), was.changes)
  }

  // No edit goes without a word, and what's left can be committed.
  claim if succeeds {
    @open[session].changes.size + result.size == (old @open)[session].changes.size
      and all_hold(@head.order(), @open[session].changes)
  }

  claim @history == old @history and spares_other_sessions(old self, self, session)

  edit draft = @open.get(session) else fail Misuse.not_open
  rebase(edit draft, @history, on_conflict: :skip)
}

pub fn Store.abort(edit self, session: Text) {
  claim succeeds == (old @open).has(session) and not @open.has(session)
  claim @has_counted_parking_since(old self)
  claim if succeeds { not @parked.has(session) } else { identical(@parked, old @parked) }
  claim @history == old @history and spares_other_sessions(old self, self, session)

  draft = @open.swap_remove(session) else fail Misuse.not_open
  @spare.push(draft)
  @end_parked(session)
}

// Ends a session's transaction, and commits it if each of its edits applies to the latest route.
pub fn Store.commit(edit self, session: Text) -> Outcome {
  claim succeeds == (old @open).has(session) and not @open.has(session)
  claim if fails { @history == old @history }
  claim @has_counted_parking_since(old self)
  claim if succeeds and result is not :refused(_) {
    not @parked.has(session)
  } else {
    identical(@parked, old @parked)
  }

  claim spares_other_sessions(old self, self, session)
  claim if succeeds and (old @open).get(session) is some(ended) {
    match result {
      :committed(version) => version == @history.size
        and not ended.changes.is_empty()
        and @history == old @history + [Commit { author: session, changes: ended.changes }]
      :unchanged => @history == old @history and ended.changes.is_empty()
      :refused(refusal) => @history == old @history
        and not all_hold(order_after(@history), ended.changes)
        and refusal.is_right(order_after(@history[..ended.base]), @head.order(), ended.changes)
    }
  }

  var draft = @open.swap_remove(session) else fail Misuse.not_open
  commit = Commit { author: session, changes: draft.changes }

  // The edits are tried on the draft first, so that a refused commit doesn't disturb even a label.
  refusals = rebase(edit draft, @history, on_conflict: :stop)
  @spare.push(draft)

  if refusals.first() is some(refusal) { return :refused(refusal) }
  if commit.changes.is_empty() {
    @end_parked(session)
    return :unchanged
  }

  // Edits that apply to a copy of the head apply to the head.
  @perform(:commit(commit)) catch _ { never }
  :committed(@version())
}

// Closes a session's transaction, and keeps it in place of what the session had parked.
pub fn Store.park(edit self, session: Text) {
  claim succeeds == (old @open).has(session) and not @open.has(session)
  claim @has_counted_parking_since(old self)
  claim if succeeds {
    is_parked_whole(old self, self, session, owner: session)
  } else {
    identical(@parked, old @parked)
  }

  claim @history == old @history and spares_other_sessions(old self, self, session)

  @park_as(session, owner: session)
}

// Closes a session's transaction, parks it for its relief, and ends what the session had parked.
// If the relief has work, this is a plain park, so that no edit is lost.
pub fn Store.hand_over(edit self, session: Text, relief: Text) -> Handover {
  claim succeeds == (old @open).has(session) and not @open.has(session)
  claim if fails { identical(self, old self) }
  claim @history == old @history and @has_counted_parking_since(old self)
  claim if succeeds and has_work(old self, relief) {
    result is :refused(_)
      and is_parked_whole(old self, self, session, owner: session)
      and spares_other_sessions(old self, self, session)
  }

  claim if succeeds and not has_work(old self, relief) {
    result is :handed_over
      and is_parked_whole(old self, self, session, owner: relief)
      and not @parked.has(session)
      and spares_all_but_relief(old self, self, session, relief)
  }

  if @relief_work(relief) is some(work) {
    @park(session)
    return :refused(work)
  }

  // Both records go into the next save's one entry, so no crash can come between them.
  @park_as(session, owner: relief)
  @end_parked(session)
  :handed_over
}

// An open transaction counts, since its end would take what was handed over with it.
fn Store.relief_work(self, relief: Text) -> ReliefWork? {
  if @parked.has(relief) { :parked } else if @open.has(relief) { :open } else { none }
}

fn Store.park_as(edit self, session: Text, owner: Text) {
  draft = @open.swap_remove(session) else fail Misuse.not_open
  work = Parked { base: draft.base, changes: draft.changes }
  @spare.push(draft)
  @perform(:park(owner, work)) catch _ { never }
}

// Parked edits are checked here and not as they're loaded, so only their own session pays for
// going back to their snapshot.
pub fn Store.resume(edit self, session: Text) {
  claim succeeds
    == (not (old @open).has(session) and @parked.get(session) is some(was) and was.fits(@history))
  claim if fails { identical(@open, old @open) }
  claim if succeeds {
    @open.get(session) is some(now)
      and now.base == @parked[session].base
      and now.changes == @parked[session].changes
  }

  claim @history == old @history and spares_other_sessions(old self, self, session)

  if @open.has(session) { fail Misuse.already_open }
  work = @parked.get(session) else fail Misuse.nothing_parked
  if work.base > @version() { fail DamagedWork {} }

  var draft = @draft_at(work.base)
  for done, change in work.changes {
    invariant draft.follows(@history)
      and draft.base == work.base
      and draft.changes == work.changes[..done]

    proof edits.one_more_edit(order_after(@history[..work.base]), work.changes, done)
    draft.apply(change) catch _ { fail DamagedWork {} }
  }

  @open[session] = draft
}

fn Store.draft_at(edit self, version: Size) -> Draft {
  proved require version <= @history.size

  var draft = @spare.pop() else Draft.new(@version(), @head)
  draft.reset(@history, version)
  draft
}

fn Store.end_parked(edit self, session: Text) {
  if @parked.has(session) {
    @perform(:unpark(session)) catch _ { never }
  }
}

// Does one step of background work, which relabels one crowded stretch. Returns false if there was
// none to do.
pub fn Store.relabel_next(edit self) -> Bool {
  claim @history == old @history and identical(@open, old @open)

  while @crowded.pop_front() is some(stop) {
    if @head.is_crowded(stop) {
      _ = @head.relabel_around(stop)
      @unsaved.push(:relabel_around(stop))
      return true
    }
  }

  false
}

pub fn Store.relabel_all(edit self) {
  claim @history == old @history and identical(@open, old @open)

  @head.relabel_all()
  @unsaved.push(:relabel_all)
}

pub fn Store.take_unsaved(edit self) -> List<Record> {
  claim result == old @unsaved and @saved == old @saved + result and @unsaved.is_empty()
  claim @history == old @history and identical(@open, old @open)

  @saved = proof_only(@saved + @unsaved)
  @unsaved.take()
}

// Carries on from records that are already saved. Fails with a Conflict if one doesn't apply.
pub fn Store.replay(edit self, take more: List<Record>) {
  require @unsaved.is_empty()
  spec all = old @saved + old more
  claim succeeds == can_replay(all) and @unsaved.is_empty()
  claim if succeeds { @saved == all and @history == history_of(all) }

  for done, record in take more {
    invariant @unsaved.is_empty() and @saved == old @saved + (old more)[..done]

    prove if can_replay(all) { can_replay(@saved + [record]) } by {
      records.cut_short(all, @saved.size + 1)
    }

    @perform(record)

    // That listed the record as unsaved. It came from the log, so it mustn't be written again.
    _ = @take_unsaved()
  }
}

// Fails with a Conflict if the record doesn't apply to the latest route.
fn Store.perform(edit self, take record: Record) {
  claim succeeds == applies((old @head).order(), old record)
  claim @saved == old @saved and identical(@open, old @open)
  claim @unsaved == if succeeds { old @unsaved + [old record] } else { old @unsaved }
  claim @history
    == if succeeds and old record is :commit(added) { old @history + [added] } else { old @history }
  claim @parkings == old @parkings + if (old record).is_parking() { 1 } else { 0 }

  match record {
    :commit(commit) => {
      edits.apply_all(edit @head, commit.changes)
      @history.push(commit)
      @parked.swap_remove(commit.author)
      for stop in commit.changes.flat_map(change => change.placed()) {
        if @head.is_crowded(stop) { @crowded.push_back(stop) }
      }
    }
    :relabel_around(stop) => {
      edits.check_present(@head, stop)
      _ = @head.relabel_around(stop)
    }
    :relabel_all => @head.relabel_all()
    :park(session, work) => {
      @parked[session] = work
      @parkings += 1
    }
    :unpark(session) => {
      @parked.swap_remove(session)
      @parkings += 1
    }
  }

  @unsaved.push(record)
}

fn Store.check_version(self, version: Size) {
  if version > @version() { fail Misuse.no_such_version(version, @version()) }
}
