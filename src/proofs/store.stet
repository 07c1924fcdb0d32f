// What a step may do to a store, in the terms that the claims use.
part of store

pub spec fn has_work(store: Store, name: Text) -> Bool {
  store.open.has(name) or store.parked.has(name)
}

pub spec fn spares_other_sessions(was: Store, now: Store, session: Text) -> Bool {
  every other: Text {
    other == session
      or (identical(now.open.get(other), was.open.get(other))
        and now.parked.get(other) == was.parked.get(other))
  }
}

// True if all that has changed for other sessions is the relief's parked work.
pub spec fn spares_all_but_relief(was: Store, now: Store, session: Text, relief: Text) -> Bool {
  every other: Text {
    other == session
      or (identical(now.open.get(other), was.open.get(other))
        and (other == relief or now.parked.get(other) == was.parked.get(other)))
  }
}

// True if the owner's parked work is the transaction that the session had open, and can be resumed.
pub spec fn is_parked_whole(was: Store, now: Store, name: Text, owner: Text) -> Bool {
  was.open.get(name) is some(closed)
    and now.parked.get(owner) is some(work)
    and work.base == closed.base
    and work.changes == closed.changes
    and work.fits(now.history)
}

// True unless parked work has changed with nothing in the counts to show for it.
pub spec fn Store.has_counted_parking_since(self, was: Store) -> Bool {
  @counts() != was.counts() or identical(@parked, was.parked)
}

// True if replaying just the saved records would give every version, and just this parked work.
pub spec fn Store.has_saved_all_work(self) -> Bool {
  history_of(@saved) == @history
    and every session: Text { parked_by(@saved, session) == @parked.get(session) }
}
