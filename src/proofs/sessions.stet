// What a session's line may do, in the terms that the claims use.
part of sessions

// True unless the action is a mistake that does nothing.
pub spec fn can_act(store: Store, name: Text, action: Action) -> Bool {
  opaque
  match action {
    :begin(asked) => not store.open.has(name)
      and not store.parked.has(name)
      and (asked else store.version()) <= store.version()
    :resume =>
      not store.open.has(name) and store.parked.get(name) is some(work) and work.fits(store.history)
    :request(request) => store.open.get(name) is some(draft) and any change: Edit {
      asks_for(request, change) and holds(draft.route.order(), change)
    }
    :show | :park | :hand_over(_) | :update | :commit | :abort => store.open.has(name)
  }
}

pub spec fn Reply.is_only_a_mistake(self) -> Bool {
  @mistake is not none and @text.is_empty() and not @lost_work
}

// True if no other session's work has changed, except that a relief who had none may now have some.
pub spec fn spares_others(was: Store, now: Store, name: Text, action: Action) -> Bool {
  opaque
  if action is :hand_over(relief) and was.open.has(name) and not has_work(was, relief) {
    spares_all_but_relief(was, now, name, relief)
  } else {
    spares_other_sessions(was, now, name)
  }
}

// True if the session's transaction has begun, changed or ended just as the action says.
pub spec fn is_open_as_asked(
  was: Store,
  now: Store,
  name: Text,
  action: Action,
  lost_work: Bool,
) -> Bool {
  opaque
  if action is :commit | :abort | :park | :hand_over(_) { return not now.open.has(name) }

  draft = now.open.get(name) else return false
  match action {
    :begin(asked) => draft.base == (asked else was.version()) and draft.changes.is_empty()
    :resume => was.parked.get(name) is some(work)
      and draft.base == work.base
      and draft.changes == work.changes

    // A request adds the edit that it asks for, with the neighbors that the session could see.
    :request(request) => was.open.get(name) is some(earlier)
      and draft.base == earlier.base
      and draft.changes.last() is some(change)
      and draft.changes == earlier.changes + [change]
      and asks_for(request, change)
      and holds(earlier.route.order(), change)
    :update => was.open.get(name) is some(earlier)
      and draft.base == was.version()
      and draft.changes == kept(was.head.order(), earlier.changes)
      and lost_work == (draft.changes.size < earlier.changes.size)
    else => identical(now.open, was.open)
  }
}

// Parked work changes only by a park, a handover, an abort or a commit that isn't refused.
pub spec fn is_parked_as_asked(
  was: Store,
  now: Store,
  name: Text,
  action: Action,
  lost_work: Bool,
) -> Bool {
  opaque
  match action {
    :park => is_parked_whole(was, now, name, owner: name)
    :hand_over(relief) if has_work(was, relief) => is_parked_whole(was, now, name, owner: name)
    :hand_over(relief) =>
      is_parked_whole(was, now, name, owner: relief) and not now.parked.has(name)
    :abort => not now.parked.has(name)
    :commit if not lost_work => not now.parked.has(name)
    else => now.parked.get(name) == was.parked.get(name)
  }
}

// Only a commit makes a version, and it does so exactly when its edits apply to the latest route.
pub spec fn is_committed_as_asked(
  was: Store,
  now: Store,
  name: Text,
  action: Action,
  lost_work: Bool,
) -> Bool {
  opaque
  if action is not :commit { return now.history == was.history }

  ended = was.open.get(name) else return false
  lost_work == not all_hold(was.head.order(), ended.changes)
    and now.history
      == if lost_work or ended.changes.is_empty() {
        was.history
      } else {
        was.history + [Commit { author: name, changes: ended.changes }]
      }
}

// True if a mistake has left the history, and the session's own work, as they were.
pub spec fn is_left_alone(was: Store, now: Store, name: Text, action: Action) -> Bool {
  opaque
  now.history == was.history
    and now.parked.get(name) == was.parked.get(name)
    and now.open.get(name)?.base == was.open.get(name)?.base
    and (action is not (:begin(_) | :resume | :show) or identical(now.open, was.open))
}
