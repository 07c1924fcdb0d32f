// Makes a transaction's edits again on the latest version, for a commit or an update.
must only panic explicitly

import ./drafts { Commit, Draft, is_valid, order_after }
import ./edits { Conflict, Edit, all_edited, all_hold, kept }
import ./route { Stop }

// One of a transaction's edits that doesn't apply to the latest route.
pub data Refusal { change: Edit, conflict: Conflict }

// Whether to stop at the first edit that doesn't apply, or to leave out each one and go on.
pub type OnConflict = stop | skip

// Moves a draft onto the latest version, and returns the edits that were tried and didn't apply.
pub fn rebase(edit draft: Draft, history: [Commit], on_conflict: OnConflict) -> List<Refusal> {
  proved require is_valid(history) and draft.follows(history)
  spec snapshot = order_after(history[..old draft.base])
  spec latest = order_after(history)
  claim draft.follows(history) and draft.base == history.size
  claim if on_conflict is :stop {
    result.size == (if all_hold(latest, old draft.changes) { 0 } else { 1 })
      and every refusal in result { refusal.is_right(snapshot, latest, old draft.changes) }
  }

  claim if on_conflict is :skip {
    draft.changes == kept(latest, old draft.changes)
      and are_dropped(result, latest, old draft.changes)
      and draft.changes.size + result.size == (old draft).changes.size
  }

  if draft.base == history.size {
    proof nothing_is_dropped(latest, draft.changes)
    return []
  }

  changes = draft.changes
  draft.reset(history, history.size)
  var refusals = List<Refusal>()
  for done, change in changes {
    invariant draft.follows(history) and draft.base == history.size
    invariant if on_conflict is :stop { draft.changes == changes[..done] }

    // Each edit so far is either in the draft or among the refusals.
    invariant draft.changes == kept(latest, changes[..done])
    invariant draft.changes.size + refusals.size == done

    // Each refusal so far has a true reason.
    invariant are_dropped(refusals, latest, changes[..done])

    proof edits.one_more_edit(latest, changes, done)
    draft.apply(change) catch conflict {
      proof drafts.valid_up_to(history, old draft.base)
      proof edits.conflict_is_true(snapshot, draft.route.order(), changes, done, conflict)
      if on_conflict is :stop {
        proof edits.conflict_is_real(snapshot, latest, changes, done, conflict)
        return [Refusal { change, conflict }]
      }

      refusals.push(Refusal { change, conflict })
    }
  }

  refusals
}

// True if this names the first of the edits that doesn't hold in the latest walk, and something
// that it relies on, which held in the snapshot and doesn't now.
pub spec fn Refusal.is_right(self, snapshot: [Stop], latest: [Stop], changes: [Edit]) -> Bool {
  @conflict.concerns(@change) and @conflict.arose(snapshot, latest) and any at in 0..changes.size {
    changes[at] == @change
      and all_hold(latest, changes[..at])
      and not edits.holds(all_edited(latest, changes[..at]), @change)
  }
}

// True if these are the edits that aren't kept, in order, each with something that it relies on and
// that's wanting in the walk that it was judged on.
pub spec fn are_dropped(refusals: [Refusal], latest: [Stop], changes: [Edit]) -> Bool {
  last = changes.last() else return refusals.is_empty()
  earlier = changes[..changes.size - 1]
  walk = all_edited(latest, kept(latest, earlier))
  if edits.holds(walk, last) { return are_dropped(refusals, latest, earlier) }

  refusal = refusals.last() else return false
  refusal.change == last
    and refusal.conflict.concerns(last)
    and refusal.conflict.is_true_of(walk)
    and are_dropped(refusals[..refusals.size - 1], latest, earlier)
}

// An update takes nothing from a transaction that could have committed.
pub proof fn nothing_is_dropped(latest: [Stop], changes: [Edit]) {
  require all_hold(latest, changes)
  claim kept(latest, changes) == changes and are_dropped([], latest, changes)

  if not changes.is_empty() { nothing_is_dropped(latest, changes[..changes.size - 1]) }
}
