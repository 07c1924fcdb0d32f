// Snapshots of the route, which a transaction can edit in private.
must only panic explicitly

import ./edits { Edit, all_edited, all_hold }
import ./order { has_no_repeats }
import ./route { Route, Stop }

// A history is a list of these. Version 0 is the empty route, and version n follows n commits.
pub data Commit { author: Text, changes: List<Edit> }

// A transaction that's put aside: its snapshot's version, and its edits.
pub data Parked { base: Size, changes: List<Edit> }

// The walking order that a history leads to.
pub spec fn order_after(history: [Commit]) -> [Stop] {
  last = history.last() else return []
  all_edited(order_after(history[..history.size - 1]), last.changes)
}

// True if each commit's edits held in the version just before it.
pub spec fn is_valid(history: [Commit]) -> Bool {
  last = history.last() else return true
  earlier = history[..history.size - 1]
  is_valid(earlier) and all_hold(order_after(earlier), last.changes)
}

// True if the work's edits apply to its snapshot.
pub spec fn Parked.fits(self, history: [Commit]) -> Bool {
  @base <= history.size and all_hold(order_after(history[..@base]), @changes)
}

// No later commit can stop parked work from being resumed.
pub proof fn still_fits(work: Parked, history: [Commit], later: [Commit]) {
  require work.fits(history) and history.is_prefix_of(later)
  claim work.fits(later)
}

// The route at version `base`, with `changes` made to it since.
pub type Draft {
  pub readonly base: Size,
  pub readonly changes: List<Edit> = [],
  pub readonly route: Route,
}

// True if the draft is a version of this history, plus its own changes.
pub spec fn Draft.follows(self, history: [Commit]) -> Bool {
  @base <= history.size
    and all_hold(order_after(history[..@base]), @changes)
    and @route.order() == all_edited(order_after(history[..@base]), @changes)
}

pub fn Draft.new(base: Size, take route: Route) -> Draft { Draft { base, route } }

pub fn Draft.apply(edit self, change: Edit) {
  spec was = (old self).route.order()
  claim succeeds == edits.holds(was, change) and @base == old @base
  claim if fails conflict { conflict.explains(was, change) }
  claim @changes == if succeeds { old @changes + [change] } else { old @changes }
  claim @route.order() == if succeeds { edits.edited(was, change) } else { was }
  claim every history: [Commit] {
    if (old self).follows(history) { @follows(history) }
  }

  edits.apply(edit @route, change)
  @changes.push(change)
}

// Drops the draft's own changes, and takes it forward or back through the history to a version.
pub fn Draft.reset(edit self, history: [Commit], version: Size) {
  proved require is_valid(history) and @follows(history) and version <= history.size
  claim @base == version
    and @changes.is_empty()
    and @route.order() == order_after(history[..version])

  proof valid_up_to(history, @base)
  proof edits.undoing_all(order_after(history[..@base]), @changes)
  edits.undo_all(edit @route, @changes)
  @changes.clear()

  while @base > version {
    invariant @base <= history.size and @route.order() == order_after(history[..@base])

    @base -= 1
    proof one_more_commit(history, @base)
    edits.undo_all(edit @route, history[@base].changes)
  }

  while @base < version {
    invariant @base <= version and @route.order() == order_after(history[..@base])

    edits.apply_all(edit @route, history[@base].changes) catch _ { never }
    @base += 1
  }
}

pub proof fn valid_up_to(history: [Commit], version: Int) {
  require is_valid(history) and 0 <= version <= history.size
  claim is_valid(history[..version]) and has_no_repeats(order_after(history[..version]))

  if history.last() is some(last) {
    earlier = history[..history.size - 1]
    valid_up_to(earlier, min(version, earlier.size))
    if version == history.size { edits.undoing_all(order_after(earlier), last.changes) }
  }
}

proof fn one_more_commit(history: [Commit], version: Int) {
  require is_valid(history) and 0 <= version < history.size

  spec before = order_after(history[..version])
  spec after = order_after(history[..version + 1])
  claim after == all_edited(before, history[version].changes)
  claim all_hold(before, history[version].changes)
    and edits.can_undo(after, history[version].changes)
  claim before == edits.all_undone(after, history[version].changes)

  valid_up_to(history, version)
  edits.undoing_all(before, history[version].changes)
}
