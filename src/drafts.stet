// Snapshots of the route, which a transaction can edit in private.
import ./edits { Edit }
import ./route { Route }

// A history is a list of these. Version 0 is the empty route, and version n follows n commits.
pub data Commit { author: Text, changes: List<Edit> }

// The route at version `base`, with `changes` made to it since.
pub type Draft {
  pub readonly base: Size,
  pub readonly changes: List<Edit> = [],
  pub readonly route: Route,
}

pub fn Draft.new(base: Size, take route: Route) -> Draft { Draft { base, route } }

pub fn Draft.apply(edit self, change: Edit) {
  edits.apply(edit @route, change)
  @changes.push(change)
}

// Drops the draft's own changes, and takes it forward or back through the history to a version.
pub fn Draft.reset(edit self, history: [Commit], version: Size) {
  edits.undo_all(edit @route, @changes)
  @changes.clear()

  while @base > version {
    @base -= 1
    edits.undo_all(edit @route, history[@base].changes)
  }

  while @base < version {
    edits.apply_all(edit @route, history[@base].changes) catch _ {
      panic("a commit applies to the version before it")
    }

    @base += 1
  }
}
