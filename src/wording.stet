// Puts routes, edits and conflicts into words.
import ./drafts { Commit, Draft, Parked }
import ./edits { Conflict, Edit, Gap, Stretch }
import ./rebasing { Refusal }
import ./requests { BadRequest }
import ./route { Route, Stop }
import ./store { Misuse, ReliefWork }

pub fn walk(heading: Str, stops: [Stop]) -> Text {
  var text = "{heading}: {stops.size.with_noun("stop")}\n"
  for index, stop in stops { text.add("  {index + 1}. {stop}\n") }
  text
}

pub fn labels(route: Route) -> Text {
  route.stops().map(stop => "{route.label(stop).hex(15)} {stop}\n").join("")
}

pub fn history(commits: [Commit]) -> Text {
  var text = ""
  for index, commit in commits {
    text.add("version {index + 1} by {commit.author}\n")
    for change in commit.changes { text.add("  {describe(change)}\n") }
  }

  text
}

pub fn all_parked(parked: Map<Text, Parked>) -> Text {
  parked.keys().sorted().map(name => "{name}: {work(parked[name])}\n").join("")
}

pub fn work(parked: Parked) -> Text {
  "{parked.changes.size.with_noun("edit")} at version {parked.base}"
}

pub fn update(draft: Draft, dropped: [Refusal]) -> Text {
  counts = "kept {draft.changes.size.with_noun("edit")}, dropped {dropped.size.with_noun("edit")}"
  "updated to version {draft.base}: {counts}\n{dropped.map(refused).join("")}"
}

pub fn refused(refusal: Refusal) -> Text {
  "  wanted to {describe(refusal.change)}\n  but now {conflict(refusal.conflict)}\n"
}

pub fn describe(change: Edit) -> Text {
  match change {
    :insert(stop, into) => "insert {quoted(stop)} {between(into)}"
    :remove(stop, from) => "remove {quoted(stop)} from {between(from)}"
    :move(stretch, from, into) => "move {ends_of(stretch)} from {between(from)} to {between(into)}"
    :reverse(stretch, within) => "reverse {ends_of(stretch)} {between(within)}"
  }
}

pub fn conflict(reason: Conflict) -> Text {
  match reason {
    :missing(stop) => "{quoted(stop)} isn't on the route"
    :duplicate(stop) => "{quoted(stop)} is already on the route"
    :parted(gap, follower) =>
      "{or_start(gap.before)} is followed by {or_end(follower)}, not {or_end(gap.after)}"
  }
}

pub fn bad_request(reason: BadRequest) -> Text {
  match reason {
    :backward(first, last) =>
      "{quoted(last)} comes before {quoted(first)}, so name the stretch the other way around"
    :inside_stretch(stop) => "{quoted(stop)} is in the stretch that's being moved"
  }
}

pub fn misuse(reason: Misuse) -> Text {
  match reason {
    :already_open => "this session has already begun a transaction"
    :not_open => "this session has to begin a transaction first"
    :has_parked_work => "this session has parked work, so it has to resume"
    :nothing_parked => "this session has nothing parked"
    :no_such_version(asked, latest) => "there is no version {asked}: the latest is {latest}"
  }
}

pub fn refused_handover(relief: Str, reason: ReliefWork) -> Text {
  match reason {
    :parked => "{relief} already has parked work, so nothing was handed over"
    :open => "{relief} has a transaction open, so nothing was handed over"
  }
}

fn ends_of(stretch: Stretch) -> Text {
  if stretch.size == 1 { return quoted(stretch[0]) }
  "{quoted(stretch[0])} through {quoted(stretch[stretch.size - 1])}"
}

fn between(gap: Gap) -> Text { "between {or_start(gap.before)} and {or_end(gap.after)}" }

fn or_start(stop: Stop?) -> Text {
  if stop is some(named) { quoted(named) } else { "the start" }
}

fn or_end(stop: Stop?) -> Text {
  if stop is some(named) { quoted(named) } else { "the end" }
}

// Quotes a name so that it can be pasted into a script.
fn quoted(stop: Stop) -> Text {
  escaped = stop.replace(`\`, `\\`).replace(`"`, `\"`)
  "\"{escaped}\""
}

expect quoted(`the "up\down" house`) == `"the \"up\\down\" house"`
