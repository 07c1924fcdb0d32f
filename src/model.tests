// Compares interleaved sessions with a slow model, which is written from the spec. It has no
// labels, keeps each version as a list, and shares no code with the engine.
import random
import ./sessions
import ./store { Store }

type Walk = List<Text>
type Pair = (Text, Text)

// Half of an edit or all of it, seen only as the neighbors that it needs and those that it leaves
// in their place.
data Rewiring { needs: List<Pair>, makes: List<Pair>, lays: Walk = [], new_stop: Text? = none }

// An edit, and the words that should be printed for it.
data Change { words: Text, rewirings: List<Rewiring> }

data Session {
  version: Int,
  walk: Walk,
  changes: List<Change> = [],
  relabeled: Set<Text> = Set(),  // The stops that were relabeled in the background meanwhile.
}

// A committed edit, with the walks on each side of it.
data Step { credit: Text, before: Walk, after: Walk }

// What an edit needs and doesn't find.
type Want = stop(Text) | free_name(Text) | neighbors(Pair)

data Obstacle { want: Want, finding: Text }

// How often a trial met the rarer cases. This has no say in what the model expects.
data Tally {
  handovers: Int = 0,
  commits_out_of_labels: Int = 0,

  // Edits that committed though a stop that they relied on had been relabeled, by their kind.
  relabeled_under: Map<Text, Int> = Map(),
}

type Trial {
  dice: random.Rng,
  is_crowded: Bool,
  met: Tally = Tally {},
  store: Store = Store.new(),
  versions: List<Walk> = [[]],
  steps: List<Step> = [],
  open: Map<Text, Session> = Map(),
  parked: Map<Text, Session> = Map(),
}

fn pairs(names: [Text]) -> List<Pair> {
  List.filled_by(names.size - 1, at => (copy names[at], copy names[at + 1]))
}

fn with_ends(walk: Walk) -> Walk { framed("^", walk, "$") }

fn framed(before: Text, middle: [Text], after: Text) -> Walk {
  var names: Walk = [before]
  names.extend(middle)
  names.push(after)
  names
}

fn spoken(name: Text) -> Text {
  match name {
    "^" => "the start"
    "$" => "the end"
    else => "\"{name}\""
  }
}

fn between(pair: Pair) -> Text { "between {spoken(pair.0)} and {spoken(pair.1)}" }

fn Want.is_met_by(self, walk: Walk) -> Bool {
  match self {
    :stop(name) => walk.has(name)
    :free_name(name) => not walk.has(name)
    :neighbors(pair) => pairs(with_ends(walk)).has(pair)
  }
}

fn check_pair(links: [Pair], pair: Pair) {
  for name in [pair.0, pair.1] {
    if not links.any(link => link.0 == name or link.1 == name) {
      fail Obstacle { want: :stop(name), finding: "{spoken(name)} isn't on the route" }
    }
  }

  for (before, after) in links {
    if before == pair.0 and after != pair.1 {
      finding = "{spoken(before)} is followed by {spoken(after)}, not {spoken(pair.1)}"
      fail Obstacle { want: :neighbors(pair), finding }
    }
  }
}

// Fails with an Obstacle if something that the edit needs no longer holds.
fn rewired(walk: Walk, change: Change) -> Walk {
  var links = pairs(with_ends(walk))
  for rewiring in change.rewirings {
    if rewiring.new_stop is some(name) and walk.has(name) {
      fail Obstacle { want: :free_name(name), finding: "{spoken(name)} is already on the route" }
    }

    for pair in rewiring.needs { check_pair(links, pair) }
    links.retain(pair => not rewiring.needs.has(pair))
    links.extend(rewiring.makes)
  }

  followers = Map.of_pairs(links)
  var names = Walk(), here = followers["^"]
  while here != "$" {
    names.push(here)
    here = followers[here]
  }

  expect names.size == links.size - 1  // No stop is stranded.
  names
}

fn Trial.say(edit self, line: Str) -> Text {
  reply = sessions.run_line(edit @store, line)
  expect reply.mistake is none
  reply.text
}

fn Trial.shown(edit self, line: Str) -> Walk {
  text = @say(line)
  text.lines()[1..].map(row => copy (row.cut_text(". ").1 else panic("a numbered stop")))
}

fn Session.cut(edit self, from: Int, to: Int) -> Rewiring {
  padded = with_ends(@walk)
  @walk.remove_range(from, to)
  Rewiring { needs: pairs(padded[from..to + 2]), makes: [(padded[from], padded[to + 1])] }
}

fn Session.paste(edit self, at: Int, stretch: Walk) -> Rewiring {
  padded = with_ends(@walk)
  @walk.replace_range(at, at, stretch)
  Rewiring {
    needs: pairs(padded[at..at + 2]),
    makes: pairs(framed(padded[at], stretch, padded[at + 1])),
    lays: stretch,
  }
}

// Returns one of the ways in which a script could name a gap.
fn place(gap: Pair, edit dice: random.Rng) -> Text {
  (before, after) = gap
  var places = List<Text>()
  places.push(if before == "^" { "at start" } else { "after {before}" })
  places.push(if after == "$" { "at end" } else { "before {after}" })
  if before != "^" and after != "$" { places.push("between {before} and {after}") }
  places[dice.below(places.size)]
}

fn ends(stretch: Walk) -> Text {
  if stretch.size == 1 { return spoken(stretch[0]) }
  "{spoken(stretch[0])} through {spoken(stretch[stretch.size - 1])}"
}

// Each of these makes an edit, and returns the words that ask for it.
fn Session.insert(edit self, name: Text, at: Int, edit dice: random.Rng) -> Text {
  pasted = Rewiring { ..@paste(at, [name]), new_stop: name }
  words = "insert {spoken(name)} {between(pasted.needs[0])}"
  @changes.push(Change { words, rewirings: [pasted] })
  "insert {name} {place(pasted.needs[0], edit dice)}"
}

fn Session.remove(edit self, at: Int) -> Text {
  name = @walk[at]
  cut = @cut(at, at + 1)
  words = "remove {spoken(name)} from {between(cut.makes[0])}"
  @changes.push(Change { words, rewirings: [cut] })
  "remove {name}"
}

fn Session.reverse(edit self, from: Int, to: Int) -> Text {
  stretch = @walk[from..to].list()
  cut = @cut(from, to)
  pasted = @paste(from, stretch.reversed())
  words = "reverse {ends(stretch)} {between(cut.makes[0])}"
  @changes.push(Change { words, rewirings: [cut, pasted] })
  "reverse {stretch[0]} through {stretch[stretch.size - 1]}"
}

// `at` is a position among the stops that stay.
fn Session.move(edit self, from: Int, to: Int, at: Int, edit dice: random.Rng) -> Text {
  stretch = @walk[from..to].list()
  cut = @cut(from, to)
  pasted = @paste(at, stretch)
  words = "move {ends(stretch)} from {between(cut.makes[0])} to {between(pasted.needs[0])}"
  @changes.push(Change { words, rewirings: [cut, pasted] })
  "move {ends(stretch)} {place(pasted.needs[0], edit dice)}"
}

fn Session.improvise(edit self, edit dice: random.Rng) -> Text {
  name = "s{dice.below(16)}"
  from = @walk.find(name) else return @insert(name, dice.below(@walk.size + 1), edit dice)
  to = min(from + 1 + dice.below(4), @walk.size)
  match dice.below(5) {
    0 => @remove(from)
    1 | 2 => @reverse(from, to)
    else => @move(from, to, dice.below(@walk.size - (to - from) + 1), edit dice)
  }
}

fn Trial.explanation(self, change: Change, obstacle: Obstacle) -> Text {
  want = obstacle.want
  cause = @steps.last_where(step => want.is_met_by(step.before) and not want.is_met_by(step.after))
  """
    conflict, so nothing was committed
      wanted to {change.words}
      but now {obstacle.finding}
      because of {cause?.credit else panic("some edit took away what was wanted")}

    """
}

// Returns what the session should be told.
fn Trial.commit(edit self, name: Text, session: Session) -> Text {
  if session.changes.is_empty() {
    @parked.swap_remove(name)
    return "nothing to commit\n"
  }

  version = @versions.size
  var walk = @versions[version - 1], steps = List<Step>()
  for change in session.changes {
    after = rewired(walk, change) catch obstacle { return @explanation(change, obstacle) }
    steps.push(Step { credit: "version {version} by {name}: {change.words}", before: walk, after })
    walk = after
  }

  @steps.append(steps)
  @versions.push(walk)
  @parked.swap_remove(name)
  "committed version {version}\n"
}

fn Trial.update(edit self, name: Text, edit session: Session) {
  version = @versions.size - 1
  wanted = session.changes.take()
  session.version = version
  session.walk = @versions[version]
  var reasons = List<Text>()
  for change in wanted {
    session.walk = rewired(session.walk, change) catch obstacle {
      reasons.push("  wanted to {change.words}\n  but now {obstacle.finding}\n")
      continue
    }

    session.changes.push(change)
  }

  counts = "kept {edits(session.changes.size)}, dropped {edits(reasons.size)}"
  reply = sessions.run_line(edit @store, "{name}: update")
  expect reply.text == "{name}: updated to version {version}: {counts}\n{reasons.join("")}"
  expect reply.lost_work == (reasons.size > 0) and reply.mistake is none
}

fn edits(count: Int) -> Text {
  if count == 1 { "1 edit" } else { "{count} edits" }
}

fn Session.summary(self) -> Text { "{edits(@changes.size)} at version {@version}\n" }

fn Trial.park(edit self, name: Text, session: Session) {
  expect @say("{name}: park") == "{name}: parked {session.summary()}"
  @parked[name] = session
}

// The other session may be this one, or have work that mustn't be lost.
fn Trial.park_for(edit self, name: Text, session: Session, other: Text) {
  line = "{name}: park for {other}"
  if other == name {
    expect @say(line) == "{name}: parked {session.summary()}"
    @parked[name] = session
  } else if @parked.has(other) or @open.has(other) {
    reply = sessions.run_line(edit @store, line)
    expect reply.text == "{name}: parked {session.summary()}" and reply.mistake is not none
    @parked[name] = session
  } else {
    expect @say(line) == "{name}: parked {session.summary().trim_end()} for {other}\n"
    @parked.swap_remove(name)
    @parked[other] = session
    @met.handovers += 1
  }
}

fn Trial.resume(edit self, name: Text) {
  session = @parked[name]
  expect @say("{name}: resume") == "{name}: resumed {session.summary()}"
  expect @shown("{name}: show") == session.walk
  @open[name] = session
}

fn Trial.check_parked(edit self) {
  listing = @parked.map((name, session) => "{name}: {session.summary()}").sorted().join("")
  expect @say("parked") == listing
}

// Sends the line for a session's latest edit.
fn Trial.ask(edit self, name: Text, session: Session, request: Text) {
  change = session.changes[session.changes.size - 1]
  expect @say("{name}: {request}") == "{name}: will {change.words}\n"
}

// Uses up the labels in one gap, by having two stops leapfrog into it. They end as they began, so
// this spoils nobody's edits, unless it goes on to move a whole stretch into that gap.
fn Trial.squeeze(edit self, name: Text, edit session: Session) {
  size = session.walk.size
  if size < 8 { return }

  at = @dice.below(size - 6)
  for _ in 0..2 * (1 + @dice.below(16)) {
    request = session.move(at + 1, at + 2, at, edit @dice)
    @ask(name, session, request)
  }

  if @dice.below(3) == 0 {
    from = at + 1 + @dice.below(size - at - 4)
    request = session.move(from, from + 4, at, edit @dice)
    @ask(name, session, request)
  }
}

fn Trial.labels(self) -> Map<Text, Int> {
  Map.of(@store.head.stops(), stop => (copy stop, @store.head.label(stop)))
}

// True if a stop that the session didn't place has had its label changed.
fn Trial.has_shifted_others(self, session: Session, labels: Map<Text, Int>) -> Bool {
  placed =
    session.changes.flat_map(change => change.rewirings.flat_map(rewiring => copy rewiring.lays))
  @labels().any((stop, label) => not placed.has(stop) and labels.get(stop) != label)
}

fn Trial.finish(edit self, name: Text, session: Session) {
  labels = @labels()
  version = @versions.size
  reply = @say("{name}: commit")
  expect reply == "{name}: {@commit(name, session)}"
  if @versions.size == version {
    expect @labels() == labels
    return
  }

  if @has_shifted_others(session, labels) { @met.commits_out_of_labels += 1 }
  for change in session.changes {
    if change.rewirings.any(rewiring => rewiring.needs.any(pair => session.relabeled.has(pair.0))) {
      @met.relabeled_under.increment(change.words.cut(' ').0)
    }
  }
}

fn Trial.begin(edit self, name: Text, version: Int) -> Session {
  expect @say("{name}: begin at {version}") == "{name}: began at version {version}\n"
  Session { version, walk: @versions[version] }
}

// Crowds the latest route, under whatever transactions are open.
fn Trial.crowd(edit self) {
  var session = @begin("depot", @versions.size - 1)
  @squeeze("depot", edit session)
  @finish("depot", session)
}

fn Trial.take_turn(edit self, name: Text) {
  var session = @open.swap_remove(name) else {
    if @parked.has(name) { return @resume(name) }

    version = if @dice.below(4) == 0 { @dice.below(@versions.size) } else { @versions.size - 1 }
    begun = @begin(name, version)
    @open[name] = begun
    return
  }

  expect @shown("{name}: show") == session.walk
  match @dice.below(20) {
    0 => {
      _ = @say("{name}: abort")
      @parked.swap_remove(name)
    }
    1..=4 => @finish(name, session)
    5 if @is_crowded => {
      @squeeze(name, edit session)
      @open[name] = session
    }
    6 | 7 => {
      @update(name, edit session)
      @open[name] = session
    }
    8 | 9 => @park(name, session)
    10 | 11 => @park_for(name, session, "carrier{@dice.below(3)}")
    else => {
      request = session.improvise(edit @dice)
      @ask(name, session, request)
      @open[name] = session
    }
  }
}

fn Trial.relabel_in_background(edit self) {
  labels = @labels()
  if not @store.relabel_next() { return }

  moved: List<Text> =
    @labels().filter_map((stop, label) => if labels[stop] == label { none } else { stop })
  for name in @open.keys() { @open[name].relabeled.extend(moved) }
}

// A crowded trial never relabels everything, and lets the background work fall behind.
fn run_trial(seed: u32, is_crowded: Bool, turns: Int) -> Trial {
  var trial = Trial { dice: random.new(seed), is_crowded }
  for _ in 0..turns {
    trial.take_turn("carrier{trial.dice.below(3)}")
    if is_crowded and trial.dice.below(5) == 0 { trial.crowd() }
    if not is_crowded and trial.dice.below(10) == 0 { _ = trial.say("relabel") }
    if not is_crowded or trial.dice.below(2) == 0 { trial.relabel_in_background() }
    expect trial.shown("show") == trial.versions[trial.versions.size - 1]
    trial.check_parked()
  }

  // A restart finds every version, and all parked work, as it was.
  labels = trial.say("labels")
  records = trial.store.take_unsaved()
  trial.store = Store.new()
  trial.store.replay(records)
  for version, walk in copy trial.versions { expect trial.shown("show {version}") == walk }
  expect trial.say("labels") == labels
  trial.check_parked()
  for name in trial.parked.keys() {
    trial.resume(name)
    trial.finish(name, trial.parked[name])
  }

  trial
}

test "sessions that act at once match the model, however the stops are relabeled" (seed: u32) {
  _ = run_trial(seed, is_crowded: false, turns: 300)
}

test "they match it when the labels are crowded too" (seed: u32) {
  _ = run_trial(seed, is_crowded: true, turns: 300)
}

// Without this, a change to the labels' spacing could leave the last test with no crowding to meet.
test "a crowded trial does run out of labels, and relabels under moves and reversals" {
  met = run_trial(each(1, 2, 3), is_crowded: true, turns: 1500).met
  expect met.commits_out_of_labels > 0
  for kind in ["insert", "move", "reverse"] { expect met.relabeled_under.has(kind) }
}

test "a trial does find carriers who are free to take work over" {
  expect run_trial(each(1, 2, 3), is_crowded: false, turns: 1500).met.handovers > 0
}
