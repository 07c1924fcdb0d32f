// Compares interleaved sessions with a slow model, which is written from the spec. It has no
// labels, keeps each version as a list, and shares no code with the engine.
import random
import ./sessions
import ./store { Store }

type Walk = List<Text>
type Pair = (Text, Text)

// An edit, seen only as the neighbors that it needs and those that it leaves in their place.
data Rewiring { needs: List<Pair>, makes: List<Pair>, new_stop: Text? = none }

data Session { walk: Walk, rewirings: List<Rewiring> = [] }

type Trial { store: Store, versions: List<Walk>, open: Map<Text, Session>, dice: random.Rng }

fn pairs(names: [Text]) -> List<Pair> {
  List.filled_by(names.size - 1, at => (copy names[at], copy names[at + 1]))
}

fn with_ends(walk: Walk) -> Walk { framed("^", walk, "$") }

fn framed(before: Text, middle: [Text], after: Text) -> Walk {
  var names: Walk = [before]
  names.extend(middle)
  names.push(after)
  names
}

// Returns none if something that an edit needs no longer holds.
fn rewired(walk: Walk, rewirings: [Rewiring]) -> Walk? {
  var links = pairs(with_ends(walk))
  for rewiring in rewirings {
    if not rewiring.needs.all(pair => links.has(pair)) { return none }
    if links.any(pair => rewiring.new_stop == pair.0) { return none }
    links.retain(pair => not rewiring.needs.has(pair))
    links.extend(rewiring.makes)
  }

  followers = Map.of_pairs(links)
  var names = Walk(), here = followers["^"]
  while here != "$" {
    names.push(here)
    here = followers[here]
  }

  expect names.size == links.size - 1  // No stop is stranded.
  names
}

fn Trial.say(edit self, line: Str) -> Text { sessions.run_line(edit @store, line).text }

fn Trial.shown(edit self, line: Str) -> Walk {
  text = @say(line)
  text.lines()[1..].map(row => copy (row.cut_text(". ").1 else panic("a numbered stop")))
}

fn Session.cut(edit self, from: Int, to: Int) -> Walk {
  padded = with_ends(@walk)
  stretch = @walk[from..to].list()
  @rewirings.push(Rewiring {
    needs: pairs(padded[from..to + 2]),
    makes: pairs(framed(padded[from], [], padded[to + 1])),
  })

  @walk.remove_range(from, to)
  stretch
}

// Returns the ways in which a script could name that place.
fn Session.paste(edit self, at: Int, stretch: Walk, new_stop: Text? = none) -> List<Text> {
  padded = with_ends(@walk)
  (before, after) = (padded[at], padded[at + 1])
  @rewirings.push(Rewiring {
    needs: pairs(padded[at..at + 2]),
    makes: pairs(framed(before, stretch, after)),
    new_stop,
  })

  @walk.replace_range(at, at, stretch)

  var places = List<Text>()
  places.push(if before == "^" { "at start" } else { "after {before}" })
  places.push(if after == "$" { "at end" } else { "before {after}" })
  if before != "^" and after != "$" { places.push("between {before} and {after}") }
  places
}

// Makes a random edit, and returns the words that ask for it.
fn Session.improvise(edit self, edit dice: random.Rng) -> Text {
  name = "s{dice.below(16)}"
  from = @walk.find(name) else {
    places = @paste(dice.below(@walk.size + 1), [name], new_stop: name)
    return "insert {name} {places[dice.below(places.size)]}"
  }

  kind = dice.below(5)
  if kind == 0 {
    _ = @cut(from, from + 1)
    return "remove {name}"
  }

  stretch = @cut(from, min(from + 1 + dice.below(4), @walk.size))
  ends = "{name} through {stretch[stretch.size - 1]}"
  if kind <= 2 {
    _ = @paste(from, stretch.reversed())
    return "reverse {ends}"
  }

  places = @paste(dice.below(@walk.size + 1), stretch)
  "move {ends} {places[dice.below(places.size)]}"
}

fn Trial.commit(edit self, name: Text, session: Session) {
  reply = @say("{name}: commit")
  if session.rewirings.is_empty() {
    expect reply == "{name}: nothing to commit\n"
  } else if rewired(@versions[@versions.size - 1], session.rewirings) is some(walk) {
    expect reply == "{name}: committed version {@versions.size}\n"
    @versions.push(walk)
  } else {
    expect reply.starts_with("{name}: conflict")
  }
}

fn Trial.take_turn(edit self, name: Text) {
  var session = @open.swap_remove(name) else {
    version = if @dice.below(4) == 0 { @dice.below(@versions.size) } else { @versions.size - 1 }
    _ = @say("{name}: begin at {version}")
    @open[name] = Session { walk: @versions[version] }
    return
  }

  expect @shown("{name}: show") == session.walk
  match @dice.below(12) {
    0 => { _ = @say("{name}: abort") }
    1..=4 => @commit(name, session)
    else => {
      words = session.improvise(edit @dice)
      _ = @say("{name}: {words}")
      @open[name] = session
    }
  }
}

test "sessions that act at once match the model, however the stops are relabeled" (seed: u32) {
  var trial = Trial { store: Store.new(), versions: [[]], open: Map(), dice: random.new(seed) }
  for _ in 0..300 {
    trial.take_turn("carrier{trial.dice.below(3)}")
    if trial.dice.below(10) == 0 { _ = trial.say("relabel") }
    _ = trial.store.relabel_next()
  }

  // A restart finds every version as it was.
  labels = trial.say("labels")
  records = trial.store.take_unsaved()
  trial.store = Store.new()
  trial.store.replay(records)
  for version, walk in copy trial.versions { expect trial.shown("show {version}") == walk }
  expect trial.say("labels") == labels
}
