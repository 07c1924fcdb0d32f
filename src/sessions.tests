import ./helpers

// Runs lines that hold no mistake, and returns what they print.
fn run(edit store: Store, lines: Str) -> Text {
  var output = ""
  for line in lines.split(';') {
    reply = run_line(edit store, line)
    expect reply.mistake is none
    output.add(reply.text)
  }

  output
}

// Only the last of the lines may be a mistake.
fn last_reply(edit store: Store, lines: Str) -> Reply {
  (earlier, last) = lines.cut_last(';')
  _ = run(edit store, earlier)
  run_line(edit store, last else panic("there are several lines"))
}

fn store_of(names: Str) -> Store {
  var store = Store.new()
  inserts = names.words().map(name => "setup: insert {name} at end;").join("")
  _ = run(edit store, "setup: begin; {inserts} setup: commit")
  store
}

test "a session sees its own edits, and each version stays as it was" {
  var store = store_of("a b c")
  expect run(edit store, "ann: begin; ann: move a at end; ann: remove b; ann: show; ann: commit")
    == """
      ann: began at version 1
      ann: will move "a" from between the start and "b" to between "c" and the end
      ann: will remove "b" from between the start and "c"
      ann: version 1 with 2 edits: 2 stops
        1. c
        2. a
      ann: committed version 2

      """
  expect run(edit store, "show") == "version 2: 2 stops\n  1. c\n  2. a\n"
  expect run(edit store, "show 1") == "version 1: 3 stops\n  1. a\n  2. b\n  3. c\n"
}

test "history and labels" {
  var store = store_of("a")
  expect run(edit store, "history; labels") == """
    version 1 by setup
      insert "a" between the start and the end
    800000000000000 a

    """
}

test "a conflict names the stops" {
  var store = store_of("a b c")
  _ = run(edit store, "ann: begin; ann: insert x after a")
  _ = run(edit store, "bo: begin; bo: reverse b through c; bo: commit")
  expect run(edit store, "ann: commit") == """
    ann: conflict, so nothing was committed
      wanted to insert "x" between "a" and "b"
      but now "a" is followed by "c", not "b"
      because of version 2 by bo: reverse "b" through "c" between "a" and the end

    """
}

table Rival | line: Str           | finding: Str {
  inserts   | "insert y before b" | `"a" is followed by "y", not "b"`
  moves_in  | "move d after a"    | `"a" is followed by "d", not "b"`
  moves_out | "move a at end"     | `"a" is followed by the end, not "b"`
  removes   | "remove b"          | `"b" isn't on the route`
  same_name | "insert x at end"   | `"x" is already on the route`
}

test "a conflict is blamed on the commit that caused it, and not on a later one" {
  rival = each(Rival.all)
  var store = store_of("a b c d")
  _ = run(edit store, "ann: begin; ann: insert x after a; bo: begin; bo: {rival.line}; bo: commit")
  _ = run(edit store, "cy: begin; cy: insert z at start; cy: commit")
  expect run(edit store, "ann: commit")
    .contains("now {rival.finding}\n  because of version 2 by bo")
}

// Ann's edit is refused over the route a b c d e f, because of Bo's.
table Clash     | mine: Str                 | theirs: Str           | finding: Str {
  removal       | "remove c"                | "move e after c"      | `"c" is followed by "e", not "d"`
  second_remove | "remove c"                | "remove c"            | `"c" isn't on the route`
  move_source   | "move b through c at end" | "insert x before b"   | `"a" is followed by "x", not "b"`
  move_inside   | "move b through d at end" | "reverse c through d" | `"b" is followed by "d", not "c"`
  move_target   | "move b after d"          | "move e at end"       | `"d" is followed by "f", not "e"`
  move_to_start | "move d at start"         | "reverse a through b" | `the start is followed by "b", not "a"`
  reversal      | "reverse b through d"     | "remove c"            | `"c" isn't on the route`
  reversal_end  | "reverse d through f"     | "move a at end"       | `"f" is followed by "a", not the end`
}

test "each kind of edit is told whose commit spoiled it" {
  clash = each(Clash.all)
  var store = store_of("a b c d e f")
  _ = run(edit store, "ann: begin; ann: {clash.mine}; bo: begin; bo: {clash.theirs}; bo: commit")
  _ = run(edit store, "cy: begin; cy: reverse d through d; cy: commit")
  expect run(edit store, "ann: commit")
    .contains("now {clash.finding}\n  because of version 2 by bo")
}

test "neighbors that were parted twice are blamed on the second time" {
  var store = store_of("a b")
  _ = run(
    edit store,
    "ann: begin; ann: insert x after a; bo: begin; bo: insert y after a; bo: commit",
  )
  _ = run(
    edit store,
    "cy: begin; cy: remove y; cy: insert z after a; cy: insert w after a; cy: commit",
  )
  expect run(edit store, "ann: commit")
    .ends_with("version 3 by cy: insert \"z\" between \"a\" and \"b\"\n")
}

test "only a transaction with edits counts as unfinished" {
  var store = store_of("a")
  _ = run(edit store, "ann: begin; bo: begin; bo: remove a")
  expect unfinished(store)
    == Reply { text: "bo: aborted, as the script ended without a commit\n", lost_work: true }
  expect run(edit store, "bo: abort") == "bo: aborted\n"
  expect unfinished(store) == Reply {}
}

test "an update keeps the edits that hold, and reports the others in order" {
  var store = store_of("a b c d")
  _ = run(edit store, "ann: begin; ann: insert x after a; ann: remove d; ann: insert y after x")
  _ = run(edit store, "bo: begin; bo: insert z after a; bo: commit")
  reply = run_line(edit store, "ann: update")
  expect reply.lost_work and reply.mistake is none and reply.text == """
    ann: updated to version 2: kept 1 edit, dropped 2 edits
      wanted to insert "x" between "a" and "b"
      but now "a" is followed by "z", not "b"
      wanted to insert "y" between "x" and "b"
      but now "x" isn't on the route

    """
  expect run_line(edit store, "ann: update")
    == Reply { text: "ann: updated to version 2: kept 1 edit, dropped 0 edits\n" }
  expect run(edit store, "ann: commit; show")
    == "ann: committed version 3\nversion 3: 4 stops\n  1. a\n  2. z\n  3. b\n  4. c\n"
}

test "a dropped edit is explained by the route with the edits that were kept before it" {
  var store = store_of("a b c")
  _ = run(edit store, "ann: begin; ann: insert x after a; ann: move c after a")
  _ = run(edit store, "ann: insert y after a; bo: begin; bo: insert z at end; bo: commit")
  expect run(edit store, "ann: update").ends_with("but now \"a\" is followed by \"x\", not \"c\"\n")
}

test "parked work ends only when it's aborted, is committed or has nothing to commit" {
  (lines, stays) = each(
    ("ann: abort", false),
    ("ann: commit", false),
    ("bo: remove a; bo: commit; ann: update; ann: commit", false),
    ("bo: remove a; bo: commit; ann: commit", true),
    ("bo: remove a; bo: commit; ann: update", true),
    ("ann: remove b; bo: park; bo: resume; bo: abort; relabel", true),
  )
  var store = store_of("a b")
  _ = run(edit store, "ann: begin; ann: remove a; ann: park")
  work = store.parked["ann"]
  _ = run(edit store, "ann: resume; bo: begin; {lines}")
  expect if stays { store.parked["ann"] == work } else { store.parked.is_empty() }
}

test "a resumed transaction is unfinished just when its edits differ from the parked ones" {
  (lines, differs) = each(
    ("", false),
    ("ann: remove b", true),
    ("bo: insert x at end; bo: commit; ann: update", false),
    ("bo: remove a; bo: commit; ann: update", true),
    ("bo: remove a; bo: commit; ann: update; ann: remove b", true),
  )
  var store = store_of("a b")
  _ = run(edit store, "ann: begin; ann: remove a; ann: park; ann: resume; bo: begin; {lines}")
  text = if differs {
    "ann: left as last parked, as the script ended without a commit\n"
  } else {
    ""
  }

  expect unfinished(store) == Reply { text, lost_work: differs }
}

test "parked work is listed in the byte order of its sessions' names" {
  var store = Store.new()
  expect run(edit store, "parked") == ""
  for name in ["é", "a2", "z", "a", "a10", "Z"] {
    _ = run(edit store, "{name}: begin; {name}: park")
  }

  expect run(edit store, "parked")
    == ["Z", "a", "a10", "a2", "z", "é"].map(name => "{name}: 0 edits at version 0\n").join("")
}

test "a handover judges no edit, and leaves its session with nothing" {
  var store = store_of("a b")
  _ = run(edit store, "ann: begin; {each("", "ann: park; ann: resume")}; ann: insert x after a")
  _ = run(edit store, "cy: begin; cy: remove a; cy: commit")
  expect run_line(edit store, "ann: park for bo")
    == Reply { text: "ann: parked 1 edit at version 1 for bo\n" }
  expect unfinished(store) == Reply {}
  expect run(edit store, "parked; ann: begin; bo: resume; bo: show") == """
    bo: 1 edit at version 1
    ann: began at version 2
    bo: resumed 1 edit at version 1
    bo: version 1 with 1 edit: 3 stops
      1. a
      2. x
      3. b

    """
}

test "a handover to a session that has work of its own is a mistake, after a plain park" {
  (lines, reason) = each(
    ("", "has a transaction open"),
    ("bo: remove b", "has a transaction open"),
    ("bo: park", "already has parked work"),
    ("bo: remove b; bo: park; bo: resume", "already has parked work"),
    ("bo: abort; cy: begin; cy: park for bo", "already has parked work"),
  )
  var store = store_of("a b")
  _ = run(edit store, "ann: begin; ann: park; ann: resume; ann: remove a; bo: begin; {lines}")
  var plain = copy store
  text = run(edit plain, "ann: park")
  expect run_line(edit store, "ann: park for bo")
    == Reply { text, mistake: "bo {reason}, so nothing was handed over" }
  expect store.parked == plain.parked and store.unsaved == plain.unsaved
  expect store.open.keys() == plain.open.keys()
  for name, draft in plain.open { expect store.open[name].changes == draft.changes }
}

test "no other mistake in a handover parks anything" {
  var store = store_of("a")
  _ = run(edit store, "ann: begin; ann: remove a; bo: begin")
  line = each("ann: park for ' bo'", "ann: park for bo now", "ann: park for #2", "cy: park for bo")
  reply = run_line(edit store, line)
  expect reply.mistake is not none and reply.text == ""
  expect store.parked.is_empty()
}

table Slip | line: Str                            | message: Str {
  syntax   | "ann: remove"                        | "expected remove STOP"
  missing  | "ann: remove z"                      | `"z" isn't on the route`
  twice    | "ann: insert a at end"               | `"a" is already on the route`
  apart    | "ann: insert x between a and c"      | `"a" is followed by "b", not "c"`
  inside   | "ann: move a through b after b"      | `"b" is in the stretch that's being moved`
  backward | "ann: reverse c through a"           | `"a" comes before "c", so name the stretch the other way around`
  reopened | "ann: begin"                         | "this session has already begun a transaction"
  unopened | "bo: commit"                         | "this session has to begin a transaction first"
  update   | "bo: update"                         | "this session has to begin a transaction first"
  park     | "bo: park"                           | "this session has to begin a transaction first"
  reparked | "ann: park; ann: park"               | "this session has to begin a transaction first"
  handover | "bo: park for ann"                   | "this session has to begin a transaction first"
  put_away | "ann: park; ann: park for bo"        | "this session has to begin a transaction first"
  closed   | "ann: park; ann: abort"              | "this session has to begin a transaction first"
  resume   | "ann: resume"                        | "this session has already begun a transaction"
  resumed  | "ann: park; ann: resume; ann: begin" | "this session has already begun a transaction"
  parked   | "ann: park; ann: begin at 9"         | "this session has parked work, so it has to resume"
  unparked | "bo: resume"                         | "this session has nothing parked"
  future   | "show 2"                             | "there is no version 2: the latest is 1"
}

test "each mistake is explained" {
  slip = each(Slip.all)
  var store = store_of("a b c")
  expect last_reply(edit store, "ann: begin; {slip.line}") == Reply { mistake: slip.message }
}

test "a move to between stops that are apart is told what the session's route has there" {
  var store = store_of("a b c d")
  expect last_reply(edit store, "ann: begin; ann: move b between a and d")
    == Reply { mistake: `"a" is followed by "b", not "d"` }
}

test "a name can be pasted from a reply into a script" (picks: List<u8>) {
  marks = "a \"'\\$`#:é".char_list()
  var name = "<"
  for pick in picks { name.push_char(marks[Int(pick) % marks.size]) }
  name.add(each(">", "\\", "\""))

  var store = Store.new()
  _ = run(edit store, "ann: begin")
  reply = run(edit store, "ann: insert {helpers.typed(name)} at end")
  pasted = reply.trim_prefix("ann: will insert ").trim_suffix(" between the start and the end\n")
  expect script.parse("ann: remove {pasted}") == :session("ann", :request(:remove(name)))
}
