import ./helpers { gap, stops }
import ./requests { Request }

fn Store.ask(edit self, session: Text, request: Request) {
  if not @open.has(session) { @begin(session, @version()) }
  @stage(session, requests.plan(@draft(session).route, request))
}

fn store_of(names: Str) -> Store {
  var store = Store.new()
  for stop in stops(names) { store.ask("setup", :insert(stop, :end)) }
  expect store.commit("setup") == :committed(1)
  store
}

test "edits with different neighbors all commit, and nobody sees them early" {
  var store = store_of("a b c d e")
  store.ask("ann", :insert("x", :after("d")))
  store.ask("bo", :reverse("a", "c"))
  expect store.head.stops() == stops("a b c d e")

  expect store.commit("bo") == :committed(2)
  expect store.draft("ann").route.stops() == stops("a b c d x e")
  expect store.commit("ann") == :committed(3)
  expect store.head.stops() == stops("c b a d x e")
  expect store.stops_at(2) == stops("c b a d e") and store.stops_at(0).is_empty()
}

test "a refused commit leaves none of its edits behind" {
  var store = store_of("a b c")
  store.ask("ann", :insert("x", :start))
  store.ask("ann", :insert("y", :after("b")))
  store.ask("bo", :insert("z", :before("c")))
  expect store.commit("bo") == :committed(2)
  expect store.commit("ann") is :refused(Refusal { conflict: :parted(_, "z"), .. })
  expect store.head.stops() == stops("a b z c") and store.version() == 2
}

test "of several bad edits, a refusal names the first" {
  var store = store_of("a b c d")
  for request in [Request.insert("x", :start), :reverse("c", "d"), :insert("y", :after("a"))] {
    store.ask("ann", request)
  }

  store.ask("bo", :remove("b"))
  expect store.commit("bo") == :committed(2)
  expect store.commit("ann")
    == :refused(Refusal { change: :reverse(stops("c d"), gap("b", none)), conflict: :missing("b") })
}

test "neighbors that were parted and came together again still hold" {
  var store = store_of("a b")
  store.ask("ann", :insert("x", :after("a")))
  for request in [Request.insert("y", :after("a")), :remove("y")] {
    store.ask("bo", request)
    expect store.commit("bo") is :committed(_)
  }

  expect store.commit("ann") == :committed(4)
}

test "two stretches can't be moved into each other" {
  var store = store_of("a b c d e f")
  store.ask("ann", :move("a", "b", :after("e")))
  store.ask("bo", :move("e", "f", :after("a")))
  expect store.commit("ann") == :committed(2)
  expect store.commit("bo") is :refused(_)
  expect store.head.stops() == stops("c d e a b f")
}

test "a session has one transaction at a time, on a version that exists" {
  var store = store_of("a")
  expect store.commit("ann") fails Misuse.not_open
  expect store.begin("ann", 2) fails Misuse.no_such_version(2, 1)
  store.begin("ann", 0)
  expect store.begin("ann", 1) fails Misuse.already_open
  expect store.commit("ann") == :unchanged
}

test "a transaction is over once it's committed, refused or aborted" {
  var store = store_of("a b")
  for session in ["ann", "bo", "cy"] { store.ask(session, :insert(session, :after("a"))) }
  expect store.commit("ann") == :committed(2)
  expect store.commit("bo") is :refused(_)
  store.abort("cy")

  session = each("ann", "bo", "cy")
  expect store.stage(session, :insert("x", gap("b", none))) fails Misuse.not_open
  expect store.commit(session) fails Misuse.not_open
  expect store.abort(session) fails Misuse.not_open
  expect store.draft(session) fails Misuse.not_open

  store.begin(session, 2)
  expect store.draft(session).route.stops() == stops("a ann b")
}

fn Store.labels(self) -> List<Int> { @head.stops().map(stop => @head.label(stop)) }

// Commits enough insertions just after a stop to crowd the labels there.
fn Store.crowd(edit self, stop: Stop) {
  for number in 0..30 { @ask("bo", :insert("{stop}{number}", :after(stop))) }
  expect @commit("bo") is :committed(_) and @head.is_crowded(stop)
}

test "relabeling goes a stretch at a time, and spares a transaction on those very stops" {
  var store = store_of("a b c d")
  store.ask("ann", :insert("x", :before("b")))
  store.crowd("b")
  store.crowd("c")
  order = store.head.stops()
  label = store.head.label("b")

  expect store.relabel_next()
  expect store.head.label("b") != label and store.head.is_crowded("c")
  while store.relabel_next() {}
  expect store.head.stops() == order and not order.any(stop => store.head.is_crowded(stop))

  store.relabel_all()
  expect store.commit("ann") == :committed(4)
}

test "replaying the records gives the same labels, and resumes unfinished relabeling" {
  var store = store_of("a b c"), replayed = Store.new()
  store.crowd("a")
  store.crowd("b")
  expect store.relabel_next()
  replayed.replay(store.take_unsaved())
  expect replayed.labels() == store.labels()

  expect store.relabel_next() and replayed.relabel_next()
  expect replayed.labels() == store.labels()
}

test "parked work that doesn't apply to its snapshot isn't resumed" {
  work = each(
    Parked { base: 1, changes: [] },
    Parked { base: 0, changes: [:remove("a", gap(none, none))] },
  )
  var store = Store.new()
  store.replay([:park("ann", work)])
  expect store.resume("ann") fails DamagedWork {}
  expect store.open.is_empty()
}
