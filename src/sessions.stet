// Carries out a script's lines on a store, and returns what to print. It touches no files.
import ./blame
import ./drafts { Commit, Parked }
import ./edits { Conflict, Edit, all_hold, holds, kept }
import ./requests { BadRequest, asks_for }
import ./script { Action, Query, SyntaxError }
import ./store { DamagedWork, Misuse, Refusal, Store }
import ./wording

// `lost_work` means that edits were dropped without the script asking for that.
pub data Reply { text: Text = "", lost_work: Bool = false }

// A line that can't be carried out.
pub data Mistake { message: Text }

pub fn run_line(edit store: Store, line: [u8]) -> Reply {
  // A request adds the edit that it asks for, with the neighbors that the session could see.
  claim if script.parse(line) returns :session(name, :request(request)) {
    if succeeds {
      (old store).open.get(name) is some(was)
        and store.open.get(name) is some(now)
        and now.changes.last() is some(change)
        and now.changes == was.changes + [change]
        and asks_for(request, change)
        and holds(was.route.order(), change)
    } else {
      every change: Edit {
        not ((old store).open.get(name) is some(was)
          and asks_for(request, change)
          and holds(was.route.order(), change))
      }
    }
  }

  claim store.saved == (old store).saved and (old store).history.is_prefix_of(store.history)

  // Only a commit makes a version, and it does so exactly when its edits apply to the latest route.
  claim if script.parse(line) fails _ { fails and store.history == (old store).history }
  claim if script.parse(line) returns parsed {
    if parsed is :session(name, :commit) and (old store).open.get(name) is some(ended) {
      succeeds
        and result.lost_work == not all_hold((old store).head.order(), ended.changes)
        and store.history
          == if result.lost_work or ended.changes.is_empty() {
            (old store).history
          } else {
            (old store).history + [Commit { author: name, changes: ended.changes }]
          }
    } else {
      store.history == (old store).history
    }
  }

  // A line touches no transaction but its own session's, so a query or `relabel` touches none.
  claim every other: Text {
    (script.parse(line) returns :session(name, _) and name == other)
      or identical(store.open.get(other), (old store).open.get(other))
  }

  // A session's line begins or ends its transaction just when it says so.
  claim if script.parse(line) returns :session(name, action) {
    match action {
      :begin(asked) => {
        version = asked else (old store).version()
        succeeds
            == (not (old store).open.has(name)
              and not (old store).parked.has(name)
              and version <= (old store).version())
          and if succeeds {
            store.open.get(name) is some(now) and now.base == version and now.changes.is_empty()
          } else {
            identical(store.open, (old store).open)
          }
      }
      :request(_) => store.open.get(name)?.base == (old store).open.get(name)?.base
      :update => succeeds == (old store).open.has(name)
        and succeeds == store.open.has(name)
        and if succeeds {
          store.open[name].base == store.version()
            and store.open[name].changes == kept(store.head.order(), (old store).open[name].changes)
            and result.lost_work
              == (store.open[name].changes.size < (old store).open[name].changes.size)
        }
      :show => identical(store.open, (old store).open)
      :resume => if succeeds { not (old store).open.has(name) and store.open.has(name) }
      :commit | :abort | :park =>
        succeeds == (old store).open.has(name) and not store.open.has(name)
    }
  }

  dispatch(edit store, line) catch failure {
    message: Text = match failure {
      SyntaxError(reason) => reason.message
      BadRequest(reason) => wording.bad_request(reason)
      Conflict(reason) => wording.conflict(reason)
      Misuse(reason) => wording.misuse(reason)
      DamagedWork(damage) => fail damage
    }

    fail Mistake { message }
  }
}

pub fn answer(store: Store, query: Query) -> Text {
  match query {
    :show(asked) => {
      version = asked else store.version()
      wording.walk("version {version}", store.stops_at(version))
    }
    :history => wording.history(store.history)
    :labels => wording.labels(store.head)
    :parked => wording.all_parked(store.parked)
  }
}

// Reports the sessions that have edits neither committed nor parked at the end of a script.
pub fn unfinished(store: Store) -> Reply {
  var text = ""
  for name in store.open.keys().sorted() {
    if fate_at_end(store.open[name].changes, store.parked.get(name)) is some(fate) {
      text.add("{name}: {fate}, as the script ended without a commit\n")
    }
  }

  Reply { lost_work: not text.is_empty(), text }
}

// Returns none if the transaction has nothing to lose.
fn fate_at_end(changes: [Edit], parked: read Parked?) -> Text? {
  match parked {
    some(work) => if changes == work.changes { none } else { "left as last parked" }
    none => if changes.is_empty() { none } else { "aborted" }
  }
}

fn dispatch(edit store: Store, line: [u8]) -> Reply {
  match script.parse(line) {
    :blank => Reply {}
    :query(query) => Reply { text: answer(store, query) }
    :relabel => {
      store.relabel_all()
      Reply { text: "relabeled every stop\n" }
    }
    :session(name, action) => {
      reply = act(edit store, name, action)
      Reply { ..reply, text: "{name}: {reply.text}" }
    }
  }
}

fn act(edit store: Store, session: Text, action: Action) -> Reply {
  claim store.saved == (old store).saved and (old store).history.is_prefix_of(store.history)

  // What a mistake says about the stops is true of the route that the session sees.
  claim if fails Conflict(reason) {
    (old store).open.get(session) is some(was) and reason.is_true_of(was.route.order())
  }

  text: Text = match action {
    :begin(asked) => {
      version = asked else store.version()
      store.begin(session, version)
      "began at version {version}\n"
    }
    :request(request) => {
      change = requests.plan(store.draft(session).route, request)
      store.stage(session, change)
      "will {wording.describe(change)}\n"
    }
    :show => {
      draft = store.draft(session)
      heading = "version {draft.base} with {draft.changes.size.with_noun("edit")}"
      wording.walk(heading, draft.route.stops())
    }
    :park => {
      store.park(session)
      "parked {wording.work(store.parked[session])}\n"
    }
    :resume => {
      store.resume(session)
      "resumed {wording.work(store.parked[session])}\n"
    }
    :update => return update(edit store, session)
    :abort => {
      store.abort(session)
      "aborted\n"
    }
    :commit => match store.commit(session) {
      :committed(version) => "committed version {version}\n"
      :unchanged => "nothing to commit\n"
      :refused(refusal) => {
        // The edit applied to the session's snapshot, so only a later commit can have spoiled it.
        spec base = (old store).open[session].base
        prove blame.arose_since(store.history, base, refusal.conflict)
        return Reply { text: explain(store, refusal), lost_work: true }
      }
    }
  }

  Reply { text }
}

fn update(edit store: Store, session: Text) -> Reply {
  dropped = store.update(session)
  text = wording.update(store.draft(session), dropped)
  Reply { text, lost_work: not dropped.is_empty() }
}

fn explain(store: Store, refusal: Refusal) -> Text {
  proved require any base in 0..store.history.size + 1 {
    blame.arose_since(store.history, base, refusal.conflict)
  }

  cause = blame.find_cause(store.history, refusal.conflict)

  var text = "conflict, so nothing was committed\n"
  text.add(wording.refused(refusal))
  text.add("  because of version {cause.version} by {cause.author}: ")
  text.add("{wording.describe(cause.change)}\n")
  text
}
