// Carries out a script's lines on a store, and returns what to print. It touches no files.
import ./blame
import ./drafts { Commit, Parked }
import ./edits { Conflict, Edit, all_hold, holds, kept }
import ./rebasing { Refusal }
import ./requests { BadRequest, asks_for }
import ./script { Action, Query, SyntaxError }
import ./store {
  DamagedWork, Misuse, Store, has_work, is_parked_whole, spares_all_but_relief,
  spares_other_sessions,
}
import ./wording

part proofs/sessions

pub data Reply {
  text: Text = "",
  lost_work: Bool = false,  // Edits were dropped without the script asking for that.
  mistake: Text? = none,    // This stops the script, once what the line did is saved and printed.
}

// A mistake comes back in the reply. This fails only if the store's parked work is damaged.
pub fn run_line(edit store: Store, line: [u8]) -> Reply {
  claim store.saved == (old store).saved and (old store).history.is_prefix_of(store.history)
  claim store.has_counted_parking_since(old store)

  // A session's line does just what it says, and touches no work that another session has. No other
  // line touches anyone's, or makes a version.
  claim if script.parse(line) fails _ { succeeds and result.is_only_a_mistake() }
  claim if script.parse(line) returns :session(name, action) {
    spares_others(old store, store, name, action)
      and if can_act(old store, name, action) {
        succeeds
          and is_open_as_asked(old store, store, name, action, result.lost_work)
          and is_parked_as_asked(old store, store, name, action, result.lost_work)
          and is_committed_as_asked(old store, store, name, action, result.lost_work)
          and (result.mistake is not none)
            == (action is :hand_over(relief) and has_work(old store, relief))
      } else {
        (fails or result.is_only_a_mistake()) and is_left_alone(old store, store, name, action)
      }
  } else {
    store.history == (old store).history
      and identical(store.open, (old store).open)
      and identical(store.parked, (old store).parked)
      and succeeds
      and (result.mistake is none or result.is_only_a_mistake())
  }

  // Whatever comes of a handover, the giver's edits are parked for one of the two, and so outlast
  // the run.
  claim if script.parse(line) returns :session(name, :hand_over(relief))
      and (old store).open.has(name) {
    succeeds
      and (is_parked_whole(old store, store, name, owner: relief)
        or is_parked_whole(old store, store, name, owner: name))
  }

  dispatch(edit store, line) catch failure {
    mistake: Text = match failure {
      SyntaxError(reason) => reason.message
      BadRequest(reason) => wording.bad_request(reason)
      Conflict(reason) => wording.conflict(reason)
      Misuse(reason) => wording.misuse(reason)
      DamagedWork(damage) => fail damage
    }

    Reply { mistake }
  }
}

pub fn answer(store: Store, query: Query) -> Text {
  match query {
    :show(asked) => {
      version = asked else store.version()
      wording.walk("version {version}", store.stops_at(version))
    }
    :history => wording.history(store.history)
    :labels => wording.labels(store.head)
    :parked => wording.all_parked(store.parked)
  }
}

// Reports the sessions that have edits neither committed nor parked at the end of a script.
pub fn unfinished(store: Store) -> Reply {
  var text = ""
  for name in store.open.keys().sorted() {
    if fate_at_end(store.open[name].changes, store.parked.get(name)) is some(fate) {
      text.add("{name}: {fate}, as the script ended without a commit\n")
    }
  }

  Reply { lost_work: not text.is_empty(), text }
}

// Returns none if the transaction has nothing to lose.
fn fate_at_end(changes: [Edit], parked: read Parked?) -> Text? {
  match parked {
    some(work) => if changes == work.changes { none } else { "left as last parked" }
    none => if changes.is_empty() { none } else { "aborted" }
  }
}

fn dispatch(edit store: Store, line: [u8]) -> Reply {
  match script.parse(line) {
    :blank => Reply {}
    :query(query) => Reply { text: answer(store, query) }
    :relabel => {
      store.relabel_all()
      Reply { text: "relabeled every stop\n" }
    }
    :session(name, action) => {
      reply = act(edit store, name, action)
      Reply { ..reply, text: "{name}: {reply.text}" }
    }
  }
}

fn act(edit store: Store, session: Text, action: Action) -> Reply {
  claim store.saved == (old store).saved and (old store).history.is_prefix_of(store.history)
  claim store.has_counted_parking_since(old store)
  claim succeeds == can_act(old store, session, action)
  claim spares_others(old store, store, session, action)
  claim if succeeds {
    is_open_as_asked(old store, store, session, action, result.lost_work)
  }

  claim if succeeds {
    is_parked_as_asked(old store, store, session, action, result.lost_work)
  }

  claim if succeeds {
    is_committed_as_asked(old store, store, session, action, result.lost_work)
  }

  claim if succeeds {
    (result.mistake is not none) == (action is :hand_over(relief) and has_work(old store, relief))
  }

  claim if fails { is_left_alone(old store, store, session, action) }

  // What a mistake says about the stops is true of the route that the session sees.
  claim if fails Conflict(reason) {
    (old store).open.get(session) is some(was) and reason.is_true_of(was.route.order())
  }

  text: Text = match action {
    :begin(asked) => {
      version = asked else store.version()
      store.begin(session, version)
      "began at version {version}\n"
    }
    :request(request) => {
      change = requests.plan(store.draft(session).route, request)
      store.stage(session, change)
      "will {wording.describe(change)}\n"
    }
    :show => {
      draft = store.draft(session)
      heading = "version {draft.base} with {draft.changes.size.with_noun("edit")}"
      wording.walk(heading, draft.route.stops())
    }
    :park => {
      store.park(session)
      "parked {wording.work(store.parked[session])}\n"
    }
    :hand_over(relief) => return hand_over(edit store, session, relief)
    :resume => {
      store.resume(session)
      "resumed {wording.work(store.parked[session])}\n"
    }
    :update => return update(edit store, session)
    :abort => {
      store.abort(session)
      "aborted\n"
    }
    :commit => match store.commit(session) {
      :committed(version) => "committed version {version}\n"
      :unchanged => "nothing to commit\n"
      :refused(refusal) => {
        // The edit applied to the session's snapshot, so only a later commit can have spoiled it.
        spec base = (old store).open[session].base
        prove blame.arose_since(store.history, base, refusal.conflict)
        return Reply { text: explain(store, refusal), lost_work: true }
      }
    }
  }

  Reply { text }
}

fn hand_over(edit store: Store, session: Text, relief: Text) -> Reply {
  match store.hand_over(session, relief) {
    :handed_over => Reply { text: "parked {wording.work(store.parked[relief])} for {relief}\n" }
    :refused(reason) => Reply {
      text: "parked {wording.work(store.parked[session])}\n",
      mistake: wording.refused_handover(relief, reason),
    }
  }
}

fn update(edit store: Store, session: Text) -> Reply {
  dropped = store.update(session)
  text = wording.update(store.draft(session), dropped)
  Reply { text, lost_work: not dropped.is_empty() }
}

fn explain(store: Store, refusal: Refusal) -> Text {
  proved require any base in 0..store.history.size + 1 {
    blame.arose_since(store.history, base, refusal.conflict)
  }

  cause = blame.find_cause(store.history, refusal.conflict)

  var text = "conflict, so nothing was committed\n"
  text.add(wording.refused(refusal))
  text.add("  because of version {cause.version} by {cause.author}: ")
  text.add("{wording.describe(cause.change)}\n")
  text
}
