// Answers a connection's lines. All that it remembers between them is its session, if it has one.
// A write gets its reply once it's on disk, and a read sees only what's there.
import server/saved_state
import ./names { Name }
import ./owed { Owed }
import ./protocol { Request, SessionRequest }
import ./queries
import ./refusal { Refusal }
import ./sessions { Session }
import ./state { State, change, database }
import ./work { stoppable }
import ./zones { Zones }

spec fn is_write(request: Request) -> Bool {
  request is :register(_) | :unregister(_) | :in_session(:commit(_))
}

// Nothing is owed outside a session.
spec fn owes(session: Session?, zone: Name?) -> Bool {
  session is some(open) and open.owed.has(zone)
}

spec fn settles(request: Request, zone: Name?) -> Bool {
  match request {
    :in_session(:edit_draft(:draw(name, _, _) | :drop(name))) => zone == name
    :in_session(:overlook_one(overlooked)) => zone == overlooked
    else => request is :in_session(:overlook | :abort)
  }
}

// Returns the reply to a line, without its last newline.
pub fn answer(edit session: Session?, line: [u8]) -> Text {
  // A refusal keeps the draft, its preview and all that was owed. It only adds to that for an edit,
  // a BEGIN, an ABORT or an unknown command.
  claim if fails {
    identical(session?.draft, (old session)?.draft)
      and identical(session?.preview, (old session)?.preview)
      and every zone: Name? {
        if owes(old session, zone) { owes(session, zone) }
      }
  }

  claim if fails {
    if session is not none and protocol.is_edit(line) {
      owes(session, protocol.edited_zone(line)) or owes(session, none)
    } else if session is not none
        and (protocol.is_unknown(line) or protocol.is_begin_or_abort(line)) {
      owes(session, none)
    } else {
      identical(session, old session)
    }
  }

  claim if fails and session is not none and protocol.is_border_edit(line) { owes(session, none) }

  // An unknown command is always refused, and nothing is run in its place.
  claim if protocol.is_unknown(line) { fails Refusal.unknown and run never called }

  // This comes before parsing, which a shortage of memory could stop with another refusal.
  if protocol.is_unknown(line) {
    if edit session is some(open) { open.owed.add(none) }  // It may be a mistyped edit.
    fail Refusal.unknown
  }

  run(edit session, stoppable(() => protocol.parse(line))) catch e {
    if edit session is some(open) {
      if protocol.is_edit(line) { open.owed.add(protocol.edited_zone(line)) }

      // The client may take this draft to be gone, and commit it with the next.
      if protocol.is_begin_or_abort(line) { open.owed.add(none) }
    }

    fail e
  }
}

fn run(edit session: Session?, request: Request) -> Text {
  // A draft stays in its session until it's committed, and a write is one change, saved before its
  // OK.
  claim if not is_write(request) { change never called }
  claim never uses saved_state.Database.change except [change]
  claim change.calls.size <= 1
  claim if succeeds and is_write(request) { change returned _ }

  // If this fails, the session is as it was. An edit discards the preview of the draft before it.
  claim if fails { identical(session, old session) }
  claim if not identical(session?.draft, (old session)?.draft) { session?.preview is none }

  // A border edit starts from the session's draft, and the session keeps all that it made.
  claim if succeeds and request is :in_session(:edit_draft(:border(border_edit))) {
    (old session)?.draft is some(draft) and any zones: Zones {
      border_edit.apply(zones, draft) returns edited and identical(some(edited), session?.draft)
    }
  }

  // What's committed is the session's draft, against the preview that it was shown.
  claim before Zones.commit(_, draft) { identical(some(draft), (old session)?.draft) }
  claim before State.commit_previewed(_, _, shown) {
    (old session)?.preview is some(preview) and preview == shown
  }

  // Nothing is committed while an edit is owed, and it's owed until a request settles it.
  claim before Zones.commit { old session is some(open) and open.owed.is_empty() }
  claim if succeeds {
    every zone: Name? {
      owes(session, zone) == (owes(old session, zone) and not settles(request, zone))
    }
  }

  claim if succeeds and request is :in_session(:commit(as_previewed)) {
    if as_previewed { State.commit_previewed returned _ } else { Zones.commit returned _ }
  }

  match request {
    :query(query) => return stoppable(() => queries.run(database.state(), query))
    :register(batch) => change(only_removes: false, state => state.addresses.register(batch))
    :unregister(name) => change(only_removes: true, state => state.addresses.unregister(name))
    :begin if session is none => session = Session.begin()
    :begin => fail Refusal.in_session
    :in_session(inner) => return run_in_session(edit session, inner)
  }

  "OK"
}

fn run_in_session(edit session: Session?, request: SessionRequest) -> Text {
  edit open = session else fail Refusal.no_session
  match request {
    :edit_draft(draft_edit) => open.edit_draft(draft_edit)
    :draft_shape(name) => return open.show_shape(name)
    :overlook => open.owed = Owed()
    :overlook_one(zone) => open.owed.settle(zone)
    :preview => return open.make_preview()
    :page(offset, count) => return open.show_page(offset, count)
    :commit(as_previewed) => {
      open.commit(as_previewed)
      session = none
    }
    :abort => session = none
  }

  "OK"
}
