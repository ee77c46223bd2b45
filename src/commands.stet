// Answers a connection's lines. All that it remembers between them is its session, if it has one.
// A write gets its reply once it's on disk, and a read sees only what's there.
import server/saved_state
import ./owed { Debt, Owed }
import ./protocol { Line, Request, SessionRequest }
import ./queries
import ./refusal { Refusal }
import ./sessions { Session }
import ./state { State, change, database }
import ./work { stoppable }
import ./zones { Zones }

spec fn is_write(request: Request) -> Bool {
  request is :register(_) | :unregister(_) | :in_session(:commit(_))
}

// Nothing is owed outside a session.
spec fn owes(session: Session?, debt: Debt) -> Bool {
  session is some(open) and open.owed.has(debt)
}

spec fn settles(request: Request, debt: Debt) -> Bool {
  match request {
    :in_session(:edit_draft(:draw(name, _, _) | :drop(name))) => debt == :zone(name)
    :in_session(:overlook_one(overlooked)) => debt == overlooked
    else => request is :in_session(:overlook | :abort)
  }
}

// Returns the reply to a line, without its last newline.
pub fn answer(edit session: Session?, bytes: [u8]) -> Text {
  // A refusal keeps the draft, its preview and all that was owed.
  claim if fails {
    identical(session?.draft, (old session)?.draft)
      and identical(session?.preview, (old session)?.preview)
      and every debt: Debt {
        if owes(old session, debt) { owes(session, debt) }
      }
  }

  // It only adds to that for an edit, a BEGIN, an ABORT or an unknown command.
  claim if fails and session is not none {
    match protocol.classify(bytes) {
      :command(:draw | :drop, arguments) => owes(session, :dash)
        or (protocol.first_name(arguments) is some(name) and owes(session, :zone(name)))
      :command(:cut | :merge | :bend | :begin | :abort, _) | :unknown => owes(session, :dash)
      else => identical(session, old session)
    }
  }

  // An unknown command is always refused, and nothing is run in its place.
  claim if protocol.classify(bytes) is :unknown { fails Refusal.unknown and run never called }

  line = protocol.classify(bytes)
  run(edit session, request_in(line)) catch e {
    if edit session is some(open) and owed.for_refusing(line) is some(debt) { open.owed.add(debt) }
    fail e
  }
}

// Only parsing needs memory, so a shortage never turns an unknown command into another refusal.
fn request_in(line: Line) -> Request {
  match line {
    :blank => fail Refusal.syntax
    :unknown => fail Refusal.unknown
    :command(command, arguments) => stoppable(() => protocol.parse(command, arguments))
  }
}

fn run(edit session: Session?, request: Request) -> Text {
  // A draft stays in its session until it's committed, and a write is one change, saved before its
  // OK.
  claim if not is_write(request) { change never called }
  claim never uses saved_state.Database.change except [change]
  claim change.calls.size <= 1
  claim if succeeds and is_write(request) { change returned _ }

  // If this fails, the session is as it was. An edit discards the preview of the draft before it.
  claim if fails { identical(session, old session) }
  claim if not identical(session?.draft, (old session)?.draft) { session?.preview is none }

  // A border edit starts from the session's draft, and the session keeps all that it made.
  claim if succeeds and request is :in_session(:edit_draft(:border(border_edit))) {
    (old session)?.draft is some(draft) and any zones: Zones {
      border_edit.apply(zones, draft) returns edited and identical(some(edited), session?.draft)
    }
  }

  // What's committed is the session's draft, against the preview that it was shown.
  claim before Zones.commit(_, draft) { identical(some(draft), (old session)?.draft) }
  claim before State.commit_previewed(_, _, shown) {
    (old session)?.preview is some(preview) and preview == shown
  }

  // Nothing is committed while there's a debt, and each stays until a request settles it.
  claim before Zones.commit { old session is some(open) and open.owed.is_empty() }
  claim if succeeds {
    every debt: Debt {
      owes(session, debt) == (owes(old session, debt) and not settles(request, debt))
    }
  }

  claim if succeeds and request is :in_session(:commit(as_previewed)) {
    if as_previewed { State.commit_previewed returned _ } else { Zones.commit returned _ }
  }

  match request {
    :query(query) => return stoppable(() => queries.run(database.state(), query))
    :register(batch) => change(:register(batch))
    :unregister(name) => change(:unregister(name))
    :begin if session is none => session = Session.begin()
    :begin => fail Refusal.in_session
    :in_session(inner) => return run_in_session(edit session, inner)
  }

  "OK"
}

fn run_in_session(edit session: Session?, request: SessionRequest) -> Text {
  edit open = session else fail Refusal.no_session
  match request {
    :edit_draft(draft_edit) => open.edit_draft(draft_edit)
    :draft_shape(name) => return open.show_shape(name)
    :overlook => open.owed = Owed()
    :overlook_one(debt) => open.owed.settle(debt)
    :preview => return open.make_preview()
    :page(offset, count) => return open.show_page(offset, count)
    :commit(as_previewed) => {
      open.commit(as_previewed)
      session = none
    }
    :abort => session = none
  }

  "OK"
}
