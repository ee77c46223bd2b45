// Carries out requests. A write gets its reply once it's on disk, and a read sees only what's
// there.
import cores
import server/config
import server/saved_state
import ./border_edits { BorderEdit }
import ./drafts { Draft }
import ./names { Name }
import ./owed { Owed }
import ./previews { Kind, Move, Preview }
import ./protocol { Request }
import ./queries
import ./refusal { Refusal }
import ./shapes { Shape }
import ./state { State, change, database }
import ./work { stoppable }
import ./zones { Zones }

// What a connection remembers between requests.
pub type Session {
  draft: Draft? = none,
  preview: Frozen<Preview>? = none,  // always of the draft as it is now
  owed: Owed = Owed.new(),
}
  claim @preview is none or @draft is not none
  claim @owed.is_empty() or @draft is not none

pub fn Session.new() -> Session { Session {} }

pub fn Session.is_open(self) -> Bool { @draft is not none }

spec fn is_write(request: Request) -> Bool {
  request is :register(_) | :unregister(_) | :commit | :commit_previewed
}

spec fn settles(request: Request, zone: Name?) -> Bool {
  match request {
    :draw(name, _, _) | :drop(name) => zone == name
    :overlook_one(overlooked) => zone == overlooked
    else => request is :overlook | :abort
  }
}

// Returns the reply to a line, without its last newline.
pub fn Session.answer(edit self, line: [u8]) -> Text {
  // A refusal keeps the draft, its preview and all that was owed. It only adds to that for an edit,
  // a BEGIN, an ABORT or an unknown command.
  claim if fails {
    identical(@draft, old @draft) and identical(@preview, old @preview) and every zone: Name? {
      if (old @owed).has(zone) { @owed.has(zone) }
    }
  }

  claim if fails {
    if @draft is not none and protocol.is_edit(line) {
      @owed.has(protocol.edited_zone(line)) or @owed.has(none)
    } else if @draft is not none
        and (protocol.is_unknown(line) or protocol.is_begin_or_abort(line)) {
      @owed.has(none)
    } else {
      identical(@owed, old @owed)
    }
  }

  claim if fails and @draft is not none and protocol.is_border_edit(line) { @owed.has(none) }

  // An unknown command is always refused, and nothing is run in its place.
  claim if protocol.is_unknown(line) { fails Refusal.unknown and Session.run never called }

  // This comes before parsing, which a shortage of memory could stop with another refusal.
  if protocol.is_unknown(line) {
    if @draft is not none { @owed.add(none) }  // It may be a mistyped edit.
    fail Refusal.unknown
  }

  @run(stoppable(() => protocol.parse(line))) catch e {
    if @draft is not none {
      if protocol.is_edit(line) { @owed.add(protocol.edited_zone(line)) }

      // The client may take this draft to be gone, and commit it with the next.
      if protocol.is_begin_or_abort(line) { @owed.add(none) }
    }

    fail e
  }
}

fn Session.run(edit self, request: Request) -> Text {
  // A draft stays in its session until it's committed, and a write is one change, saved before its
  // OK.
  claim if not is_write(request) { change never called }
  claim never uses saved_state.Database.change except [change]
  claim change.calls.size <= 1
  claim if succeeds and is_write(request) { change returned _ }

  // If this fails, the session is as it was. An edit discards the preview of the draft before it.
  claim if fails { identical(self, old self) }
  claim if not identical(@draft, old @draft) { @preview is none }

  // A border edit starts from the session's draft, and the session keeps all that it made.
  claim if succeeds and request is :border_edit(border_edit) {
    old @draft is some(draft) and any zones: Zones {
      border_edit.apply(zones, draft) returns edited and identical(some(edited), @draft)
    }
  }

  // What's committed is the session's draft, against the preview that it was shown.
  claim before Zones.commit(_, draft) { identical(some(draft), old @draft) }
  claim before State.commit_previewed(_, _, shown) {
    old @preview is some(preview) and preview == shown
  }

  // Nothing is committed while an edit is owed, and it's owed until a request settles it.
  claim before Zones.commit { (old @owed).is_empty() }
  claim if succeeds {
    every zone: Name? {
      @owed.has(zone) == ((old @owed).has(zone) and not settles(request, zone))
    }
  }

  claim if succeeds and request is :commit_previewed { State.commit_previewed returned _ }
  claim if succeeds and request is :commit { Zones.commit returned _ }

  match request {
    :query(query) => return stoppable(() => queries.run(database.state(), query))
    :register(batch) => change(only_removes: false, state => state.addresses.register(batch))
    :unregister(name) => change(only_removes: true, state => state.addresses.unregister(name))
    :begin => {
      if @draft is not none { fail Refusal.in_session }
      @draft = Draft(database.state().zones.revision)
    }
    :draw(name, outline, holes) => {
      edit draft = @draft else fail Refusal.no_session
      check_memory()
      shape = compute(() => Frozen.of(Shape(outline, holes)))
      draft.draw(name, shape, is_on_map: database.state().zones.has(name))
      @preview = none
      @owed.settle(name)
    }
    :drop(name) => {
      edit draft = @draft else fail Refusal.no_session
      draft.drop(name, is_on_map: database.state().zones.has(name))
      @preview = none
      @owed.settle(name)
    }
    :border_edit(border_edit) => {
      draft = @draft else fail Refusal.no_session
      latest = database.state()
      edited = compute(() => border_edit.apply(latest.zones, draft))
      check_memory()
      @draft = edited
      @preview = none
    }
    :draft_shape(name) => {
      draft = @draft else fail Refusal.no_session
      shape = database.state().zones.shape_in(draft, name) else fail Refusal.missing
      return stoppable(() => "OK {shape}")
    }
    :overlook => {
      if @draft is none { fail Refusal.no_session }
      @owed = Owed()
    }
    :overlook_one(zone) => {
      if @draft is none { fail Refusal.no_session }
      @owed.settle(zone)
    }
    :preview => return @make_preview()
    :page(offset, count) => {
      if @draft is none { fail Refusal.no_session }
      preview = @preview else fail Refusal.no_preview
      return stoppable(
        () => queries.listing(preview.page(offset, count).map(move => describe(move)))
      )
    }
    :commit => {
      draft = @draft else fail Refusal.no_session
      @owed.check_none()
      change(draft.only_drops(), state => state.zones.commit(draft))
      self = Session()
    }
    :commit_previewed => {
      draft = @draft else fail Refusal.no_session
      shown = @preview else fail Refusal.no_preview
      @owed.check_none()
      change(draft.only_drops(), state => state.commit_previewed(draft, shown))
      self = Session()
    }
    :abort => {
      if @draft is none { fail Refusal.no_session }
      self = Session()
    }
  }

  "OK"
}

fn Session.make_preview(edit self) -> Text {
  draft = @draft else fail Refusal.no_session
  check_memory()
  latest = database.state()
  preview = compute(() => Frozen.of(latest.preview(draft)))
  @preview = preview
  counts = Kind.all.map(kind => "{kind.name} {preview.count(kind)}")
  "OK {preview.moves.size} {counts.join(" ")}"
}

fn describe(move: Move) -> Text {
  zones = "{names.or_dash(move.from)} {names.or_dash(move.to)}"
  "{move.kind().name} {move.address.name} {move.address.point} {zones}"
}

// Drafts and previews are kept outside the store, which only watches its own growth.
fn check_memory() {
  if not config.has_memory_for_growth() { fail Refusal.unavailable }
}

// Does long work without holding up the other connections.
fn compute<T: Copy + Owned>(work: pure fn() -> T fails Refusal) -> T {
  stoppable(() => cores.compute(work) else fail Refusal.unavailable)
}
