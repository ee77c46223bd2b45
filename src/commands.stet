// Carries out requests. A write gets its reply once it's on disk, and a read sees only what's
// there.
import cores
import ./drafts { Draft }
import ./protocol { Request }
import ./queries
import ./refusal { Refusal }
import ./shapes { Shape }
import ./state { change, database }

// What a connection remembers between requests.
pub type Session { draft: Draft? = none }

pub fn Session.new() -> Session { Session {} }

// Returns the reply, without its last newline.
pub fn Session.run(edit self, request: Request) -> Text {
  match request {
    :query(query) => return queries.run(database.state(), query)
    :register(batch) => change(state => state.addresses.register(batch))
    :unregister(name) => change(state => state.addresses.unregister(name))
    :begin => {
      if @draft is not none { fail Refusal.in_session }
      @draft = Draft(database.state().zones.revision)
    }
    :draw(name, outline, holes) => {
      edit draft = @draft else fail Refusal.no_session
      shape = compute(() => Frozen.of(Shape(outline, holes)))
      draft.draw(name, shape, is_on_map: database.state().zones.has(name))
    }
    :drop(name) => {
      edit draft = @draft else fail Refusal.no_session
      draft.drop(name, is_on_map: database.state().zones.has(name))
    }
    :commit => {
      draft = @draft else fail Refusal.no_session
      change(state => state.zones.commit(draft))
      @draft = none
    }
    :abort => {
      if @draft is none { fail Refusal.no_session }
      @draft = none
    }
  }

  "OK"
}

// Does long work without holding up the other connections.
fn compute<T: Copy + Owned>(work: pure fn() -> T fails Refusal) -> T {
  cores.compute(work) else fail Refusal.unavailable
}
