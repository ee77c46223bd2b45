// Carries out requests. A write gets its reply once it's on disk, and a read sees only what's
// there.
import ./protocol { Request }
import ./state { change, database }

// Returns the reply, without its last newline.
pub fn run(request: Request) -> Text {
  match request {
    :register(batch) => {
      change(state => state.addresses.register(batch))
      "OK"
    }
    :unregister(name) => {
      change(state => state.addresses.unregister(name))
      "OK"
    }
    :address(name) => "OK {database.state().addresses.point_of(name)}"
  }
}
