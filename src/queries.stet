// The requests that only read. They see the committed map, even during a session.
import ./protocol { Query }
import ./refusal { Refusal }
import ./state { State }

const zones_per_page = 1_000

pub fn run(state: State, query: Query) -> Text {
  match query {
    :address(name) => "OK {state.addresses.point_of(name)}"
    :shape(name) => "OK {state.zones.shape_of(name) else fail Refusal.missing}"
    :zones(after) => listing(state.zones.names_after(after, zones_per_page).map(name => "{name}"))
    :status => "OK zones {state.zones.size()} addresses {state.addresses.size()}"
  }
}

// "OK n", and then the n lines.
fn listing(lines: [Text]) -> Text { (["OK {lines.size}"] + lines).join("\n") }
