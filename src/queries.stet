// The requests that only read. They see the committed map, even during a session.
import ./names
import ./protocol { Query }
import ./refusal { Refusal }
import ./state { State }

const zones_per_page = 1_000

type ThreePlaces = Decimal(3)

pub fn run(state: State, query: Query) -> Text {
  match query {
    :locate(point) => "OK {names.or_dash(state.zones.holder(point))}"
    :nearest(point) => {
      border = state.zones.nearest_border(point) else return "OK -"
      distance = ThreePlaces.units(border.distance.thousandths())
      "OK {border.zone} {distance} {border.edge.start} {border.edge.end}"
    }
    :address(name) => {
      point = state.addresses.point_of(name)
      "OK {point} {names.or_dash(state.zones.holder(point))}"
    }
    :shape(name) => "OK {state.zones.shape_of(name) else fail Refusal.missing}"
    :zones(after) => listing(state.zones.names_after(after, zones_per_page).map(name => "{name}"))
    :status => "OK zones {state.zones.size()} addresses {state.addresses.size()}"
  }
}

// "OK n", and then the n lines.
pub fn listing(lines: [Text]) -> Text { (["OK {lines.size}"] + lines).join("\n") }
