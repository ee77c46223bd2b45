import ./model { rings_of }
import ./shapes { shape_of }

fn triangle() -> Frozen<Shape> { shape_of(rings_of("0 0 1 0 0 1")) }

test "a full draft may trade one zone for another, but not gain one" {
  shape = triangle()
  full =
    Draft(0).after(List.filled_by(10_000, i => Redraw { name: "z{i}", shape, is_on_map: false }))
  drawn = Redraw { name: "west", shape, is_on_map: true }
  expect full.after([drawn]) fails :limit(:draft_zones)

  traded = full.after([drawn, Redraw { name: "z7", shape: none, is_on_map: false }])
  expect traded.edits.has("west") and not traded.edits.has("z7")
}

test "a redraw counts as a DRAW or a DROP, whatever has become of the zone on the map" {
  var draft = Draft(0)
  if each(true, false) { draft.draw("west", triangle(), is_on_map: each(true, false)) }
  is_on_map = draft.edits.is_empty() or each(true, false)
  shape = if each(true, false) { some(triangle()) } else { none }
  at_once = draft.after([Redraw { name: "west", shape, is_on_map }])
  if shape is some(drawn) {
    draft.draw("west", drawn, is_on_map)
  } else {
    draft.drop("west", is_on_map)
  }

  expect at_once == draft
}
