// What the scenes share. A scene runs the real main on a simulated network, disk and clock.
import server/scenarios { write_bytes }
import ../main { with_server }

// Sends requests on the named connection, which stays open. Returns the replies, or "" if none
// came.
pub fn send(connection: Str, requests: Str) -> Text {
  write_bytes(connection, "{requests}\n", 10s).bytes().utf8_lossy().trim_end()
}

// The corners of a rectangle from y = 0 to 10.
pub fn strip(left: Int, right: Int) -> Text { "{left} 0 {right} 0 {right} 10 {left} 10" }

// Makes the edits, one on each line, in a session that's left open.
pub fn begin(connection: Str, edits: Str) {
  replies = send(connection, "BEGIN\n{edits}").lines().map(line => "{line}")
  expect replies == List.filled(edits.lines().size + 1, "OK")
}

pub fn commit(edits: Str) {
  begin("owner", edits)
  expect send("owner", "COMMIT") == "OK"
}

pub fn draw_west_and_east() {
  commit("DRAW west {strip(0, 10)}\nDRAW east {strip(10, 20)}")
}

// Starts from west and east, with three addresses.
pub fn with_town(scenario: fn()) {
  with_server(() => {
    draw_west_and_east()
    expect send("owner", "REGISTER bakery 1 5 school 12 5 mill 17 5") == "OK"
    scenario()
  })
}

// Starts from the town, with Ann just after her BEGIN.
pub fn with_session(scenario: fn()) {
  with_town(() => {
    expect send("ann", "BEGIN") == "OK"
    scenario()
  })
}

pub fn draft_shape(zone: Str) -> Text { send("ann", "SHAPE {zone} DRAFT") }
