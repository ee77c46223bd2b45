// One session's draft, and the map that it sees.
import server/scenarios { close }
import ../main { with_server }
import ./helpers { begin, commit, draw_west_and_east, send, strip }

with scenarios

test "a draft is private until it's committed, and is gone after an abort or a disconnection" {
  with_server(() => {
    begin("ann", "DRAW park 0 0 9 0 0 9 HOLE 1 1 1 2 2 1")
    expect send("bo", "ZONES\nSHAPE park") == "OK 0\nERR missing"
    expect send("ann", "COMMIT\nCOMMIT") == "OK\nERR no_session"
    expect send("bo", "ZONES\nSHAPE park") == "OK 1\npark\nOK 0 0 9 0 0 9 HOLE 1 1 1 2 2 1"

    begin("ann", "DROP park")
    expect send("ann", "BEGIN") == "ERR in_session"
    if each(true, false) { expect send("ann", "ABORT") == "OK" } else { close("ann") }
    expect send("ann", "COMMIT\nSTATUS") == "ERR no_session\nOK zones 1 addresses 0"
  })
}

test "a border moves in one commit, and a refused draft can be mended" {
  with_server(() => {
    draw_west_and_east()
    begin("ann", "DRAW west {strip(0, 15)}")
    expect send("ann", "COMMIT\nSHAPE west") == "ERR overlap east west\nOK {strip(0, 10)}"
    expect send("ann", "DRAW east 15 0 20 10 20 0 15 10") == "ERR crossing"
    expect send("ann", "DRAW east {strip(15, 20)}\nCOMMIT") == "OK\nOK"
    expect send("bo", "SHAPE west\nZONES east") == "OK {strip(0, 15)}\nOK 1\nwest"
  })
}

test "only a zone that the session can see is dropped" {
  with_server(() => {
    draw_west_and_east()
    begin("ann", "DRAW new {strip(0, 5)}\nDROP new\nDRAW west {strip(0, 5)}\nDROP west")
    name = each("new", "west", "north")
    expect send("ann", "DROP {name}\nCOMMIT") == "ERR missing\nERR incomplete {name}"
    expect send("ann", "OVERLOOK\nCOMMIT\nZONES") == "OK\nOK\nOK 1\neast"
  })
}

test "the draft's map is the latest one with my edits, and looking at it changes nothing" {
  with_server(() => {
    draw_west_and_east()
    expect send("ann", "SHAPE west DRAFT\nSHAPE DRAFT") == "ERR no_session\nERR missing"
    begin("ann", "DRAW west {strip(0, 5)}\nDROP east")
    expect send("ann", "PREVIEW") == "OK 0 stranded 0 lost 0 gained 0"
    commit("DRAW far {strip(50, 60)}")
    expect send("ann", "SHAPE west DRAFT\nSHAPE east DRAFT\nshape far draft\nSHAPE west")
      == "OK {strip(0, 5)}\nERR missing\nOK {strip(50, 60)}\nOK {strip(0, 10)}"
    expect send("ann", "COMMIT PREVIEWED") == "OK"
  })
}
