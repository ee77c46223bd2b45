// Sessions that edit the same zones or the same ground.
import tasks
import server/scenarios { set_disk_fault }
import ../main { with_server }
import ./helpers { begin, commit, draw_west_and_east, send, strip, with_session, with_town }

with scenarios

// ## Someone else commits first

test "a session doesn't undo what someone else did to the same zone" {
  with_server(() => {
    draw_west_and_east()
    begin("ann", each("DRAW west {strip(0, 5)}", "DROP west"))
    commit(each("DRAW west {strip(0, 6)}", "DROP west"))
    expect send("ann", "COMMIT") == "ERR conflict west"
  })
}

test "a zone that someone drew after BEGIN isn't overwritten by a later DRAW" {
  with_server(() => {
    draw_west_and_east()
    name = each("west", "new")
    expect send("ann", "BEGIN") == "OK"
    commit("DRAW {name} {strip(-9, -1)}")
    expect send("ann", "DRAW {name} {strip(-9, -5)}\nCOMMIT") == "OK\nERR conflict {name}"
    expect send("ann", "ABORT\nBEGIN\nDRAW {name} {strip(-9, -5)}\nCOMMIT") == "OK\nOK\nOK\nOK"
  })
}

test "a zone that someone dropped after BEGIN isn't brought back by a later DRAW" {
  with_town(() => {
    expect send("ann", "BEGIN") == "OK"
    commit("DROP east")
    expect send("ann", "DRAW east {strip(10, 22)}\nPREVIEW\nCOMMIT\nADDRESS mill")
      == "OK\nERR conflict east\nERR conflict east\nOK 17 5 -"
    expect send("ann", "ABORT\nBEGIN\nDRAW east {strip(10, 22)}\nCOMMIT\nADDRESS mill")
      == "OK\nOK\nOK\nOK\nOK 17 5 east"
  })
}

test "a zone that someone added and then dropped is in conflict, until the draft takes it back" {
  with_town(() => {
    begin("ann", "DRAW north 0 10 10 10 5 15")
    commit("DRAW north 0 10 10 10 5 15")
    commit("DROP north")
    expect send("ann", "COMMIT") == "ERR conflict north"
    expect send("ann", "DROP north\nCOMMIT\nSTATUS") == "OK\nOK\nOK zones 2 addresses 3"
  })
}

test "a dropped zone's land may be taken, and other zones added" {
  with_town(() => {
    expect send("ann", "BEGIN") == "OK"
    commit("DROP east")
    expect send("ann", "DRAW west {strip(0, 20)}\nDRAW north 0 10 10 10 5 15\nCOMMIT\nADDRESS mill")
      == "OK\nOK\nOK\nOK 17 5 west"
  })
}

test "a drop that couldn't be saved is no conflict, and doesn't wipe out an earlier one" {
  with_server(() => {
    draw_west_and_east()
    begin("ann", "DRAW north {strip(-9, -5)}\nDRAW west {strip(0, 5)}")
    commit("DRAW north {strip(-9, -5)}")
    commit("DROP north")
    begin("bo", "DROP west")
    set_disk_fault(:full)
    expect send("bo", "COMMIT") == "ERR unavailable"
    set_disk_fault(:ok)
    expect send("ann", "COMMIT") == "ERR conflict north"
    expect send("ann", "DROP north\nCOMMIT") == "OK\nOK"
  })
}

test "whatever fails, a zone that's dropped during a session isn't brought back by it" {
  with_server(() => {
    draw_west_and_east()
    expect send("ann", "BEGIN") == "OK"
    begin("bo", "DROP east")
    simulate(() => _ = send("bo", "COMMIT\nREGISTER a 1 1"))

    was_dropped = send("cy", "SHAPE east") == "ERR missing"
    _ = send("ann", "DRAW east {strip(10, 22)}\nCOMMIT")
    if was_dropped { expect send("cy", "SHAPE east") == "ERR missing" }
  })
}

test "a bend conflicts with someone else's change to a zone that it reshaped" {
  with_session(() => {
    expect send("ann", "BEND 10 2 14 5 10 8") == "OK"
    commit("DRAW east {strip(10, 22)}")
    expect send("ann", "COMMIT") == "ERR conflict east"
    expect send("ann", "ABORT\nBEGIN\nBEND 10 2 14 5 10 8\nCOMMIT") == "OK\nOK\nOK\nOK"
    expect send("ann", "SHAPE east") == "OK 10 0 22 0 22 10 10 10 10 8 14 5 10 2"
  })
}

// ## Commits at the same time

test "of sessions that redraw one zone at once, just one commits" {
  with_server(() => {
    draw_west_and_east()
    for i in 0..3 { begin("editor-{i}", "DRAW west {strip(i, 10)}") }
    replies = simulate(only: [], () => tasks.map_index(3, i => send("editor-{i}", "COMMIT")))
    expect replies.sorted() == ["ERR conflict west", "ERR conflict west", "OK"]
    winner = replies.find("OK") else panic("one of them is OK")
    expect send("bo", "SHAPE west") == "OK {strip(winner, 10)}"
  })
}

test "of sessions that commit at once, one gets the contested land and the others are refused" {
  with_server(() => {
    for i in 0..3 { begin("editor-{i}", "DRAW z{i} {strip(i, 10 + i)}") }
    begin("editor-3", "DRAW apart {strip(50, 60)}")
    replies = simulate(only: [], () => tasks.map_index(4, i => send("editor-{i}", "COMMIT")))
    expect replies[..3].count(reply => reply == "OK") == 1 and replies[3] == "OK"
    expect replies.count(reply => reply.starts_with("ERR overlap")) == 2
    expect send("bo", "STATUS") == "OK zones 2 addresses 0"
  })
}

test "of a drop and a redraw that are sent at once, just one commits" {
  with_server(() => {
    draw_west_and_east()
    expect send("ann", "BEGIN") == "OK"
    begin("bo", "DROP east")
    requests = [("ann", "DRAW east {strip(10, 22)}\nCOMMIT"), ("bo", "COMMIT")]
    replies =
      simulate(only: [], () => tasks.map(requests, ((client, lines)) => send(client, lines)))
    expect replies == ["OK\nOK", "ERR conflict east"] or replies == ["OK\nERR conflict east", "OK"]
  })
}

test "of a border edit and a drop of its zone that are sent at once, just one commits" {
  request = each("CUT east far 14 10 14 0", "MERGE west east", "BEND 20 0 25 5 20 10")
  with_session(() => {
    begin("bo", "DROP east")
    requests = [("ann", "{request}\nCOMMIT"), ("bo", "COMMIT")]
    replies =
      simulate(only: [], () => tasks.map(requests, ((client, lines)) => send(client, lines)))
    if replies[1] == "OK" {
      refusal = if request.starts_with("BEND") { "path" } else { "missing" }
      expect replies[0] == "OK\nERR conflict east"
        or replies[0] == "ERR {refusal}\nERR incomplete -"
      expect send("cy", "ZONES\nSHAPE west") == "OK 1\nwest\nOK {strip(0, 10)}"
    } else {
      expect replies == ["OK\nOK", "ERR conflict east"]
    }
  })
}
