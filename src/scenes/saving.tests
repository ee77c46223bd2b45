// Registering addresses, and what's kept when the disk or the power fails.
import server/scenarios { power_loss, set_disk_fault, start }
import ../main { with_server }
import ./helpers { begin, draw_west_and_east, send, strip }

with scenarios

test "addresses are registered, moved and removed, and survive a power failure" {
  with_server(() => {
    expect send("ann", "REGISTER a 1 2 b 3 4 c 5 6\nregister a -7 8\nUNREGISTER b") == "OK\nOK\nOK"
    power_loss()
    start([])
    expect send("bo", "ADDRESS a\nADDRESS b\nADDRESS c") == "OK -7 8 -\nERR missing\nOK 5 6 -"
    expect send("bo", "UNREGISTER b") == "ERR missing"
  })
}

test "a batch with one bad address registers none" {
  with_server(() => {
    bad = each("b 1", "b 1 1000000001", "b 1.5 1", "- 1 1")
    expect send("ann", "REGISTER a 1 1 {bad}\nADDRESS a") == "ERR syntax\nERR missing"
  })
}

test "a write that can't be saved isn't seen" {
  with_server(() => {
    expect send("ann", "REGISTER a 1 1") == "OK"
    set_disk_fault(:full)
    expect send("ann", "REGISTER a 2 2\nADDRESS a") == "ERR unavailable\nOK 1 1 -"
    set_disk_fault(:ok)
    expect send("ann", "REGISTER a 3 3\nADDRESS a") == "OK\nOK 3 3 -"
  })
}

test "whatever fails, a commit happens whole or not at all, and a confirmed one is kept" {
  with_server(() => {
    draw_west_and_east()
    begin("ann", "DRAW west {strip(0, 15)}\nDRAW east {strip(15, 20)}")
    reply = simulate(() => send("ann", "COMMIT"))

    shapes = send("bo", "SHAPE west\nSHAPE east")
    was_saved = shapes == "OK {strip(0, 15)}\nOK {strip(15, 20)}"
    was_dropped = shapes == "OK {strip(0, 10)}\nOK {strip(10, 20)}"
    expect was_saved or (was_dropped and reply != "OK")
  })
}

test "whatever fails, a batch of addresses is saved whole or not at all, and a confirmed one is kept" {
  with_server(() => {
    expect send("ann", "REGISTER a 1 1") == "OK"
    reply = simulate(() => send("ann", "REGISTER a 2 2 b 3 3"))

    points = send("bo", "ADDRESS a\nADDRESS b")
    expect points == "OK 2 2 -\nOK 3 3 -" or (points == "OK 1 1 -\nERR missing" and reply != "OK")
  })
}
