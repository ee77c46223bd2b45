// These tests run the real main on a simulated network, disk and clock.
import server/scenarios { power_loss, set_disk_fault, start, write_bytes }

with scenarios

fn with_server(scenario: fn()) {
  scenarios.run(main, settings: ["--listen", "127.0.0.1:8090"], scenario)
}

// Sends requests on the named connection, which stays open. Returns the replies, or "" if none
// came.
fn send(connection: Str, requests: Str) -> Text {
  write_bytes(connection, "{requests}\n", 10s).bytes().utf8_lossy().trim_end()
}

test "addresses are registered, moved and removed, and survive a power failure" {
  with_server(() => {
    expect send("ann", "REGISTER a 1 2 b 3 4 c 5 6\nregister a -7 8\nUNREGISTER b") == "OK\nOK\nOK"
    power_loss()
    start([])
    expect send("bo", "ADDRESS a\nADDRESS b\nADDRESS c") == "OK -7 8\nERR missing\nOK 5 6"
    expect send("bo", "UNREGISTER b") == "ERR missing"
  })
}

test "a batch with one bad address registers none" {
  with_server(() => {
    bad = each("b 1", "b 1 1000000001", "b 1.5 1", "- 1 1")
    expect send("ann", "REGISTER a 1 1 {bad}\nADDRESS a") == "ERR syntax\nERR missing"
  })
}

test "a line that isn't a command closes the connection, and the lines after it aren't run" {
  with_server(() => {
    reply = write_bytes("stranger", "HELLO\nREGISTER a 1 1\n", 1s)
    expect reply.bytes() == "ERR unknown\n"
    expect reply.is_closed()
    expect send("ann", "ADDRESS a") == "ERR missing"
  })
}

test "a write that can't be saved isn't seen" {
  with_server(() => {
    expect send("ann", "REGISTER a 1 1") == "OK"
    set_disk_fault(:full)
    expect send("ann", "REGISTER a 2 2\nADDRESS a") == "ERR unavailable\nOK 1 1"
    set_disk_fault(:ok)
    expect send("ann", "REGISTER a 3 3\nADDRESS a") == "OK\nOK 3 3"
  })
}
