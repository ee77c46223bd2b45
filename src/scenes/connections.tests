// Which lines and pauses close a connection, and which keep it and its session.
import random
import server/scenarios { wait, write_bytes }
import ../main { with_crowded_server, with_server }
import ./helpers { draft_shape, draw_west_and_east, send, strip, with_session }

with scenarios

// ## Unknown commands in a session

test "an unknown command keeps the draft" {
  with_session(() => {
    expect send("ann", "CUT east strip 14 0 14 10\nMERGE west strip") == "OK\nOK"
    expect send("ann", "PREVEIW") == "ERR unknown"
    expect draft_shape("west") == "OK 0 0 14 0 14 10 0 10"
    expect send("ann", "PREVIEW") == "OK 1 stranded 0 lost 1 gained 0"
  })
}

test "unknown commands that are sent together each get one reply, whatever their bytes" {
  with_server(() => {
    draw_west_and_east()
    lines = concat(["BEGIN\nHELP\n\u{1b}[A\n", [u8(0xff)], "\nLOCATE 12 5\n"])
    reply = write_bytes("ann", lines, 1s)
    expect reply.bytes() == "OK\nERR unknown\nERR unknown\nERR unknown\nOK east\n"
    expect not reply.is_closed()

    for byte in 0..=255 {
      if byte == '\n' { continue }
      expect write_bytes("ann", concat(["AB", [u8(byte)], "ORT\nBEGIN\n"]), 1s).bytes()
        == "ERR unknown\nERR in_session\n"
    }
  })
}

test "a blank line neither closes a connection nor owes anything" {
  with_server(() => {
    blank = each("", " \t", " \t\r\u{c}")
    expect send("ann", "{blank}\nBEGIN\n{blank}\nCOMMIT") == "ERR syntax\nOK\nERR syntax\nOK"
  })
}

// ## Unknown commands outside one

test "a line that isn't a command closes the connection, and the lines after it aren't run" {
  with_server(() => {
    reply = write_bytes("stranger", "HELLO\nREGISTER a 1 1\n", 1s)
    expect reply.bytes() == "ERR unknown\n"
    expect reply.is_closed()
    expect send("ann", "ADDRESS a") == "ERR missing"
  })
}

test "an unknown command closes the connection once its session has ended" {
  with_session(() => {
    expect send("ann", "STAUTS\nBEGIN") == "ERR unknown\nERR in_session"
    ending = each("ABORT", "OVERLOOK\nCOMMIT", "OVERLOOK\nPREVIEW\nCOMMIT PREVIEWED")
    for request in ending.lines() { expect send("ann", request).starts_with("OK") }
    reply = write_bytes("ann", "STAUTS\nUNREGISTER mill\n", 1s)
    expect reply.bytes() == "ERR unknown\n" and reply.is_closed()
    expect send("bo", "ADDRESS mill") == "OK 17 5 east"
  })
}

test "an HTTP request is an unknown command, and nothing after it is carried out" {
  with_session(() => {
    body = each("UNREGISTER mill", "BEGIN\nUNREGISTER mill")
    reply = write_bytes("browser", "POST / HTTP/1.1{each("\n", "\r\n")}{body}\n", 1s)
    expect reply.bytes() == "ERR unknown\n" and reply.is_closed()
    expect send("bo", "ADDRESS mill") == "OK 17 5 east"
  })
}

test "an HTTP request can't open a session by its method" {
  with_session(() => {
    reply = write_bytes("browser", "BEGIN / HTTP/1.1\r\nHost: zones\r\n\r\nUNREGISTER mill\n", 1s)
    expect reply.bytes() == "ERR syntax\nERR unknown\n" and reply.is_closed()
    expect send("bo", "ADDRESS mill") == "OK 17 5 east"
  })
}

test "nothing inside a TLS or STUN message is carried out" {
  header: List<u8> = each([0x16, 3, 1, 0, 64, 1, 0, 0, 60], [0, 1, 0, 16, 0x21, 0x12, 0xa4, 0x42])
  with_session(() => {
    reply = write_bytes("browser", concat([header, "\nBEGIN\nUNREGISTER mill\n"]), 1s)
    expect reply.bytes() == "ERR unknown\n" and reply.is_closed()
    expect send("bo", "ADDRESS mill") == "OK 17 5 east"
  })
}

// ## Unfinished lines

// Sends some bytes, with no newline of its own, and then nothing for a while. Returns the replies.
fn send_and_pause(connection: Str, bytes: [u8], pause: Duration) -> Text {
  reply = write_bytes(connection, bytes, 1s)
  wait(pause, jumps: 3)
  reply.bytes().utf8_lossy()
}

test "a pause within a line keeps the draft" {
  pause = each(65s, 29m)
  with_session(() => {
    expect send("ann", "CUT east strip 14 0 14 10\nMERGE west strip") == "OK\nOK"
    expect send_and_pause("ann", "\u{1b}[A", pause) == ""
    expect send("ann", "") == "ERR unknown"
    expect send_and_pause("ann", "SHAPE west ", pause) == ""
    expect send("ann", "DRAFT") == "OK 0 0 14 0 14 10 0 10"
  })
}

test "requests get the same replies wherever they pause, and however long they take" {
  requests = "LOCATE 1 5\nBEGIN\nDRAW west {strip(0, 5)}\nHELP\nSHAPE west DRAFT\nABORT\nSTATUS\n"
  seed = each(0..4)
  with_session(() => {
    var rng = random.new(u64(seed)), replies = "", sent = 0
    while sent < requests.size {
      piece = requests.bytes[sent..].first_items(1 + rng.below(6))
      replies.add(send_and_pause("bo", piece, [0s, 61s, 10m, 29m + 50s][rng.below(4)]))
      sent += piece.size
    }

    expect replies == "OK west\nOK\nOK\nERR unknown\nOK {strip(0, 5)}\nOK\nOK zones 2 addresses 3\n"
  })
}

test "30 minutes without a byte close a connection, and its unfinished line isn't carried out" {
  client = each("ann", "bo")
  bytes = each("\n", "UNREGISTER mill")
  with_session(() => {
    _ = send_and_pause(client, bytes, 29m + 50s)
    expect not write_bytes(client, "", 1s).is_closed()
    wait(10s)
    reply = write_bytes(client, "", 1s)
    expect reply.bytes() == "" and reply.is_closed()
    expect send("cy", "ADDRESS mill") == "OK 17 5 east"
  })
}

test "a client that's slow with a line keeps its place when the server is full" {
  first = each("BEGIN", "LOCATE 0 0")
  with_crowded_server(() => {
    for client in ["ann", "bo"] { expect send(client, first).starts_with("OK") }
    for i, byte in "STATUS".bytes {
      _ = write_bytes("bo", "\n", 1s)
      expect send_and_pause("ann", [byte], 20m) == ""
      expect send("newcomer-{i}", "STATUS") == "ERR unavailable"
    }

    expect send("ann", "") == "OK zones 0 addresses 0"
  })
}
