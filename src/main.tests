// These tests run the real main on a simulated network, disk and clock.
import random
import tasks
import server/scenarios { close, power_loss, set_disk_fault, start, wait, write_bytes }
import ./plain_server { Action, Slip, Strip }
import ./scenes/helpers {
  begin, commit, draft_shape, draw_west_and_east, send, strip, with_session, with_town,
}

with scenarios

pub fn with_server(scenario: fn()) {
  scenarios.run(main, settings: ["--listen", "127.0.0.1:8090"], scenario)
}

test "addresses are registered, moved and removed, and survive a power failure" {
  with_server(() => {
    expect send("ann", "REGISTER a 1 2 b 3 4 c 5 6\nregister a -7 8\nUNREGISTER b") == "OK\nOK\nOK"
    power_loss()
    start([])
    expect send("bo", "ADDRESS a\nADDRESS b\nADDRESS c") == "OK -7 8 -\nERR missing\nOK 5 6 -"
    expect send("bo", "UNREGISTER b") == "ERR missing"
  })
}

test "a batch with one bad address registers none" {
  with_server(() => {
    bad = each("b 1", "b 1 1000000001", "b 1.5 1", "- 1 1")
    expect send("ann", "REGISTER a 1 1 {bad}\nADDRESS a") == "ERR syntax\nERR missing"
  })
}

test "a line that isn't a command closes the connection, and the lines after it aren't run" {
  with_server(() => {
    reply = write_bytes("stranger", "HELLO\nREGISTER a 1 1\n", 1s)
    expect reply.bytes() == "ERR unknown\n"
    expect reply.is_closed()
    expect send("ann", "ADDRESS a") == "ERR missing"
  })
}

test "a write that can't be saved isn't seen" {
  with_server(() => {
    expect send("ann", "REGISTER a 1 1") == "OK"
    set_disk_fault(:full)
    expect send("ann", "REGISTER a 2 2\nADDRESS a") == "ERR unavailable\nOK 1 1 -"
    set_disk_fault(:ok)
    expect send("ann", "REGISTER a 3 3\nADDRESS a") == "OK\nOK 3 3 -"
  })
}

// ## Sessions

test "whatever fails, a commit happens whole or not at all, and a confirmed one is kept" {
  with_server(() => {
    draw_west_and_east()
    begin("ann", "DRAW west {strip(0, 15)}\nDRAW east {strip(15, 20)}")
    reply = simulate(() => send("ann", "COMMIT"))

    shapes = send("bo", "SHAPE west\nSHAPE east")
    was_saved = shapes == "OK {strip(0, 15)}\nOK {strip(15, 20)}"
    was_dropped = shapes == "OK {strip(0, 10)}\nOK {strip(10, 20)}"
    expect was_saved or (was_dropped and reply != "OK")
  })
}

test "whatever fails, a batch of addresses is saved whole or not at all, and a confirmed one is kept" {
  with_server(() => {
    expect send("ann", "REGISTER a 1 1") == "OK"
    reply = simulate(() => send("ann", "REGISTER a 2 2 b 3 3"))

    points = send("bo", "ADDRESS a\nADDRESS b")
    expect points == "OK 2 2 -\nOK 3 3 -" or (points == "OK 1 1 -\nERR missing" and reply != "OK")
  })
}

// ## Lookups

test "a shared border belongs to one zone from end to end, after a restart too" {
  with_server(() => {
    draw_west_and_east()
    expect send("ann", "REGISTER home 10 5") == "OK"
    power_loss()
    start([])
    expect send("bo", "LOCATE 10 0\nLOCATE 10 10\nADDRESS home") == "OK east\nOK east\nOK 10 5 east"
    expect send("bo", "LOCATE 9 5\nLOCATE 0 0\nLOCATE -1 0") == "OK west\nOK west\nOK -"
  })
}

test "names keep their case, an address may have a zone's, and a batch's last of a name counts" {
  with_town(() => {
    expect send("bo", "REGISTER west 1 1 West 2 2 west 15 5") == "OK"
    expect send("bo", "ADDRESS west\nADDRESS West") == "OK 15 5 east\nOK 2 2 west"
    expect send("bo", "SHAPE West\nSTATUS") == "ERR missing\nOK zones 2 addresses 5"
  })
}

test "names sort in byte order" {
  with_session(() => {
    expect send("ann", "DRAW Zed 20 0 30 0 30 10 20 10\nCOMMIT") == "OK\nOK"
    expect send("ann", "LOCATE 20 5\nNEAREST 19 5") == "OK Zed\nOK Zed 1.000 20 0 20 10"
    expect send("ann", "ZONES\nZONES f") == "OK 3\nZed\neast\nwest\nOK 1\nwest"
  })
}

test "a hole is in no zone until one fills it, but its rim is" {
  with_server(() => {
    commit("DRAW town {strip(0, 10)} HOLE 4 4 6 4 6 6 4 6")
    expect send("bo", "LOCATE 5 5\nLOCATE 4 5") == "OK -\nOK town"
    commit("DRAW village 4 4 6 4 6 6 4 6")
    expect send("bo", "LOCATE 5 5\nLOCATE 4 5") == "OK village\nOK town"
  })
}

test "the nearest border is found from inside a zone or outside it" {
  with_server(() => {
    expect send("bo", "NEAREST 0 0") == "OK -"
    draw_west_and_east()
    expect send("bo", "NEAREST 2 5") == "OK west 2.000 0 0 0 10"
    expect send("bo", "NEAREST 9 5") == "OK east 1.000 10 0 10 10"
    expect send("bo", "NEAREST 21 -1") == "OK east 1.414 10 0 20 0"
  })
}

test "the distance across the whole grid is right to three places" {
  with_server(() => {
    commit("DRAW far 999999999 1000000000 1000000000 999999999 1000000000 1000000000")

    // It's 1,999,999,999.5 times the square root of 2.
    expect send("bo", "NEAREST -1000000000 -1000000000")
      == "OK far 2828427124.039 999999999 1000000000 1000000000 999999999"
  })
}

test "a distance that's just short of half a thousandth is rounded down" {
  with_server(() => {
    commit("DRAW corner 0 0 -5 0 0 -5")

    // It's 400,000.00049999999969.
    expect send("bo", "NEAREST 400000 20") == "OK corner 400000.000 -5 0 0 0"
  })
}

test "ZONES lists a thousand names, and then goes on from the last" {
  with_server(() => {
    names = List.filled_by(1_001, i => "z{i.zero_pad(4)}")
    commit(List.filled_by(1_001, i => "DRAW {names[i]} {strip(i, i + 1)}").join("\n"))
    expect send("bo", "ZONES") == "OK 1000\n{names[..1_000].join("\n")}"
    expect send("bo", "ZONES z0999\nZONES z1000") == "OK 1\nz1000\nOK 0"
  })
}

// ## Previews

test "a preview pages through the addresses that would be stranded, lost or gained" {
  with_server(() => {
    draw_west_and_east()
    expect send("owner", "REGISTER a 1 5 b 12 5 c 10 5 d 22 5 e 15 5 f 5 5 g 90 5") == "OK"
    begin("ann", "DRAW west {strip(2, 15)}\nDRAW east {strip(15, 25)}")
    expect send("ann", "PREVIEW") == "OK 4 stranded 1 lost 2 gained 1"
    expect send("ann", "PAGE 0 2") == "OK 2\nstranded a 1 5 west -\nlost b 12 5 east west"

    // The later pages go on from the earlier ones, whatever has changed since.
    expect send("owner", "UNREGISTER a") == "OK"
    expect send("ann", "PAGE 2 5") == "OK 2\nlost c 10 5 east west\ngained d 22 5 - east"
    expect send("ann", "PAGE 4 5\nPAGE 99 5") == "OK 0\nOK 0"
    expect send("ann", "PREVIEW\nCOMMIT\nADDRESS c")
      == "OK 3 stranded 0 lost 2 gained 1\nOK\nOK 10 5 west"
  })
}

test "a preview needs a draft that fits, and is forgotten when the draft is edited" {
  with_server(() => {
    draw_west_and_east()
    expect send("ann", "PREVIEW\nPAGE 0 1") == "ERR no_session\nERR no_session"
    begin("ann", "DRAW west {strip(0, 11)}")
    expect send("ann", "PREVIEW\nPAGE 0 1") == "ERR overlap east west\nERR no_preview"
    expect send("ann", "DROP east\nPREVIEW") == "OK\nOK 0 stranded 0 lost 0 gained 0"
    expect send("ann", "{each("DROP west", "DRAW west {strip(0, 1)}")}\nPAGE 0 1")
      == "OK\nERR no_preview"
  })
}

test "COMMIT PREVIEWED is refused if the commit would differ from the preview, and only then" {
  with_server(() => {
    draw_west_and_east()
    begin("ann", "DRAW west {strip(5, 10)}")
    expect send("ann", "COMMIT PREVIEWED\nPREVIEW")
      == "ERR no_preview\nOK 0 stranded 0 lost 0 gained 0"
    expect send("bo", "REGISTER new 1 1") == "OK"
    expect send("ann", "COMMIT PREVIEWED\nADDRESS new") == "ERR stale\nOK 1 1 west"

    expect send("ann", "PREVIEW") == "OK 1 stranded 1 lost 0 gained 0"
    expect send("bo", "REGISTER unaffected 7 7") == "OK"
    commit("DRAW east {strip(10, 30)}")
    expect send("ann", "COMMIT PREVIEWED\nADDRESS new") == "OK\nOK 1 1 -"
  })
}

test "addresses aren't part of a draft, so they make its preview stale and outlast an ABORT" {
  with_session(() => {
    expect send("ann", "DROP west\nPREVIEW") == "OK\nOK 1 stranded 1 lost 0 gained 0"
    expect send("ann", "REGISTER depot 3 4\nUNREGISTER bakery") == "OK\nOK"
    expect send("ann", "PAGE 0 9") == "OK 1\nstranded bakery 1 5 west -"
    expect send("ann", "COMMIT PREVIEWED\nABORT") == "ERR stale\nOK"
    expect send("ann", "ADDRESS depot\nADDRESS bakery") == "OK 3 4 west\nERR missing"
  })
}

test "an address that's registered during a previewed commit either stops it or comes after it" {
  with_server(() => {
    draw_west_and_east()
    begin("ann", "DROP west")
    expect send("ann", "PREVIEW") == "OK 0 stranded 0 lost 0 gained 0"
    requests = [("ann", "COMMIT PREVIEWED"), ("bo", "REGISTER new 1 1\nADDRESS new")]
    replies =
      simulate(only: [], () => tasks.map(requests, ((client, lines)) => send(client, lines)))

    // If Bo saw the address in the zone, then a commit would strand it unseen.
    expect replies == ["OK", "OK\nOK 1 1 -"] or replies == ["ERR stale", "OK\nOK 1 1 west"]
  })
}

// ## Unknown commands

test "an unknown command keeps the draft" {
  with_session(() => {
    expect send("ann", "CUT east strip 14 0 14 10\nMERGE west strip") == "OK\nOK"
    expect send("ann", "PREVEIW") == "ERR unknown"
    expect draft_shape("west") == "OK 0 0 14 0 14 10 0 10"
    expect send("ann", "PREVIEW") == "OK 1 stranded 0 lost 1 gained 0"
  })
}

test "unknown commands that are sent together each get one reply, whatever their bytes" {
  with_server(() => {
    draw_west_and_east()
    lines = concat(["BEGIN\nHELP\n\u{1b}[A\n", [u8(0xff)], "\nLOCATE 12 5\n"])
    reply = write_bytes("ann", lines, 1s)
    expect reply.bytes() == "OK\nERR unknown\nERR unknown\nERR unknown\nOK east\n"
    expect not reply.is_closed()

    for byte in 0..=255 {
      if byte == '\n' { continue }
      expect write_bytes("ann", concat(["AB", [u8(byte)], "ORT\nBEGIN\n"]), 1s).bytes()
        == "ERR unknown\nERR in_session\n"
    }
  })
}

test "an unknown command closes the connection once its session has ended" {
  with_session(() => {
    expect send("ann", "STAUTS\nBEGIN") == "ERR unknown\nERR in_session"
    ending = each("ABORT", "OVERLOOK\nCOMMIT", "OVERLOOK\nPREVIEW\nCOMMIT PREVIEWED")
    for request in ending.lines() { expect send("ann", request).starts_with("OK") }
    reply = write_bytes("ann", "STAUTS\nUNREGISTER mill\n", 1s)
    expect reply.bytes() == "ERR unknown\n" and reply.is_closed()
    expect send("bo", "ADDRESS mill") == "OK 17 5 east"
  })
}

test "a blank line neither closes a connection nor owes anything" {
  with_server(() => {
    blank = each("", " \t", " \t\r\u{c}")
    expect send("ann", "{blank}\nBEGIN\n{blank}\nCOMMIT") == "ERR syntax\nOK\nERR syntax\nOK"
  })
}

test "an HTTP request is an unknown command, and nothing after it is carried out" {
  with_session(() => {
    body = each("UNREGISTER mill", "BEGIN\nUNREGISTER mill")
    reply = write_bytes("browser", "POST / HTTP/1.1{each("\n", "\r\n")}{body}\n", 1s)
    expect reply.bytes() == "ERR unknown\n" and reply.is_closed()
    expect send("bo", "ADDRESS mill") == "OK 17 5 east"
  })
}

test "an HTTP request can't open a session by its method" {
  with_session(() => {
    reply = write_bytes("browser", "BEGIN / HTTP/1.1\r\nHost: zones\r\n\r\nUNREGISTER mill\n", 1s)
    expect reply.bytes() == "ERR syntax\nERR unknown\n" and reply.is_closed()
    expect send("bo", "ADDRESS mill") == "OK 17 5 east"
  })
}

test "nothing inside a TLS or STUN message is carried out" {
  header: List<u8> = each([0x16, 3, 1, 0, 64, 1, 0, 0, 60], [0, 1, 0, 16, 0x21, 0x12, 0xa4, 0x42])
  with_session(() => {
    reply = write_bytes("browser", concat([header, "\nBEGIN\nUNREGISTER mill\n"]), 1s)
    expect reply.bytes() == "ERR unknown\n" and reply.is_closed()
    expect send("bo", "ADDRESS mill") == "OK 17 5 east"
  })
}

// ## Unfinished lines

// Sends some bytes, with no newline of its own, and then nothing for a while. Returns the replies.
fn send_and_pause(connection: Str, bytes: [u8], pause: Duration) -> Text {
  reply = write_bytes(connection, bytes, 1s)
  wait(pause, jumps: 3)
  reply.bytes().utf8_lossy()
}

test "a pause within a line keeps the draft" {
  pause = each(65s, 29m)
  with_session(() => {
    expect send("ann", "CUT east strip 14 0 14 10\nMERGE west strip") == "OK\nOK"
    expect send_and_pause("ann", "\u{1b}[A", pause) == ""
    expect send("ann", "") == "ERR unknown"
    expect send_and_pause("ann", "SHAPE west ", pause) == ""
    expect send("ann", "DRAFT") == "OK 0 0 14 0 14 10 0 10"
  })
}

test "requests get the same replies wherever they pause, and however long they take" {
  requests = "LOCATE 1 5\nBEGIN\nDRAW west {strip(0, 5)}\nHELP\nSHAPE west DRAFT\nABORT\nSTATUS\n"
  seed = each(0..4)
  with_session(() => {
    var rng = random.new(u64(seed)), replies = "", sent = 0
    while sent < requests.size {
      piece = requests.bytes[sent..].first_items(1 + rng.below(6))
      replies.add(send_and_pause("bo", piece, [0s, 61s, 10m, 29m + 50s][rng.below(4)]))
      sent += piece.size
    }

    expect replies == "OK west\nOK\nOK\nERR unknown\nOK {strip(0, 5)}\nOK\nOK zones 2 addresses 3\n"
  })
}

test "30 minutes without a byte close a connection, and its unfinished line isn't carried out" {
  client = each("ann", "bo")
  bytes = each("\n", "UNREGISTER mill")
  with_session(() => {
    _ = send_and_pause(client, bytes, 29m + 50s)
    expect not write_bytes(client, "", 1s).is_closed()
    wait(10s)
    reply = write_bytes(client, "", 1s)
    expect reply.bytes() == "" and reply.is_closed()
    expect send("cy", "ADDRESS mill") == "OK 17 5 east"
  })
}

// The server, with room for just two connections.
fn crowded_main() -> u8 {
  store = database.open_in("data") catch _ { return 1 }
  with saved_state.Store = take store {
    _ = listener.serve(
      "127.0.0.1",
      scenarios.port,
      listener.Options { ..talk.options, max_connections: 2 },
      _ => {},
      connection => talk.handle_connection(edit connection),
      talk.send_goodbye,
    )
  }

  0
}

test "a client that's slow with a line keeps its place when the server is full" {
  first = each("BEGIN", "LOCATE 0 0")
  scenarios.run(crowded_main, () => {
    for client in ["ann", "bo"] { expect send(client, first).starts_with("OK") }
    for i, byte in "STATUS".bytes {
      _ = write_bytes("bo", "\n", 1s)
      expect send_and_pause("ann", [byte], 20m) == ""
      expect send("newcomer-{i}", "STATUS") == "ERR unavailable"
    }

    expect send("ann", "") == "OK zones 0 addresses 0"
  })
}

// ## Against a plain server

// With so few zones, addresses and places, the clients keep getting in each other's way.
fn random_action(edit rng: random.Rng) -> Action {
  number = rng.below(4)
  zone = "z{number}"
  address = "a{rng.below(8)}"
  left = rng.below(12)
  match rng.below(53) {
    0 => :begin
    1..=5 => :draw(zone, Strip { left, right: left + 1 + rng.below(4) })
    6..=7 => :drop(zone)
    8..=13 => :preview
    14..=15 => :page
    16 => :commit
    17..=20 => :commit_previewed
    21..=22 => :abort
    23..=27 => :register(address, left)
    28 => :unregister(address)
    29 => :address(address)
    30 => :shape(zone)
    31..=32 => :slip(zone, Slip.all[rng.below(Slip.all.size)])
    33..=34 => :overlook
    35..=36 => :draft_shape(zone)
    37..=40 => :cut(zone, "z{rng.below(4)}", left)
    41..=44 => :merge(zone, "z{(number + 1 + rng.below(3)) % 4}")
    45..=46 => :bend(left, left - 1 + rng.below(3))
    47 => :unknown(if rng.below(2) == 0 { "PREVEIW" } else { "DORP {zone}" })
    48..=49 => :overlook_one(zone)
    50..=51 => :overlook_one("-")
    else => :status
  }
}

test "clients that take turns get a plain server's replies, through disconnections and power cuts" {
  set_time_limit(120s)

  seed = each(0..3)
  with_server(() => {
    var rng = random.new(u64(seed)), model = plain_server.Server(), refusals = Set<Text>()
    for step in 0..6_000 {
      client = "client-{step / 400}-{rng.below(3)}"  // They connect again after each power cut.
      is_idle = not model.sessions.has(client)
      action = if is_idle and rng.below(2) == 0 { Action.begin } else { random_action(edit rng) }
      reply = send(client, action.line())
      expect model.run(client, action).has(reply)
      if reply.words().list() is ["ERR", reason, ..] { refusals.add(reason) }
      if is_idle and action is :unknown(_) { close(client) }  // The server has hung up.

      if step % 400 == 399 {
        power_loss()
        start([])
        model.sessions.clear()
      } else if step % 70 == 0 {
        close(client)
        model.sessions.swap_remove(client)
      }
    }

    expect refusals.keys().sorted().join(" ")
      == "apart conflict crossing exists hole in_session incomplete missing no_preview no_session "
        + "overlap path short stale syntax unknown"
  })
}
