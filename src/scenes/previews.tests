// PREVIEW, PAGE and COMMIT PREVIEWED.
import tasks
import server/scenarios
import ../main { with_server }
import ./helpers { begin, commit, draw_west_and_east, send, strip, with_session }

with scenarios

test "a preview pages through the addresses that would be stranded, lost or gained" {
  with_server(() => {
    draw_west_and_east()
    expect send("owner", "REGISTER a 1 5 b 12 5 c 10 5 d 22 5 e 15 5 f 5 5 g 90 5") == "OK"
    begin("ann", "DRAW west {strip(2, 15)}\nDRAW east {strip(15, 25)}")
    expect send("ann", "PREVIEW") == "OK 4 stranded 1 lost 2 gained 1"
    expect send("ann", "PAGE 0 2") == "OK 2\nstranded a 1 5 west -\nlost b 12 5 east west"

    // The later pages go on from the earlier ones, whatever has changed since.
    expect send("owner", "UNREGISTER a") == "OK"
    expect send("ann", "PAGE 2 5") == "OK 2\nlost c 10 5 east west\ngained d 22 5 - east"
    expect send("ann", "PAGE 4 5\nPAGE 99 5") == "OK 0\nOK 0"
    expect send("ann", "PREVIEW\nCOMMIT\nADDRESS c")
      == "OK 3 stranded 0 lost 2 gained 1\nOK\nOK 10 5 west"
  })
}

test "a preview needs a draft that fits, and is forgotten when the draft is edited" {
  with_server(() => {
    draw_west_and_east()
    expect send("ann", "PREVIEW\nPAGE 0 1") == "ERR no_session\nERR no_session"
    begin("ann", "DRAW west {strip(0, 11)}")
    expect send("ann", "PREVIEW\nPAGE 0 1") == "ERR overlap east west\nERR no_preview"
    expect send("ann", "DROP east\nPREVIEW") == "OK\nOK 0 stranded 0 lost 0 gained 0"
    expect send("ann", "{each("DROP west", "DRAW west {strip(0, 1)}")}\nPAGE 0 1")
      == "OK\nERR no_preview"
  })
}

test "COMMIT PREVIEWED is refused if the commit would differ from the preview, and only then" {
  with_server(() => {
    draw_west_and_east()
    begin("ann", "DRAW west {strip(5, 10)}")
    expect send("ann", "COMMIT PREVIEWED\nPREVIEW")
      == "ERR no_preview\nOK 0 stranded 0 lost 0 gained 0"
    expect send("bo", "REGISTER new 1 1") == "OK"
    expect send("ann", "COMMIT PREVIEWED\nADDRESS new") == "ERR stale\nOK 1 1 west"

    expect send("ann", "PREVIEW") == "OK 1 stranded 1 lost 0 gained 0"
    expect send("bo", "REGISTER unaffected 7 7") == "OK"
    commit("DRAW east {strip(10, 30)}")
    expect send("ann", "COMMIT PREVIEWED\nADDRESS new") == "OK\nOK 1 1 -"
  })
}

test "addresses aren't part of a draft, so they make its preview stale and outlast an ABORT" {
  with_session(() => {
    expect send("ann", "DROP west\nPREVIEW") == "OK\nOK 1 stranded 1 lost 0 gained 0"
    expect send("ann", "REGISTER depot 3 4\nUNREGISTER bakery") == "OK\nOK"
    expect send("ann", "PAGE 0 9") == "OK 1\nstranded bakery 1 5 west -"
    expect send("ann", "COMMIT PREVIEWED\nABORT") == "ERR stale\nOK"
    expect send("ann", "ADDRESS depot\nADDRESS bakery") == "OK 3 4 west\nERR missing"
  })
}

test "an address that's registered during a previewed commit either stops it or comes after it" {
  with_server(() => {
    draw_west_and_east()
    begin("ann", "DROP west")
    expect send("ann", "PREVIEW") == "OK 0 stranded 0 lost 0 gained 0"
    requests = [("ann", "COMMIT PREVIEWED"), ("bo", "REGISTER new 1 1\nADDRESS new")]
    replies =
      simulate(only: [], () => tasks.map(requests, ((client, lines)) => send(client, lines)))

    // If Bo saw the address in the zone, then a commit would strand it unseen.
    expect replies == ["OK", "OK\nOK 1 1 -"] or replies == ["ERR stale", "OK\nOK 1 1 west"]
  })
}
