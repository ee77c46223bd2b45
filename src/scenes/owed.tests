// What a session owes for a refusal, and how that holds up its commit until it's settled.
import server/scenarios
import ./helpers { begin, draft_shape, send, strip, with_session, with_town }

with scenarios

// ## What a refusal owes

test "half of a redraw isn't committed, even if the client doesn't wait for the replies" {
  with_town(() => {
    expect send("owner", "REGISTER school 8 5") == "OK"
    expect send("ann", "BEGIN\nDRAW west {strip(0, 6)}\nDRAW east 6 0 20 10 20 0 6 10\nCOMMIT")
      == "OK\nOK\nERR crossing\nERR incomplete east"
    expect send("ann", "ADDRESS school") == "OK 8 5 west"
    expect send("ann", "DRAW east {strip(6, 20)}\nCOMMIT\nADDRESS school") == "OK\nOK\nOK 8 5 east"
  })
}

test "half of a redraw isn't committed when the other half's command is mistyped" {
  east = "east {strip(6, 20)}"
  typo = each("DRWA {east}", "\u{1b}[ADRAW {east}", "DROPeast")
  with_town(() => {
    expect send("owner", "REGISTER school 8 5") == "OK"
    expect send("ann", "BEGIN\nDRAW west {strip(0, 6)}\n{typo}\nCOMMIT\nADDRESS school")
      == "OK\nOK\nERR unknown\nERR incomplete -\nOK 8 5 west"
    expect draft_shape("east") == "OK {strip(10, 20)}"
    expect send("ann", "DRAW {east}\nCOMMIT") == "OK\nERR incomplete -"
    expect send("ann", "OVERLOOK\nCOMMIT\nADDRESS school") == "OK\nOK\nOK 8 5 east"
  })
}

test "a refused ABORT holds up the commit, but only in a session" {
  with_session(() => {
    expect send("ann", "DROP west\nABORT now\nCOMMIT") == "OK\nERR syntax\nERR incomplete -"
    expect send("ann", "ABORT\nABORT now") == "OK\nERR syntax"
    expect send("ann", "BEGIN\nCOMMIT\nLOCATE 1 5") == "OK\nOK\nOK west"
  })
}

test "a draft whose commit was refused isn't committed with the next one in the file" {
  with_session(() => {
    first = "BEGIN\nDROP west\nCOMMIT PREVIEWED"
    second = "BEGIN\nDRAW far 30 0 40 0 40 10\nCOMMIT"
    expect send("bo", "{first}\n{second}\nLOCATE 1 5")
      == "OK\nOK\nERR no_preview\nERR in_session\nOK\nERR incomplete -\nOK west"
  })
}

test "one dash stands for several refusals, and a refused COMMIT or PAGE owes nothing" {
  with_session(() => {
    expect send("ann", "DROP west east\nCUT east half 14 0 14 9\nHELP\nBEGIN")
      == "ERR syntax\nERR path\nERR unknown\nERR in_session"
    expect send("ann", "OVERLOOK -\nCOMMIT") == "OK\nERR incomplete west"
    expect send("ann", "DROP west\nCOMMIT now\nPAGE 0 1") == "OK\nERR syntax\nERR no_preview"
    expect send("ann", "COMMIT\nSTATUS") == "OK\nOK zones 1 addresses 3"
  })
}

test "nothing is owed for an edit outside a session, or for another kind of request" {
  with_town(() => {
    expect send("ann", "DRAW west 0 0 1 1\nOVERLOOK") == "ERR no_session\nERR no_session"
    expect send("ann", "BEGIN\nLOCATE 1\nUNREGISTER nobody") == "OK\nERR syntax\nERR missing"
    expect send("ann", "DROP east\nCOMMIT\nSTATUS") == "OK\nOK\nOK zones 1 addresses 3"
  })
}

// ## Settling it

test "each refused edit is owed until it's settled, or the session ends" {
  with_town(() => {
    expect send("ann", "BEGIN\nDROP wset\nDRAW north 0 10 5 15\nCOMMIT")
      == "OK\nERR missing\nERR short\nERR incomplete north"
    expect send("ann", "DRAW north 0 10 10 10 5 15\nCOMMIT") == "OK\nERR incomplete wset"
    expect send("ann", "DRAW we$t 0 0 1 0 1 1\nCOMMIT") == "ERR syntax\nERR incomplete -"
    expect send("ann", "ABORT\nBEGIN\nCOMMIT\nSTATUS") == "OK\nOK\nOK\nOK zones 2 addresses 3"
  })
}

test "OVERLOOK lets a commit go ahead, and keeps the draft and its preview" {
  with_town(() => {
    expect send("owner", "REGISTER school 8 5") == "OK"
    begin("ann", "DROP west")
    expect send("ann", "PREVIEW") == "OK 2 stranded 2 lost 0 gained 0"
    expect send("ann", "DRAW east 0 0 20 0 20 x") == "ERR syntax"
    expect send("ann", "COMMIT PREVIEWED") == "ERR incomplete east"
    expect send("ann", "OVERLOOK\nCOMMIT PREVIEWED\nADDRESS bakery") == "OK\nOK\nOK 1 5 -"
  })
}

test "an unknown command keeps the preview, which commits after OVERLOOK" {
  with_session(() => {
    expect send("ann", "DROP west\nPREVIEW") == "OK\nOK 1 stranded 1 lost 0 gained 0"
    expect send("ann", "PAEG 0 10") == "ERR unknown"
    expect send("ann", "PAGE 0 10") == "OK 1\nstranded bakery 1 5 west -"
    expect send("ann", "COMMIT PREVIEWED") == "ERR incomplete -"
    expect send("ann", "OVERLOOK\nCOMMIT PREVIEWED\nADDRESS bakery") == "OK\nOK\nOK 1 5 -"
  })
}

test "getting past a typo doesn't wave through a refused DRAW" {
  with_session(() => {
    expect send("ann", "DRAW west {strip(0, 6)}\nDRAW east 6 0 20 10 20 0 6 10\nPREVEIW\nCOMMIT")
      == "OK\nERR crossing\nERR unknown\nERR incomplete -"
    expect send("ann", "OVERLOOK -\nCOMMIT") == "OK\nERR incomplete east"
    expect send("ann", "DRAW east {strip(6, 20)}\nCOMMIT\nLOCATE 8 5") == "OK\nOK\nOK east"
  })
}

test "OVERLOOK settles just the name that it's given, and keeps the draft and its preview" {
  with_session(() => {
    expect send("bo", "OVERLOOK -") == "ERR no_session"
    expect send("ann", "DROP west\nPREVIEW") == "OK\nOK 1 stranded 1 lost 0 gained 0"
    expect send("ann", "DROP a\nDROP b") == "ERR missing\nERR missing"
    expect send("ann", "OVERLOOK a b\nOVERLOOK !") == "ERR syntax\nERR syntax"
    expect send("ann", "OVERLOOK A\nCOMMIT") == "OK\nERR incomplete a"
    expect send("ann", "overlook a\nCOMMIT") == "OK\nERR incomplete b"
    expect send("ann", "HELP\nOVERLOOK b\nCOMMIT") == "ERR unknown\nOK\nERR incomplete -"
    expect send("ann", "OVERLOOK -\nCOMMIT PREVIEWED\nADDRESS bakery") == "OK\nOK\nOK 1 5 -"
  })
}

test "what's owed is reported after a missing preview, and before an overlap" {
  with_town(() => {
    begin("ann", "DRAW west {strip(0, 12)}")
    expect send("ann", "DRAW west 0 0 1 1\nPREVIEW") == "ERR short\nERR overlap east west"
    expect send("ann", "COMMIT PREVIEWED\nCOMMIT") == "ERR no_preview\nERR incomplete west"
    expect send("ann", "OVERLOOK\nCOMMIT") == "OK\nERR overlap east west"
  })
}
