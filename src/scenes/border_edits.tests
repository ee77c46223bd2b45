// CUT, MERGE and BEND.
import server/scenarios
import ./helpers { commit, draft_shape, send, strip, with_session }

with scenarios

test "a border edit's refusals come in order, and each owes a dash" {
  too_long = " 5 0".repeat(100_000) + " 5 10"
  refused = [
    ("CUT nowhere east 5 0", "syntax"),
    ("CUT nowhere east 5 0 5 10", "missing"),
    ("CUT west east 5 0 5 10", "exists"),
    ("CUT west west 5 0 5 0", "exists"),
    ("CUT west east{too_long}", "exists"),
    ("CUT west half{too_long}", "limit zone_corners 100000"),
    ("CUT west half 5 0 5 9", "path"),
    ("CUT west half 0 0 10 0", "path"),
    ("CUT west half 5 0 5 0", "path"),
    ("CUT west half 5 0 6 5 4 5 5 0", "path"),
    ("MERGE west west", "syntax"),
    ("MERGE west nowhere", "missing"),
    ("MERGE nowhere west", "missing"),
    ("BEND 10 0", "syntax"),
    ("BEND{too_long}", "limit zone_corners 100000"),
    ("BEND 10 0 12 5 10 0", "path"),
    ("BEND 5 0 5 10", "path"),
  ]
  with_session(() => {
    for (request, reason) in refused {
      expect send("ann", request) == "ERR {reason}"
      expect send("ann", "COMMIT\nOVERLOOK") == "ERR incomplete -\nOK"
      expect send("bo", request) == if reason == "syntax" { "ERR syntax" } else { "ERR no_session" }
    }

    expect draft_shape("west") == "OK {strip(0, 10)}"
  })
}

// ## CUT and MERGE

test "a cut gives the ground on its left to the new zone" {
  with_session(() => {
    expect send("ann", "CUT east near 14 0 14 0 14 3 14 10 14 10\nCOMMIT") == "OK\nOK"
    expect send("bo", "SHAPE near\nSHAPE east") == "OK {strip(10, 14)}\nOK {strip(14, 20)}"
  })
}

test "a cut and a merge move a border" {
  with_session(() => {
    expect send("ann", "CUT east strip 14 0 14 10\nMERGE west strip\nPREVIEW")
      == "OK\nOK\nOK 1 stranded 0 lost 1 gained 0"
    expect draft_shape("west") == "OK 0 0 14 0 14 10 0 10"
    expect draft_shape("east") == "OK 14 0 20 0 20 10 14 10"
    expect draft_shape("strip") == "ERR missing"
    expect send("ann", "SHAPE west") == "OK 0 0 10 0 10 10 0 10"
    expect send("ann", "COMMIT PREVIEWED\nADDRESS school\nSTATUS")
      == "OK\nOK 12 5 west\nOK zones 2 addresses 3"
  })
}

test "a hole is kept by a cut, and then filled by a merge" {
  with_session(() => {
    expect send("ann", "DRAW east {strip(10, 20)} HOLE 16 4 18 4 18 6 16 6") == "OK"
    expect send("ann", "CUT east far 17 10 17 0\nCUT east far 14 10 14 0") == "ERR path\nOK"
    expect draft_shape("far") == "OK 14 0 20 0 20 10 14 10 HOLE 16 4 16 6 18 6 18 4"
    expect send("ann", "DRAW pond 16 4 18 4 18 6 16 6\nMERGE pond far") == "OK\nOK"
    expect draft_shape("pond") == "OK 14 0 20 0 20 10 14 10"
    expect send("ann", "COMMIT\nOVERLOOK\nCOMMIT\nADDRESS mill")
      == "ERR incomplete -\nOK\nOK\nOK 17 5 pond"
  })
}

test "a merge may enclose ground, and settles nothing" {
  with_session(() => {
    expect send("ann", "DRAW cap 0 10 3 10 5 12 10 10 10 15 0 15") == "OK"
    expect send("ann", "DRAW west 0 0 1 1\nMERGE west cap") == "ERR short\nOK"
    expect draft_shape("west") == "OK 0 0 10 0 10 15 0 15 HOLE 3 10 5 12 10 10"
    expect send("ann", "COMMIT") == "ERR incomplete west"
  })
}

test "zones that overlap, or only meet at a point, aren't merged" {
  with_session(() => {
    expect send("ann", "DRAW tip 20 10 25 10 25 15\nMERGE east tip") == "OK\nERR apart"
    expect send("ann", "DRAW tip 15 5 25 10 25 15\nMERGE tip east") == "OK\nERR overlap east tip"
    expect send("ann", "ABORT\nMERGE west east\nSHAPE west DRAFT")
      == "OK\nERR no_session\nERR no_session"
  })
}

test "merging away a zone that my draft added leaves someone else's of that name alone" {
  with_session(() => {
    expect send("ann", "CUT east strip 14 0 14 10") == "OK"
    commit("DRAW strip {strip(50, 60)}")
    expect send("ann", "PREVIEW\nMERGE west strip\nCOMMIT") == "ERR conflict strip\nOK\nOK"
    expect send("bo", "SHAPE west\nSHAPE strip") == "OK {strip(0, 14)}\nOK {strip(50, 60)}"
  })
}

test "once my zone is merged away, someone else's of that name shows on the draft's map" {
  with_session(() => {
    expect send("ann", "CUT east strip 14 0 14 10") == "OK"
    commit("DRAW strip 30 0 40 0 40 10 30 10")
    expect send("ann", "MERGE west strip") == "OK"
    expect draft_shape("strip") == "OK 30 0 40 0 40 10 30 10"
    expect send("ann", "COMMIT\nSTATUS") == "OK\nOK zones 3 addresses 3"
  })
}

// ## BEND

test "a bend puts a corner on a slanted edge, for a cut to start from" {
  with_session(() => {
    expect send("ann", "BEND 10 0 13 7 10 10\nBEND 10 0 11 3 13 7\nCUT east upper 11 3 20 3")
      == "OK\nOK\nOK"
    expect draft_shape("west") == "OK 0 0 10 0 11 3 13 7 10 10 0 10"
    expect draft_shape("east") == "OK 10 0 20 0 20 3 11 3"
    expect draft_shape("upper") == "OK 10 10 13 7 11 3 20 3 20 10"
    expect send("ann", "PREVIEW") == "OK 2 stranded 0 lost 2 gained 0"
    expect send("ann", "PAGE 0 10")
      == "OK 2\nlost mill 17 5 east upper\nlost school 12 5 east upper"
  })
}

test "a bend stops where three zones meet, and may move the map's outer border" {
  with_session(() => {
    expect send("ann", "CUT east upper 10 4 20 4\nBEND 10 2 8 5 10 8") == "OK\nERR path"
    expect send("ann", "BEND 10 4 8 6 10 10\nBEND 0 8 3 5 0 2") == "OK\nOK"
    expect draft_shape("west") == "OK 0 0 10 0 10 4 8 6 10 10 0 10 0 8 3 5 0 2"
    expect draft_shape("upper") == "OK 8 6 10 4 20 4 20 10 10 10"
    expect draft_shape("east") == "OK 10 0 20 0 20 4 10 4"
    expect send("ann", "PREVIEW") == "OK 3 stranded 1 lost 2 gained 0"
  })
}

test "a corner on a straight side stops a bend, until a straight bend tidies it away" {
  with_session(() => {
    expect send("ann", "DRAW west 0 0 10 0 10 5 10 10 0 10") == "OK"
    expect send("ann", "BEND 10 0 12 5 10 10\nBEND 10 0 10 5") == "ERR path\nOK"
    expect draft_shape("west") == "OK 0 0 10 0 10 10 0 10"
    expect send("ann", "BEND 10 0 12 5 10 10") == "OK"
    expect draft_shape("east") == "OK 10 0 20 0 20 10 10 10 12 5"
    expect send("ann", "COMMIT") == "ERR incomplete -"
  })
}

test "a neighbor that's committed after a bend isn't bent" {
  with_session(() => {
    expect send("ann", "BEND 0 10 5 8 10 10\nPREVIEW") == "OK\nOK 0 stranded 0 lost 0 gained 0"
    commit("DRAW north 0 10 10 10 10 20 0 20")
    expect send("ann", "COMMIT PREVIEWED\nSHAPE north\nLOCATE 5 9")
      == "OK\nOK 0 10 10 10 10 20 0 20\nOK -"
  })
}

test "a bend right round a zone turns it inside out" {
  with_session(() => {
    expect send("ann", "DRAW isle 30 0 40 0 40 10 30 10") == "OK"
    expect send("ann", "BEND 40 0 45 -5 25 -5 25 15 45 15 40 10\nCOMMIT") == "OK\nOK"
    expect send("ann", "LOCATE 35 5\nLOCATE 27 5") == "OK -\nOK isle"
  })
}

test "a bend that doesn't suit one zone changes none, and keeps the preview" {
  with_session(() => {
    expect send("ann", "PREVIEW") == "OK 0 stranded 0 lost 0 gained 0"
    expect send("ann", "BEND 10 2 -5 5 10 8") == "ERR crossing"
    expect draft_shape("east") == "OK 10 0 20 0 20 10 10 10"
    expect send("ann", "PAGE 0 10\nBEND 10 2 14 5 10 8\nPAGE 0 10") == "OK 0\nOK\nERR no_preview"
  })
}
