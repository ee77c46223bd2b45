// The requests that only read.
import server/scenarios { power_loss, start }
import ../main { with_server }
import ./helpers { commit, draw_west_and_east, send, strip, with_session, with_town }

with scenarios

// ## Which zone holds a point

test "a shared border belongs to one zone from end to end, after a restart too" {
  with_server(() => {
    draw_west_and_east()
    expect send("ann", "REGISTER home 10 5") == "OK"
    power_loss()
    start([])
    expect send("bo", "LOCATE 10 0\nLOCATE 10 10\nADDRESS home") == "OK east\nOK east\nOK 10 5 east"
    expect send("bo", "LOCATE 9 5\nLOCATE 0 0\nLOCATE -1 0") == "OK west\nOK west\nOK -"
  })
}

test "a hole is in no zone until one fills it, but its rim is" {
  with_server(() => {
    commit("DRAW town {strip(0, 10)} HOLE 4 4 6 4 6 6 4 6")
    expect send("bo", "LOCATE 5 5\nLOCATE 4 5") == "OK -\nOK town"
    commit("DRAW village 4 4 6 4 6 6 4 6")
    expect send("bo", "LOCATE 5 5\nLOCATE 4 5") == "OK village\nOK town"
  })
}

// ## The nearest border

test "the nearest border is found from inside a zone or outside it" {
  with_server(() => {
    expect send("bo", "NEAREST 0 0") == "OK -"
    draw_west_and_east()
    expect send("bo", "NEAREST 2 5") == "OK west 2.000 0 0 0 10"
    expect send("bo", "NEAREST 9 5") == "OK east 1.000 10 0 10 10"
    expect send("bo", "NEAREST 21 -1") == "OK east 1.414 10 0 20 0"
  })
}

test "the distance across the whole grid is right to three places" {
  with_server(() => {
    commit("DRAW far 999999999 1000000000 1000000000 999999999 1000000000 1000000000")

    // It's 1,999,999,999.5 times the square root of 2.
    expect send("bo", "NEAREST -1000000000 -1000000000")
      == "OK far 2828427124.039 999999999 1000000000 1000000000 999999999"
  })
}

test "a distance that's just short of half a thousandth is rounded down" {
  with_server(() => {
    commit("DRAW corner 0 0 -5 0 0 -5")

    // It's 400,000.00049999999969.
    expect send("bo", "NEAREST 400000 20") == "OK corner 400000.000 -5 0 0 0"
  })
}

// ## Names

test "names keep their case, an address may have a zone's, and a batch's last of a name counts" {
  with_town(() => {
    expect send("bo", "REGISTER west 1 1 West 2 2 west 15 5") == "OK"
    expect send("bo", "ADDRESS west\nADDRESS West") == "OK 15 5 east\nOK 2 2 west"
    expect send("bo", "SHAPE West\nSTATUS") == "ERR missing\nOK zones 2 addresses 5"
  })
}

test "names sort in byte order" {
  with_session(() => {
    expect send("ann", "DRAW Zed 20 0 30 0 30 10 20 10\nCOMMIT") == "OK\nOK"
    expect send("ann", "LOCATE 20 5\nNEAREST 19 5") == "OK Zed\nOK Zed 1.000 20 0 20 10"
    expect send("ann", "ZONES\nZONES f") == "OK 3\nZed\neast\nwest\nOK 1\nwest"
  })
}

test "ZONES lists a thousand names, and then goes on from the last" {
  with_server(() => {
    names = List.filled_by(1_001, i => "z{i.zero_pad(4)}")
    commit(List.filled_by(1_001, i => "DRAW {names[i]} {strip(i, i + 1)}").join("\n"))
    expect send("bo", "ZONES") == "OK 1000\n{names[..1_000].join("\n")}"
    expect send("bo", "ZONES z0999\nZONES z1000") == "OK 1\nz1000\nOK 0"
  })
}
