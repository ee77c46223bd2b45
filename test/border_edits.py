#!/usr/bin/env python3
"""Runs CUT, MERGE and BEND on the built server, among the most zones and on the largest."""
import time

from harness import Client, Server, comb


def points(corners):
    return " ".join(f"{x} {y}" for x, y in corners)


def box(left, bottom, right, top):
    return points([(left, bottom), (right, bottom), (right, top), (left, top)])


def expect_quick(client, requests):
    start = time.monotonic()
    assert set(client.ask_all(requests)) == {"OK"}
    each = (time.monotonic() - start) / len(requests)
    print(f"{each * 1000:.1f} ms: {requests[0][:40]}", flush=True)
    assert each < 0.1


def many_zones(client):
    def draw_band(band):
        places = [(c, r) for r in range(band * 25, band * 25 + 25) for c in range(400)]
        return [f"DRAW z{c}.{r} {box(c * 10, r * 10, c * 10 + 10, r * 10 + 10)}" for c, r in places]

    def edit_row(r):
        y, columns = r * 10, range(100)
        expect_quick(client, [f"CUT z{c}.{r} n{c} {c * 10 + 5} {y} {c * 10 + 5} {y + 10}" for c in columns])
        expect_quick(client, [f"MERGE z{c}.{r} n{c}" for c in columns])
        expect_quick(client, [f"BEND {c * 10} {y} {c * 10 + 2} {y + 5} {c * 10} {y + 10}" for c in columns])
        client.expect("PREVIEW", "OK 0 stranded 0 lost 0 gained 0")

    for band in range(10):
        client.commit(draw_band(band))
    client.expect("BEGIN")
    edit_row(100)
    assert set(client.ask_all(draw_band(0)[:9_800])) == {"OK"}
    edit_row(10)

    # The box around this stretch holds every zone.
    client.expect("DRAW slant 1 0 4001 0 4001 2500")
    expect_quick(client, ["BEND 1 0 4001 2500"] * 20)

    # A full draft may trade one zone for another, but not gain one.
    assert set(client.ask_all(draw_band(0)[9_800:9_898])) == {"OK"}
    client.expect(f"DRAW extra {box(-10, 2000, 0, 2010)}")
    client.expect("CUT z0.0 half 5 0 5 10", "ERR limit draft_zones 10000")
    client.expect("SHAPE z0.0 DRAFT", f"OK {box(0, 0, 10, 10)}")
    client.expect("MERGE z0.200 extra")


def many_corners(client):
    """The zones' shared border has all but two of their 100,000 corners."""
    zigzag = points([(0, 0), *((1_000 if y % 2 else -1_000, y) for y in range(1, 99_997)), (0, 99_997)])
    whole = box(-2_000, 0, 2_000, 99_997)
    client.commit([f"DRAW east {whole}"])
    client.expect("BEGIN")
    client.expect(f"CUT east west {zigzag}")
    client.expect("SHAPE west DRAFT", f"OK -2000 0 {zigzag} -2000 99997")
    client.expect("BEND -2000 0 -2001 5 -2000 99997", "ERR limit zone_corners 100000")
    client.expect("CUT west tip -1999 0 -2000 1", "ERR limit zone_corners 100000")
    client.expect("MERGE east west")
    client.expect("SHAPE east DRAFT", f"OK {whole}")
    client.expect("CUT east west 0 0 0 99997")
    client.expect(f"BEND {zigzag}")
    client.expect("SHAPE west DRAFT", f"OK -2000 0 {zigzag} -2000 99997")
    client.expect("COMMIT", "ERR incomplete -")
    client.expect("OVERLOOK")
    client.expect("COMMIT")

    # This would make 200,000 corners, where the draft has room for 100,000.
    client.expect("BEGIN")
    for i in range(1, 5):
        client.expect(f"DRAW comb{i} {comb(i)}")
    client.expect("BEND 0 0 1000 1", "ERR limit draft_corners 500000")
    client.expect("ABORT")

    # And this would make a billion.
    client.commit(["DROP west", "DROP east"])
    assert set(client.ask_all(["BEGIN", *(f"DRAW z{i} {box(0, 0, 2_000, 99_997)}" for i in range(10_000))])) == {"OK"}
    client.expect(f"BEND {zigzag}", "ERR limit draft_corners 500000")


def many_holes(client):
    """The most holes, in a column and then in a fan whose holes all touch at one point."""
    count = 33_332
    column = [[(1, 3 * i + 1), (900, 3 * i + 2), (900, 3 * i + 1)] for i in range(count)]
    fan = [[(0, 45_000), *hole[1:]] for hole in column]
    client.expect("BEGIN")
    for holes in [column, fan]:
        rings = [points(hole) for hole in holes]
        shape = " HOLE ".join([box(0, 0, 1_000, 100_000), *rings])
        client.expect(f"DRAW south {shape}")
        client.expect("CUT south north 0 45000 1000 45000")
        client.expect("SHAPE south DRAFT", "OK " + " HOLE ".join([box(0, 0, 1_000, 45_000), *rings[:15_000]]))
        client.expect("MERGE south north")
        client.expect("BEND 900 1 900 2")
        client.expect("SHAPE south DRAFT", f"OK {shape}")


for scene in [many_zones, many_corners, many_holes]:
    with Server(f"border-edits-{scene.__name__}"):
        scene(Client())
