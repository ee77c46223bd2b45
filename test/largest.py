#!/usr/bin/env python3
"""Runs the built server at its limits, over real sockets."""
import concurrent.futures
import contextlib
import threading
import time

from harness import Client, Server, comb


@contextlib.contextmanager
def lookups_go_on():
    """Checks that another client keeps getting answers during some long work."""
    waits, is_done = [], threading.Event()

    def look_up():
        client = Client()
        while not is_done.wait(0.01):
            start = time.monotonic()
            client.expect("LOCATE -5000 -5000", "OK -")
            waits.append(time.monotonic() - start)

    start = time.monotonic()
    looking = concurrent.futures.ThreadPoolExecutor().submit(look_up)
    try:
        yield
    finally:
        is_done.set()
        looking.result()
    elapsed = time.monotonic() - start
    print(f"{max(waits):.2f} s: the longest of {len(waits)} lookups meanwhile")
    assert max(waits) < elapsed / 2


def square(column, row):
    x, y = column * 100, row * 100
    return f"{x} {y} {x + 100} {y} {x + 100} {y + 100} {x} {y + 100}"


def many_zones():
    """The most zones and addresses, the largest preview, and a restart."""
    with Server("many"):
        client = Client()
        client.register_a_million(lambda i: (i % 1000 * 40 + 1, i // 1000 * 25 + 1))
        client.expect("REGISTER one-more 0 0", "ERR limit addresses 1000000")
        client.expect("BEGIN")
        client.expect("DRAW all -9 -9 99999 -9 -9 99999")
        client.expect("PREVIEW", "OK 1000000 stranded 0 lost 0 gained 1000000")
        client.expect("ABORT")

        for band in range(10):
            rows = range(band * 25, band * 25 + 25)
            client.commit([f"DRAW z{c}.{r} {square(c, r)}" for r in rows for c in range(400)])

        places = [(i * 7 % 400, i * 13 % 250) for i in range(5_000)]
        for command, rest in [("LOCATE", ""), ("NEAREST", " 50.000")]:
            start = time.monotonic()
            replies = client.ask_all([f"{command} {c * 100 + 50} {r * 100 + 50}" for c, r in places])
            print(f"{(time.monotonic() - start) / len(places) * 1e6:.0f} us: {command}")
            if command == "LOCATE":
                assert replies == [f"OK z{c}.{r}" for c, r in places]
            else:
                assert all(reply.split()[2] == "50.000" for reply in replies)

        client.expect("BEGIN")
        client.expect(f"DRAW extra {square(-5, -5)}")
        client.expect("COMMIT", "ERR limit zones 100000")
        client.expect("DRAW extra -9 -9 99999 -9 -9 99999")
        client.expect("COMMIT", "ERR overlap extra z0.0")
        client.expect("ABORT")

        client.expect("BEGIN")
        assert set(client.ask_all([f"DROP z{c}.{r}" for c in range(400) for r in range(25)])) == {"OK"}
        client.expect("DROP z0.25", "ERR limit draft_zones 10000")
        client.expect("PREVIEW", "OK 100000 stranded 100000 lost 0 gained 0")
        client.expect("COMMIT PREVIEWED", "ERR incomplete z0.25")
        client.expect("OVERLOOK")
        client.expect("COMMIT PREVIEWED")

    with Server("many") as server:
        client = Client()
        client.expect("STATUS", "OK zones 90000 addresses 1000000")
        client.expect("ADDRESS a999999", "OK 39961 24976 z399.249")
        server.stop()


def many_corners():
    """The most corners, with a million addresses among them."""
    with Server("combs"):
        client = Client()
        for first in range(0, 15, 5):
            client.commit([f"DRAW comb{i} {comb(i)}" for i in range(first, first + 5)])
        client.register_a_million(lambda i: (i % 10 * 1000, i // 10 * 40 + 2))

        client.expect("BEGIN")
        client.expect(f"DRAW comb0 {comb(0)} 1 1", "ERR limit zone_corners 100000")
        for i in range(15, 20):
            client.expect(f"DRAW comb{i} {comb(i)}")
        client.expect(f"DRAW extra {square(-5, -5)}", "ERR limit draft_corners 500000")
        client.expect("PREVIEW", "OK 250000 stranded 0 lost 0 gained 250000")
        client.expect("COMMIT PREVIEWED", "ERR incomplete comb0")
        client.expect("OVERLOOK")
        client.expect("COMMIT PREVIEWED")
        client.expect("SHAPE comb19", f"OK {comb(19)}")
        client.expect("LOCATE 5 2", "OK comb0")
        client.expect("NEAREST 2000001 5", "OK comb0 1.000 2000000 0 2000000 199996")

        # A frame around the whole map has to be checked against every corner.
        client.expect("BEGIN")
        client.expect("DRAW frame -9000000 -9 9000000 -9 9000000 9000000 8999999 -8")
        client.expect("COMMIT", "ERR limit map_corners 2000000")
        client.expect("DROP comb0")
        with lookups_go_on():
            client.expect("PREVIEW", "OK 50000 stranded 50000 lost 0 gained 0")
        listed = []
        for offset in range(0, 50_000, 10_000):
            client.expect(f"PAGE {offset} 10000", "OK 10000")
            listed += [client.read().split()[1] for _ in range(10_000)]
        assert listed == sorted(f"a{i}" for i in range(50_000))
        with lookups_go_on():
            client.expect("COMMIT PREVIEWED")

        client.expect("DRAW long " + "1" * (4 << 20), "ERR limit line_bytes 4194304")


many_zones()
many_corners()
