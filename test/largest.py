#!/usr/bin/env python3
"""Runs the built server at its limits, over real sockets. The runner sets PROGRAM and PORT."""
import concurrent.futures
import contextlib
import os
import socket
import subprocess
import threading
import time

PORT = int(os.environ["PORT"])


class Server:
    def __init__(self, folder, **settings):
        self.environment = os.environ | settings
        self.command = [os.environ["PROGRAM"], "--listen", f"127.0.0.1:{PORT}", "--data", folder]

    def __enter__(self):
        self.process = subprocess.Popen(self.command, stdout=subprocess.PIPE, env=self.environment)
        assert self.process.stdout.readline().startswith(b"listening")
        return self

    def __exit__(self, *_):
        self.process.kill()
        self.process.wait()


class Client:
    def __init__(self):
        self.socket = socket.create_connection(("127.0.0.1", PORT), timeout=120)
        self.replies = self.socket.makefile()

    def read(self):
        return self.replies.readline().rstrip("\n")

    def ask(self, request):
        self.socket.sendall(f"{request}\n".encode())
        return self.read()

    def expect(self, request, expected="OK"):
        start = time.monotonic()
        reply = self.ask(request)
        assert reply == expected, f"{request[:60]} gave {reply[:200]!r}, not {expected[:200]!r}"
        if (elapsed := time.monotonic() - start) > 0.5:
            print(f"{elapsed:.1f} s: {request[:30]}", flush=True)

    def ask_all(self, requests):
        """Sends the requests without waiting for their replies."""
        text = "".join(f"{request}\n" for request in requests).encode()
        sender = threading.Thread(target=self.socket.sendall, args=[text])
        sender.start()
        replies = [self.read() for _ in requests]
        sender.join()
        return replies

    def commit(self, edits):
        assert set(self.ask_all(["BEGIN", *edits])) == {"OK"}
        self.expect("COMMIT")

    def register_a_million(self, point_of):
        for first in range(0, 1_000_000, 5_000):
            batch = ("a%d %d %d" % (i, *point_of(i)) for i in range(first, first + 5_000))
            self.expect("REGISTER " + " ".join(batch))


@contextlib.contextmanager
def lookups_go_on():
    """Checks that another client keeps getting answers during some long work."""
    waits, is_done = [], threading.Event()

    def look_up():
        client = Client()
        while not is_done.wait(0.01):
            start = time.monotonic()
            client.expect("LOCATE -5000 -5000", "OK -")
            waits.append(time.monotonic() - start)

    start = time.monotonic()
    looking = concurrent.futures.ThreadPoolExecutor().submit(look_up)
    try:
        yield
    finally:
        is_done.set()
        looking.result()
    elapsed = time.monotonic() - start
    print(f"{max(waits):.2f} s: the longest of {len(waits)} lookups meanwhile")
    assert max(waits) < elapsed / 2


def square(column, row):
    x, y = column * 100, row * 100
    return f"{x} {y} {x + 100} {y} {x + 100} {y + 100} {x} {y + 100}"


def many_zones():
    """The most zones and addresses, the largest preview, and a restart."""
    with Server("many"):
        client = Client()
        client.register_a_million(lambda i: (i % 1000 * 40 + 1, i // 1000 * 25 + 1))
        client.expect("REGISTER one-more 0 0", "ERR limit addresses 1000000")
        client.expect("BEGIN")
        client.expect("DRAW all -9 -9 99999 -9 -9 99999")
        client.expect("PREVIEW", "OK 1000000 stranded 0 lost 0 gained 1000000")
        client.expect("ABORT")

        for band in range(10):
            rows = range(band * 25, band * 25 + 25)
            client.commit([f"DRAW z{c}.{r} {square(c, r)}" for r in rows for c in range(400)])

        places = [(i * 7 % 400, i * 13 % 250) for i in range(5_000)]
        for command, rest in [("LOCATE", ""), ("NEAREST", " 50.000")]:
            start = time.monotonic()
            replies = client.ask_all([f"{command} {c * 100 + 50} {r * 100 + 50}" for c, r in places])
            print(f"{(time.monotonic() - start) / len(places) * 1e6:.0f} us: {command}")
            if command == "LOCATE":
                assert replies == [f"OK z{c}.{r}" for c, r in places]
            else:
                assert all(reply.split()[2] == "50.000" for reply in replies)

        client.expect("BEGIN")
        client.expect(f"DRAW extra {square(-5, -5)}")
        client.expect("COMMIT", "ERR limit zones 100000")
        client.expect("DRAW extra -9 -9 99999 -9 -9 99999")
        client.expect("COMMIT", "ERR overlap extra z0.0")
        client.expect("ABORT")

        client.expect("BEGIN")
        assert set(client.ask_all([f"DROP z{c}.{r}" for c in range(400) for r in range(25)])) == {"OK"}
        client.expect("DROP z0.25", "ERR limit draft_zones 10000")
        client.expect("PREVIEW", "OK 100000 stranded 100000 lost 0 gained 0")
        client.expect("COMMIT PREVIEWED")

    with Server("many") as server:
        client = Client()
        client.expect("STATUS", "OK zones 90000 addresses 1000000")
        client.expect("ADDRESS a999999", "OK 39961 24976 z399.249")
        server.process.terminate()
        assert server.process.wait(60) == 0


def comb(number):
    """A zone of 100,000 corners, nearly all of whose edges are a million long and side by side.
    Its teeth start further east the lower they are, which is the worst order for a sweep."""
    bottom = number * 200_000
    corners = [(2_000_000, bottom), (2_000_000, bottom + 199_996)]
    for tooth in reversed(range(49_999)):
        y = bottom + tooth * 4
        corners += [(-y // 4, y + 2), (1_000_000, y)]
    return " ".join(f"{x} {y}" for x, y in corners)


def many_corners():
    """The most corners, with a million addresses among them."""
    with Server("combs"):
        client = Client()
        for first in range(0, 15, 5):
            client.commit([f"DRAW comb{i} {comb(i)}" for i in range(first, first + 5)])
        client.register_a_million(lambda i: (i % 10 * 1000, i // 10 * 40 + 2))

        client.expect("BEGIN")
        client.expect(f"DRAW comb0 {comb(0)} 1 1", "ERR limit zone_corners 100000")
        for i in range(15, 20):
            client.expect(f"DRAW comb{i} {comb(i)}")
        client.expect(f"DRAW extra {square(-5, -5)}", "ERR limit draft_corners 500000")
        client.expect("PREVIEW", "OK 250000 stranded 0 lost 0 gained 250000")
        client.expect("COMMIT PREVIEWED")
        client.expect("SHAPE comb19", f"OK {comb(19)}")
        client.expect("LOCATE 5 2", "OK comb0")
        client.expect("NEAREST 2000001 5", "OK comb0 1.000 2000000 0 2000000 199996")

        # A frame around the whole map has to be checked against every corner.
        client.expect("BEGIN")
        client.expect("DRAW frame -9000000 -9 9000000 -9 9000000 9000000 8999999 -8")
        client.expect("COMMIT", "ERR limit map_corners 2000000")
        client.expect("DROP comb0")
        with lookups_go_on():
            client.expect("PREVIEW", "OK 50000 stranded 50000 lost 0 gained 0")
        listed = []
        for offset in range(0, 50_000, 10_000):
            client.expect(f"PAGE {offset} 10000", "OK 10000")
            listed += [client.read().split()[1] for _ in range(10_000)]
        assert listed == sorted(f"a{i}" for i in range(50_000))
        with lookups_go_on():
            client.expect("COMMIT PREVIEWED")

        client.expect("DRAW long " + "1" * (4 << 20), "ERR limit line_bytes 4194304")


def too_many_previews():
    """Previews that don't fit in memory are refused, and their sessions stay open."""
    with Server("crowded", STET_MEMORY=str(800 << 20)):
        Client().register_a_million(lambda i: (i % 1000, i // 1000))
        editors = [Client() for _ in range(6)]
        for editor in editors:
            editor.expect("BEGIN")
            editor.expect("DRAW all -9 -9 9999 -9 -9 9999")

        with concurrent.futures.ThreadPoolExecutor(len(editors)) as pool:
            replies = set(pool.map(lambda editor: editor.ask("PREVIEW"), editors))
        assert replies == {"OK 1000000 stranded 0 lost 0 gained 1000000", "ERR unavailable"}, replies
        for editor in editors:
            editor.expect("ABORT")


STREET = "-1000001 0 -999999 0 -1000000 99999"


def register_a_street(client):
    for first in range(0, 20_000, 5_000):
        client.expect("REGISTER " + " ".join(f"a{i} -1000000 {i}" for i in range(first, first + 5_000)))


def begin_beside_combs(editor):
    """Previews a small draft that has to be checked against all of the combs' corners."""
    editor.expect("BEGIN")
    editor.expect(f"DRAW street {STREET}")
    editor.expect("DRAW fence 2000000 0 2000001 0 2000001 600000")
    editor.expect("PREVIEW", "OK 20000 stranded 0 lost 0 gained 20000")


@contextlib.contextmanager
def memory_filled():
    """Other sessions hold previews of the street, until the server has no room for another."""
    others = []
    for _ in range(200):
        others.append(Client())
        if others[-1].ask_all(["BEGIN", f"DRAW street {STREET}", "PREVIEW"])[-1] == "ERR unavailable":
            break
    else:
        raise AssertionError("memory never ran short")
    yield
    for other in others:
        other.expect("ABORT")


def commit_without_room():
    """A commit that doesn't fit in memory is refused, and goes through once there's room."""
    with Server("tight", STET_MEMORY=str(200 << 20)):
        editor = Client()
        editor.commit([f"DRAW comb{i} {comb(i)}" for i in range(3)])
        register_a_street(editor)
        begin_beside_combs(editor)
        with memory_filled():
            editor.expect("COMMIT PREVIEWED", "ERR unavailable")
            editor.expect("STATUS", "OK zones 3 addresses 20000")
        editor.expect("COMMIT PREVIEWED")
        editor.expect("ADDRESS a7", "OK -1000000 7 street")


def any_request_without_room():
    """When memory is short, each kind of request gets its usual reply or is refused, and a refusal
    leaves the map and the session as they were."""
    requests = [
        ("LOCATE 5 2", "OK comb0"),
        ("NEAREST 2000002 5", "OK comb0 2.000 2000000 0 2000000 199996"),
        ("ADDRESS a7", "OK -1000000 7 -"),
        ("SHAPE comb1", f"OK {comb(1)}"),
        ("ZONES comb2", "OK 0"),
        ("PAGE 19999 1", "OK 1"),
        ("PAGE" + " 1" * 2_000_000, "ERR syntax"),
        ("REGISTER" + " a7 -1000000 7" * 5_000, "OK"),
        ("REGISTER" + " a 1 1" * 600_000, "ERR limit batch_addresses 5000"),
        ("UNREGISTER nobody", "ERR missing"),
        ("DRAW long" + " 1 1" * 1_000_000, "ERR limit zone_corners 100000"),
        (f"DRAW comb3 {comb(3)} 0 900000", "ERR limit zone_corners 100000"),
        ("DROP nowhere", "ERR missing"),
        ("PREVIEW", "OK 20000 stranded 0 lost 0 gained 20000"),
        ("COMMIT PREVIEWED", "ERR unavailable"),
        ("COMMIT", "ERR unavailable"),
    ]
    with Server("tighter", STET_MEMORY=str(200 << 20)):
        editor = Client()
        editor.commit([f"DRAW comb{i} {comb(i)}" for i in range(3)])
        register_a_street(editor)
        begin_beside_combs(editor)
        with memory_filled():
            for request, usual in requests:
                reply = editor.ask(request)
                assert reply in (usual, "ERR unavailable"), f"{request[:60]} gave {reply[:200]!r}"
                if reply == "OK 1":
                    assert editor.read() == "gained a9999 -1000000 9999 - street"
                editor.expect("BEGIN", "ERR in_session")
                editor.expect("STATUS", "OK zones 3 addresses 20000")
        editor.expect("COMMIT PREVIEWED")
        editor.expect("STATUS", "OK zones 5 addresses 20000")


many_zones()
many_corners()
too_many_previews()
commit_without_room()
any_request_without_room()
