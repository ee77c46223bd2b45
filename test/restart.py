#!/usr/bin/env python3
"""Restarts the built server on data that's near its memory limit, or over it."""
import concurrent.futures
import contextlib
import itertools
import random
import shutil
import tempfile

from harness import Client, Server


def parabola(number, corners):
    return " ".join(f"{10_000 * number + j} {j * j}" for j in range(corners))


def serves_or_says_why(folder, limit, check):
    """Either the server passes the check, or it won't start and says so. Returns which."""
    server = Server(folder, STET_MEMORY=limit)
    with tempfile.TemporaryFile() as log, contextlib.ExitStack() as stack:
        stack.push(server)
        if server.start(log):
            check()
            return True

        assert server.process.wait(60) == 1
        assert server.process.stdout.read() == b""
        log.seek(0)
        assert b"memory is short" in log.read()
        return False


def detailed_zones():
    """Nearly the most corners come back after a stop and a crash, and outlast too low a limit."""
    with Server("detailed", STET_MEMORY="64M") as server:
        client = Client()
        for n in range(470):
            client.commit([f"DRAW z{n} {parabola(n, 4_200)}"])
        server.stop()

    for is_after_crash in [False, True]:
        with Server("detailed", STET_MEMORY="64M"):
            client = Client()
            client.expect("STATUS", "OK zones 470 addresses 0")
            client.expect("LOCATE 1 1", "OK z0")
            if is_after_crash:
                client.commit(["DROP z0"])

    def check():
        Client().expect("STATUS", "OK zones 469 addresses 0")

    serves_or_says_why("detailed", "16M", check)
    with Server("detailed", STET_MEMORY="64M"):
        check()


def add_zones(shape_of, per_commit, name_of=lambda n: f"z{n}"):
    """Goes on until the server has no room."""
    client = Client()
    for first in itertools.count(0, per_commit):
        draws = [f"DRAW {name_of(n)} {shape_of(n)}" for n in range(first, first + per_commit)]
        if (replies := set(client.ask_all(["BEGIN", *draws, "COMMIT"]))) != {"OK"}:
            assert "ERR unavailable" in replies, replies
            return client.expect("ABORT")


def add_addresses(name_of, point_of, most=1_000_000):
    """Goes on until the server has no room, and returns how many it accepted."""
    client = Client()
    for first in range(0, most, 500):
        batch = ("%s %d %d" % (name_of(i), *point_of(i)) for i in range(first, first + 500))
        if (reply := client.ask("REGISTER " + " ".join(batch))) != "OK":
            assert reply == "ERR unavailable", reply
            return first
    return most


def awkward_size(rng, least_power, most_power):
    """A little over a power of two, where a list or an allocator wastes the most."""
    return 1 + int(2 ** rng.randint(least_power, most_power) * rng.uniform(1, 1.3))


def long_outlines(rng):
    corners = awkward_size(rng, 5, 12)
    add_zones(lambda n: parabola(n, corners), 1 + 4_000 // corners)


def many_holes(rng):
    holes = awkward_size(rng, 2, 10)

    def shape_of(n):
        x, top = 10 * n, 3 * holes + 1
        rims = (f" HOLE {x + 1} {y} {x + 2} {y} {x + 1} {y + 1}" for y in range(1, top, 3))
        return f"{x} 0 {x + 9} 0 {x + 9} {top} {x} {top}" + "".join(rims)

    add_zones(shape_of, 1 + 1_000 // holes)


def long_zone_names(rng):
    def name_of(n):
        return f"{n:07}{rng.getrandbits(224):056x}"

    add_zones(lambda n: f"{8 * n - 3} -3 {8 * n + 3} -3 {8 * n} 3", 500, name_of)


def addresses_in_a_row(rng):
    size, step = rng.choice([24, 48, 64]), rng.choice([1, -1, 1_000])
    add_addresses(lambda i: f"{i:07}{rng.getrandbits(256):064x}"[:size], lambda i: (i * step, 0))


def scattered_addresses(rng):
    add_addresses(
        lambda _: f"{rng.getrandbits(256):064x}", lambda _: (rng.randrange(10**9), rng.randrange(10**9))
    )


def addresses_that_move_apart(_):
    """They take more memory once they don't share a point, though none is new."""
    count = add_addresses(lambda i: f"{i:064}", lambda _: (10**8, 0))
    add_addresses(lambda i: f"{i:064}", lambda i: (10**8 + i, 0), most=count)


def addresses_from_many_clients(_):
    def add(client):
        add_addresses(lambda i: f"{client}{i:063}", lambda i: (client * 10**6 + i, 0))

    with concurrent.futures.ThreadPoolExecutor(8) as pool:
        list(pool.map(add, range(8)))


def add_a_home():
    client = Client()
    client.commit(["DRAW home -9 -9 -5 -9 -9 -5"])
    client.expect("REGISTER house -8 -8")


def check_serving(status):
    """Several clients get answers, and one can make room."""
    clients = [Client() for _ in range(3)]
    for client in clients:
        client.expect("STATUS", status)
        client.expect("ADDRESS house", "OK -8 -8 home")
    clients[0].commit(["DROP home"])
    clients[1].expect("UNREGISTER house")
    clients[2].expect("LOCATE -8 -8", "OK -")


def all_that_it_accepts():
    """However the server is filled, it serves that data again under the same limit."""
    kinds = [
        long_outlines,
        many_holes,
        long_zone_names,
        addresses_in_a_row,
        scattered_addresses,
        addresses_that_move_apart,
        addresses_from_many_clients,
    ]
    for seed, fill in enumerate(kinds * 3):
        rng = random.Random(seed)
        limit = f"{rng.randrange(16, 41)}M"
        print(f"{fill.__name__} with {limit}", flush=True)
        with tempfile.TemporaryDirectory(dir=".") as folder:
            with Server(folder, STET_MEMORY=limit) as server:
                add_a_home()
                fill(rng)
                status = Client().ask("STATUS")
                if rng.random() < 0.5:
                    server.stop()
            with Server(folder, STET_MEMORY=limit):
                check_serving(status)


def any_lower_limit():
    """Under each limit the server either serves or says why not, and never just listens."""
    with Server("lowered"):
        add_a_home()
        Client().commit([f"DRAW z{n} {parabola(n, 4_200)}" for n in range(100)])
        add_addresses(lambda i: f"{i:064}", lambda i: (i, 0), most=100_000)

    outcomes = set()
    for kilobytes in range(16 << 10, 36 << 10, 512):
        shutil.rmtree("copy", ignore_errors=True)
        shutil.copytree("lowered", "copy")
        outcomes.add(
            serves_or_says_why(
                "copy", str(kilobytes << 10), lambda: check_serving("OK zones 101 addresses 100001")
            )
        )
    assert outcomes == {False, True}


detailed_zones()
all_that_it_accepts()
any_lower_limit()
