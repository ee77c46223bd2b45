#!/usr/bin/env python3
"""Restarts the built server on data that's near its memory limit, or over it."""
import contextlib
import tempfile

from harness import Client, Server


def parabola(number, corners):
    return " ".join(f"{10_000 * number + j} {j * j}" for j in range(corners))


def serves_or_says_why(folder, limit, check):
    """Either the server passes the check, or it won't start and says so. Returns which."""
    server = Server(folder, STET_MEMORY=limit)
    with tempfile.TemporaryFile() as log, contextlib.ExitStack() as stack:
        stack.push(server)
        if server.start(log):
            check()
            return True

        assert server.process.wait(60) == 1
        assert server.process.stdout.read() == b""
        log.seek(0)
        assert b"memory is short" in log.read()
        return False


def detailed_zones():
    """Nearly the most corners come back after a stop and a crash, and outlast too low a limit."""
    with Server("detailed", STET_MEMORY="64M") as server:
        client = Client()
        for n in range(470):
            client.commit([f"DRAW z{n} {parabola(n, 4_200)}"])
        server.stop()

    for is_after_crash in [False, True]:
        with Server("detailed", STET_MEMORY="64M"):
            client = Client()
            client.expect("STATUS", "OK zones 470 addresses 0")
            client.expect("LOCATE 1 1", "OK z0")
            if is_after_crash:
                client.commit(["DROP z0"])

    def check():
        Client().expect("STATUS", "OK zones 469 addresses 0")

    serves_or_says_why("detailed", "16M", check)
    with Server("detailed", STET_MEMORY="64M"):
        check()


detailed_zones()
