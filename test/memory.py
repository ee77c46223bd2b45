#!/usr/bin/env python3
"""Runs the built server with too little memory."""
import concurrent.futures
import contextlib

from harness import Client, Server, comb

STREET = "-1000001 0 -999999 0 -1000000 99999"
STREET_GAINED = "OK 20000 stranded 0 lost 0 gained 20000"


def too_many_previews():
    """Previews that don't fit in memory are refused, and their sessions stay open."""
    with Server("crowded", STET_MEMORY=str(800 << 20)):
        Client().register_a_million(lambda i: (i % 1000, i // 1000))
        editors = [Client() for _ in range(6)]
        for editor in editors:
            editor.expect("BEGIN")
            editor.expect("DRAW all -9 -9 9999 -9 -9 9999")

        with concurrent.futures.ThreadPoolExecutor(len(editors)) as pool:
            replies = set(pool.map(lambda editor: editor.ask("PREVIEW"), editors))
        assert replies == {"OK 1000000 stranded 0 lost 0 gained 1000000", "ERR unavailable"}, replies
        for editor in editors:
            editor.expect("ABORT")


@contextlib.contextmanager
def editing(folder, zones=()):
    """Starts a server of 200 MB with these zones and a street of addresses, and opens a session."""
    with Server(folder, STET_MEMORY=str(200 << 20)):
        editor = Client()
        if zones:
            editor.commit(zones)
        for first in range(0, 20_000, 5_000):
            editor.expect("REGISTER " + " ".join(f"a{i} -1000000 {i}" for i in range(first, first + 5_000)))
        editor.expect("BEGIN")
        yield editor


@contextlib.contextmanager
def editing_beside_combs(folder):
    """The session has previewed a small draft that has to be checked against all of the combs' corners."""
    with editing(folder, [f"DRAW comb{i} {comb(i)}" for i in range(3)]) as editor:
        editor.expect(f"DRAW street {STREET}")
        editor.expect("DRAW fence 2000000 0 2000001 0 2000001 600000")
        editor.expect("PREVIEW", STREET_GAINED)
        yield editor


@contextlib.contextmanager
def memory_filled():
    """Other sessions hold previews of the street, until the server has no room for another."""
    others = []
    for _ in range(200):
        others.append(Client())
        if others[-1].ask_all(["BEGIN", f"DRAW street {STREET}", "PREVIEW"])[-1] == "ERR unavailable":
            break
    else:
        raise AssertionError("memory never ran short")
    yield
    for other in others:
        other.expect("ABORT")


def commit_without_room():
    """A commit that doesn't fit in memory is refused, and goes through once there's room."""
    with editing_beside_combs("tight") as editor:
        with memory_filled():
            editor.expect("COMMIT PREVIEWED", "ERR unavailable")
            editor.expect("STATUS", "OK zones 3 addresses 20000")
        editor.expect("COMMIT PREVIEWED")
        editor.expect("ADDRESS a7", "OK -1000000 7 street")


def any_request_without_room():
    """When memory is short, each kind of request gets its usual reply or is refused, and a refusal
    leaves the map, the draft and its preview as they were."""
    requests = [
        ("LOCATE 5 2", "OK comb0"),
        ("NEAREST 2000002 5", "OK comb0 2.000 2000000 0 2000000 199996"),
        ("ADDRESS a7", "OK -1000000 7 -"),
        ("SHAPE comb1", f"OK {comb(1)}"),
        ("SHAPE comb1 DRAFT", f"OK {comb(1)}"),
        ("ZONES comb2", "OK 0"),
        ("PAGE 19999 1", "OK 1"),
        ("PAGE" + " 1" * 2_000_000, "ERR syntax"),
        ("REGISTER" + " a7 -1000000 7" * 5_000, "OK"),
        ("REGISTER" + " a 1 1" * 600_000, "ERR limit batch_addresses 5000"),
        ("UNREGISTER nobody", "ERR missing"),
        ("DRAW long" + " 1 1" * 1_000_000, "ERR limit zone_corners 100000"),
        (f"DRAW comb3 {comb(3)} 0 900000", "ERR limit zone_corners 100000"),
        ("DROP nowhere", "ERR missing"),
        ("PREVIEW", STREET_GAINED),
        ("COMMIT", "ERR incomplete comb3"),
        ("OVERLOOK", "OK"),
        ("COMMIT PREVIEWED", "ERR unavailable"),
        ("COMMIT", "ERR unavailable"),
    ]
    with editing_beside_combs("tighter") as editor:
        with memory_filled():
            for request, usual in requests:
                reply = editor.ask(request)
                assert reply in (usual, "ERR unavailable"), f"{request[:60]} gave {reply[:200]!r}"
                if reply == "OK 1":
                    assert editor.read() == "gained a9999 -1000000 9999 - street"
                editor.expect("BEGIN", "ERR in_session")
                editor.expect("OVERLOOK -")
                editor.expect("STATUS", "OK zones 3 addresses 20000")
        editor.expect("COMMIT PREVIEWED")
        editor.expect("STATUS", "OK zones 5 addresses 20000")


def edits_without_room():
    """An edit that's refused for want of memory is owed, as are the most names that can be."""
    with editing("owing") as editor:
        with memory_filled():
            editor.expect("DRAW long" + " 1 1" * 1_000_000, "ERR unavailable")
            editor.expect("COMMIT", "ERR incomplete long")
            assert set(editor.ask_all([f"DROP {i:064}" for i in range(9_999)])) == {"ERR missing"}
            editor.expect("COMMIT", f"ERR incomplete {0:064}")
            editor.expect("DROP one-more", "ERR missing")
            editor.expect("COMMIT", "ERR incomplete -")
        editor.expect("OVERLOOK")
        editor.expect("COMMIT")


def border_edits_without_room():
    """A border edit that's refused for want of memory is owed, and leaves the draft as it was."""
    requests = ["CUT comb0 tip 1000000 0 2000000 1", "MERGE comb0 post", "BEND 2000000 0 2000000 9"]
    zones = [f"DRAW comb0 {comb(0)}", "DRAW post 2000000 0 2000001 0 2000000 199996"]
    with editing("editing", zones) as editor:
        with memory_filled():
            for request in requests:
                editor.expect(request, "ERR unavailable")
                editor.expect("COMMIT", "ERR incomplete -")
                editor.expect("OVERLOOK")
        editor.expect("SHAPE comb0 DRAFT", f"OK {comb(0)}")
        editor.expect("MERGE comb0 post")


def unknown_commands_without_room():
    """A command is unknown even if there isn't the memory to parse its line."""
    with editing("strangers") as editor:
        editor.expect(f"DRAW street {STREET}")
        editor.expect("PREVIEW", STREET_GAINED)
        with memory_filled():
            stranger = Client()
            assert stranger.ask_all(["HELLO" + " 1" * 500_000, "UNREGISTER a7"]) == ["ERR unknown", ""]
            editor.expect("DRWA long" + " 1" * 500_000, "ERR unknown")
            assert set(editor.ask_all(["PREVEIW"] * 1_000_000)) == {"ERR unknown"}
        editor.expect("ADDRESS a7", "OK -1000000 7 -")
        editor.expect("OVERLOOK")
        editor.expect("COMMIT PREVIEWED")
        editor.expect("ADDRESS a7", "OK -1000000 7 street")


too_many_previews()
commit_without_room()
any_request_without_room()
edits_without_room()
border_edits_without_room()
unknown_commands_without_room()
