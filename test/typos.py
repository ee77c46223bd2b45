#!/usr/bin/env python3
"""Sends the built server the longest unknown commands, and a flood of short ones."""
import time

from harness import Client, Server

LINE_BYTES = 4 << 20


def send_word(client, byte, size):
    client.socket.sendall(byte * size + b"\n")
    return client.read()


with Server("typos"):
    editor = Client()
    editor.expect("REGISTER bakery 1 1")
    editor.expect("BEGIN")
    editor.expect("DRAW park 0 0 9 0 0 9")
    editor.expect("PREVIEW", "OK 1 stranded 0 lost 0 gained 1")

    for byte in [b"x", b"\x00", b"\xff"]:
        assert send_word(editor, byte, LINE_BYTES) == "ERR unknown"

    start = time.monotonic()
    replies = editor.ask_all(["PREVEIW"] * 1_000_000 + ["BEGIN"])
    print(f"{time.monotonic() - start:.1f} s: a million unknown commands")
    assert replies == ["ERR unknown"] * 1_000_000 + ["ERR in_session"]

    assert Client().ask_all(["x" * LINE_BYTES, "UNREGISTER bakery"]) == ["ERR unknown", ""]

    editor.expect("COMMIT PREVIEWED", "ERR incomplete -")
    editor.expect("OVERLOOK")
    editor.expect("COMMIT PREVIEWED")
    editor.expect("ADDRESS bakery", "OK 1 1 park")

    # A line that's too long closes the connection, even in a session.
    editor.expect("BEGIN")
    assert send_word(editor, b"x", LINE_BYTES + 1) == f"ERR limit line_bytes {LINE_BYTES}"
    assert editor.read() == ""
