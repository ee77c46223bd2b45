#!/usr/bin/env python3
"""Closes the sending side of a connection, which a scene can't do."""
from harness import Client, Server

LINE_BYTES = 4 << 20
STATUS = "OK zones 2 addresses 3"


def no_final_newline():
    assert Client().finish(b"BEGIN\nDROP west\nCOMMIT") == ["OK", "OK", "ERR syntax"]
    assert Client().finish(b"REGISTER depot 3 4") == ["ERR syntax"]
    assert Client().finish(b"STATUS\n") == [STATUS]


def cut_anywhere():
    """Each line that was begun gets one reply, and only the finished ones are carried out."""
    lines = [
        (b"LOCATE 1 5\r\n", "OK west"),
        (b" \n", "ERR syntax"),
        (b"BEGIN\n", "OK"),
        (b"DROP west\n", "OK"),
        (b"PREVIEW\n", "OK 1 stranded 1 lost 0 gained 0"),
        (b"\x1b[A\xff\n", "ERR unknown"),
        (b"OVERLOOK -\n", "OK"),
        (b"COMMIT PREVIEWED\r\n", "OK"),
    ]
    sent, replies = b"", []
    for line, reply in lines:
        assert Client().finish(sent) == replies
        for size in range(1, len(line)):
            assert Client().finish(sent + line[:size]) == replies + ["ERR syntax"], sent + line[:size]
        sent += line
        replies.append(reply)

    for line in [b"UNREGISTER mill", b"REGISTER depot 3 4\r", b"HELLO"]:
        assert Client().finish(line) == ["ERR syntax"]
    assert Client().finish(b"HELLO\nSTATUS") == ["ERR unknown"]
    Client().expect("STATUS", STATUS)


def after_many_replies():
    assert Client().finish(b"STATUS\n" * 100_000 + b"STATUS") == [STATUS] * 100_000 + ["ERR syntax"]


def longest_lines():
    for end in [b"", b"\r"]:
        assert Client().finish(b"STATUS\n" + b"x" * LINE_BYTES + end) == [STATUS, "ERR syntax"]
    for excess in [1, 2, LINE_BYTES]:
        replies = Client().finish(b"STATUS\n" + b"x" * (LINE_BYTES + excess))
        assert replies == [STATUS, f"ERR limit line_bytes {LINE_BYTES}"], (excess, replies)


with Server("unfinished"):
    owner = Client()
    owner.commit(["DRAW west 0 0 10 0 10 10 0 10", "DRAW east 10 0 20 0 20 10 10 10"])
    owner.expect("REGISTER bakery 1 5 school 12 5 mill 17 5")
    no_final_newline()
    cut_anywhere()
    after_many_replies()
    longest_lines()
