#!/usr/bin/env python3
"""Closes the sending side of a connection, which a scene can't do."""
from harness import Client, Server

STATUS = "OK zones 2 addresses 3"


def no_final_newline():
    assert Client().finish(b"BEGIN\nDROP west\nCOMMIT") == ["OK", "OK", "ERR syntax"]
    assert Client().finish(b"REGISTER depot 3 4") == ["ERR syntax"]
    assert Client().finish(b"STATUS\n") == [STATUS]


with Server("unfinished"):
    owner = Client()
    owner.commit(["DRAW west 0 0 10 0 10 10 0 10", "DRAW east 10 0 20 0 20 10 10 10"])
    owner.expect("REGISTER bakery 1 5 school 12 5 mill 17 5")
    no_final_newline()
