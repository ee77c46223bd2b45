#!/usr/bin/env python3
"""Has the built server drop more zones than it remembers, while sessions stay open."""
from harness import Client, Server


def triangle(x):
    return f"{x} 0 {x + 1} 0 {x} 1"


def name(number):
    return f"{number:064}"


def add_and_drop(client, numbers):
    client.commit([f"DRAW {name(i)} {triangle(i)}" for i in numbers])
    client.commit([f"DROP {name(i)}" for i in numbers])


with Server("drops"):
    owner, early, late = Client(), Client(), Client()
    owner.commit([f"DRAW kept {triangle(-10)}", f"DRAW doomed {triangle(-20)}"])
    early.expect("BEGIN")
    add_and_drop(owner, [0])
    late.expect("BEGIN")
    for first in range(1, 100_000, 10_000):
        add_and_drop(owner, range(first, min(first + 10_000, 100_000)))

    # After 100,000 drops, none has been forgotten.
    early.expect(f"DRAW new {triangle(-30)}")
    early.expect("PREVIEW", "OK 0 stranded 0 lost 0 gained 0")

    # One more forgets the first, which only the early session needed.
    add_and_drop(owner, [100_000])
    for request in ["PREVIEW", "COMMIT PREVIEWED", "COMMIT"]:
        early.expect(request, "ERR conflict new")
    early.expect("DROP new")
    early.expect(f"DRAW {name(0)} {triangle(0)}")
    early.expect("COMMIT", f"ERR conflict {name(0)}")
    late.expect(f"DRAW {name(0)} {triangle(0)}")
    late.expect("PREVIEW", "OK 0 stranded 0 lost 0 gained 0")
    late.expect(f"DRAW {name(1)} {triangle(1)}")
    late.expect("COMMIT", f"ERR conflict {name(1)}")

    # The largest commit forgets as many as it drops. An old session can still redraw and drop.
    add_and_drop(owner, range(200_000, 210_000))
    early.expect(f"DROP {name(0)}")
    early.expect(f"DRAW kept {triangle(-11)}")
    early.expect("DROP doomed")
    early.expect("COMMIT")

with Server("drops"):
    owner = Client()
    owner.commit([f"DRAW {name(0)} {triangle(0)}", f"DRAW doomed {triangle(-20)}"])
    owner.expect("STATUS", "OK zones 3 addresses 0")
