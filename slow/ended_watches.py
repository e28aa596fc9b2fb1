#!/usr/bin/env python3
"""Fills the built broker's memory with the notices of watches that have ended."""
import contextlib
import pathlib
import sys
import time

sys.path.append(str(pathlib.Path(__file__).resolve().parent.parent / "test"))
from harness import run, running, shop, shopper


@running(STET_MEMORY="64M")
def test_full_of_notices():
    """The notices of ended watches fill the memory, and selling out gives it back."""
    seller, newcomer = shop(), shopper("newcomer")
    product = "p" * 64
    items = [f"{product} {'s' * 64} {color:064}" for color in range(200)]
    tickets = {}
    for n in range(1000):
        name = f"{n:064}"
        tickets[name] = shopper(name).ask(f"WATCH {product} * * 1").removeprefix("OK ")
    for item in items:
        assert seller.ask(f"STOCK {item} 1000 1") == "OK"

    # They connect a few at a time, until waves wait for memory.
    with contextlib.suppress(TimeoutError):
        while True:
            group = [tickets.popitem() for _ in range(10)]
            apps = [shopper(name) for name, _ in group]
            for app, (_, ticket) in zip(apps, group):
                app.socket.settimeout(10)
                assert all(app.line().startswith("NOTICE ") for _ in items)
                assert app.ask(f"UNWATCH {ticket}") == "OK"
    assert newcomer.ask("WATCH hat * * 1") == "ERR full"

    for item in items:
        assert seller.ask(f"STOCK {item} 0 1") == "OK"
    deadline = time.monotonic() + 40
    while newcomer.ask("WATCH hat * * 1") == "ERR full":
        assert time.monotonic() < deadline, "the memory wasn't given back"
        time.sleep(0.2)
    assert seller.ask("STOCK hat M red 1 1") == "OK"
    assert newcomer.line().endswith(" hat M red 1")


if __name__ == "__main__":
    run(test_full_of_notices)
