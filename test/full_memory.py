#!/usr/bin/env python3
"""Runs the built broker with little memory, which some shoppers then try to fill."""
import os
import time
from concurrent.futures import ThreadPoolExecutor

from filling import LONGEST_LIST
from harness import run, running, shop, shopper


def fill(hoarders):
    """Each adds watches until it's refused. Returns the last one's refusal."""
    for app in hoarders:
        for price in range(100):
            reply = app.ask(f"WATCH hat {LONGEST_LIST} {LONGEST_LIST} {price}")
            if not reply.startswith("OK "):
                time.sleep(0.05)  # The store may yet free a little.
                break
    return reply


@running(STET_MEMORY="64M")
def test_full_of_watches():
    seller = shop()
    crowd = [shopper(f"s{n}") for n in range(200)]
    for app in crowd:
        assert app.ask("WATCH coat * * 5000").startswith("OK ")

    hoarders = [shopper(f"h{n}") for n in range(100)]
    assert fill(hoarders) == "ERR full"

    for color in range(100):
        assert seller.ask(f"STOCK coat M {color} 200 4500") == "OK"
    for app in crowd:
        ids = {int(words[4]): words[1] for words in (app.line().split() for _ in range(100))}
        assert sorted(ids) == list(range(100))

    newcomer = shopper("newcomer")
    for client, request, reply in [
        (newcomer, "WATCH coat * * 5000", "ERR full"),
        (newcomer, "LIST", "OK 0"),
        (crowd[-1], f"PASS {ids[99]}", "OK"),
        (crowd[-1], f"UNPASS {ids[99]}", "OK"),
        (crowd[0], "WATCH coat * * 5000", "OK 1"),
        (crowd[0], "UNWATCH 1", "OK"),
        (seller, "STOCK cap M red 2 900", "OK"),
        (seller, "SOLD s1 coat M 0 199", "OK"),
        (seller, "STATUS coat M 0", "OK stock=199 wave=200 per_sale=5.0"),
    ]:
        assert client.ask(request) == reply, request


@running(STET_MEMORY="64M")
def test_full_of_items():
    """New items stop while there's still room for every connection, and for the shop's reports."""
    seller = shop()
    assert seller.ask("STOCK coat M red 3 4500") == "OK"

    def add_items(feed):
        while (reply := feed.ask(f"STOCK {os.urandom(32).hex()} M {'c' * 64} 1 1")) == "OK":
            pass
        return reply

    with ThreadPoolExecutor(32) as pool:
        assert set(pool.map(add_items, [shop() for _ in range(32)])) == {"ERR full"}

    crowd = [shopper(f"s{n}") for n in range(1500)]
    assert seller.ask("STOCK coat M red 4 4000") == "OK"
    assert seller.ask("SOLD s1 coat M red 0") == "OK"
    assert all(app.ask("LIST") == "OK 0" for app in crowd)


if __name__ == "__main__":
    run(test_full_of_watches, test_full_of_items)
