#!/usr/bin/env python3
"""Runs the built broker with little memory, which some shoppers then try to fill."""
import os
import time

from crowd import shop, shopper, start

NAMES = ",".join(f"{n:019}" for n in range(100))


def fill(hoarders):
    """Each adds watches until it's refused. Returns the last one's refusal."""
    for app in hoarders:
        for price in range(100):
            reply = app.ask(f"WATCH hat {NAMES} {NAMES} {price}")
            if not reply.startswith("OK "):
                time.sleep(0.05)  # The store may yet free a little.
                break
    return reply


def main():
    os.environ["STET_MEMORY"] = "64M"
    broker = start()
    try:
        seller = shop()
        crowd = [shopper(f"s{n}") for n in range(200)]
        for app in crowd:
            assert app.ask("WATCH coat * * 5000").startswith("OK ")

        hoarders = [shopper(f"h{n}") for n in range(100)]
        assert fill(hoarders) == "ERR full"

        for color in range(100):
            assert seller.ask(f"STOCK coat M {color} 200 4500") == "OK"
        for app in crowd:
            assert sorted(int(app.line().split()[4]) for _ in range(100)) == list(range(100))

        newcomer = shopper("newcomer")
        for client, request, reply in [
            (newcomer, "WATCH coat * * 5000", "ERR full"),
            (newcomer, "LIST", "OK 0"),
            (crowd[0], "WATCH coat * * 5000", "OK 1"),
            (crowd[0], "UNWATCH 1", "OK"),
            (seller, "STOCK cap M red 2 900", "OK"),
            (seller, "SOLD s1 coat M 0 199", "OK"),
            (seller, "STATUS coat M 0", "OK stock=199 wave=200 per_sale=5.0"),
        ]:
            assert client.ask(request) == reply, request
    finally:
        broker.kill()


if __name__ == "__main__":
    main()
