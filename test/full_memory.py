#!/usr/bin/env python3
"""Runs the built broker with little memory, which some shoppers then try to fill."""
import os
import time

from crowd import shop, shopper, start

NAMES = ",".join(f"{n:019}" for n in range(100))


def fill(hoarders):
    """Each adds watches until it's refused. Returns the last one's refusal."""
    for app in hoarders:
        for price in range(100):
            reply = app.ask(f"WATCH hat {NAMES} {NAMES} {price}")
            if not reply.startswith("OK "):
                time.sleep(0.05)  # The store may yet free a little.
                break
    return reply


def main():
    os.environ["STET_MEMORY"] = "64M"
    broker = start()
    try:
        seller = shop()
        crowd = [shopper(f"s{n}") for n in range(200)]
        for app in crowd:
            assert app.ask("WATCH coat * * 5000").startswith("OK ")

        hoarders = [shopper(f"h{n}") for n in range(100)]
        assert fill(hoarders).startswith("ERR ")

        for color in range(100):
            assert seller.ask(f"STOCK coat M {color} 200 4500") == "OK"
        for app in crowd:
            assert sorted(int(app.line().split()[4]) for _ in range(100)) == list(range(100))
        assert shopper("newcomer").ask("LIST") == "OK 0"
    finally:
        broker.kill()


if __name__ == "__main__":
    main()
