#!/usr/bin/env python3
"""Checks that a long line for one product doesn't hold up another's notices."""
import itertools
import os
import time
from concurrent.futures import ThreadPoolExecutor

from harness import run, running, shop, shopper

WATCHES = int(os.environ.get("WATCHES", 100_000))
VARIANTS = [f"z{size} c{color}" for size in range(10) for color in range(100)]


def send_all(client, requests):
    client.send(*requests)
    assert all(client.line().startswith("OK") for _ in requests)
    return client


def hat_check():
    """Returns a function that stocks a new hat, and expects Ann to hear within two seconds."""
    ann, seller, colors = shopper("ann"), shop(), itertools.count()
    assert ann.ask("WATCH hat * * 5000").startswith("OK ")

    def check(after):
        time.sleep(0.2)
        color, began = next(colors), time.monotonic()
        assert seller.ask(f"STOCK hat M {color} 1 900") == "OK"
        assert ann.line().endswith(f" hat M {color} 900")
        delay = time.monotonic() - began
        assert delay < 2, f"the hat took {delay:.1f} s after {after}"

    return check


def expect_every_variant(app):
    assert sorted(" ".join(app.line().split()[3:5]) for _ in VARIANTS) == sorted(VARIANTS)


@running()
def test_absent_watchers():
    def watch_and_leave(n):
        mine = VARIANTS[n % 10 :: 10]
        send_all(shopper(f"s{n}"), [f"WATCH coat {variant} 5000" for variant in mine])

    with ThreadPoolExecutor(64) as pool:
        list(pool.map(watch_and_leave, range(WATCHES // 100)))

    expect_hat = hat_check()
    for price in [4600, 4500]:
        send_all(shop(), [f"STOCK coat {variant} 3 {price}" for variant in VARIANTS])
        expect_hat("a delivery")

    eve = send_all(shopper("eve"), ["WATCH coat * * 5000"])
    expect_hat("a WATCH")
    expect_every_variant(eve)

    back = shopper("s0")
    expect_hat("a reconnect")
    assert all(back.line().startswith("NOTICE ") for _ in range(100))


@running()
def test_slow_products():
    """It doesn't matter why a product's waves are slow, or whether its name sorts first. Here a few
    connected shoppers have the most watches, with the longest lists."""
    names = ",".join(f"{n:019}" for n in range(100))
    products = ["coat", "vest"]
    for product in products:
        send_all(shop(), [f"STOCK {product} {variant} 3 4500" for variant in VARIANTS])

    expect_hat = hat_check()
    for product in products:
        watches = [f"WATCH {product} {names} {names} {5000 + n}" for n in range(100)]
        picky = [send_all(shopper(f"{product}-{n}"), watches) for n in range(10)]
        eve = send_all(shopper(f"eve-{product}"), [f"WATCH {product} * * 5000"])
        for _ in range(3):
            expect_hat(f"a WATCH of the {product}")
        picky.clear()
        expect_every_variant(eve)


if __name__ == "__main__":
    run(test_absent_watchers, test_slow_products)
