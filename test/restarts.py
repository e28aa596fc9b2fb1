#!/usr/bin/env python3
"""Restarts the built broker, and has a crowd reconnect at once from the back of the line."""
from harness import Client, expect_wave, hello, line_up, run, running, shop, stalled

CROWD = 2000


def reconnect(order):
    """Returns the crowd in the order of the line, and doesn't wait for replies."""
    crowd = {}
    for n in order:
        crowd[n] = Client()
        crowd[n].send(hello(f"s{n + 1}"))
    return [crowd[n] for n in sorted(crowd)]


def expect_first_fifteen(crowd):
    assert all(app.line() == "OK" for app in crowd)
    for app in crowd[:15]:
        app.socket.settimeout(20)
    expect_wave(crowd[:15], crowd[15:], " coat M red 4500")


def prepare(count, variants):
    """Sign-ins take longer with other variants in stock, even ones that are too dear."""
    with running():
        line_up(count)
        seller = shop()
        for color in range(variants):
            assert seller.ask(f"STOCK coat L c{color} 1 9000") == "OK"


def test_rush():
    prepare(CROWD, variants=500)
    with running(keep_data=True, warm_up="300ms") as broker:
        assert shop().ask("STOCK coat M red 3 4500") == "OK"
        # However slow this script is, they've all been sent by the time that the broker looks.
        with stalled(broker):
            crowd = reconnect(reversed(range(CROWD)))
        expect_first_fifteen(crowd)


if __name__ == "__main__":
    run(test_rush)
