#!/usr/bin/env python3
"""Cuts shoppers' devices off from the built broker. It needs Linux, and takes 16 minutes."""
import ctypes
import pathlib
import socket
import struct
import sys
import time

sys.path.append(str(pathlib.Path(__file__).resolve().parent.parent / "test"))
from harness import reply, run, running, shop, shopper

SO_ATTACH_FILTER = 26


def cut_off(app):
    """Has the app's socket drop every packet, so that it acknowledges nothing."""
    keep_nothing = ctypes.create_string_buffer(struct.pack("HBBI", 6, 0, 0, 0))
    program = struct.pack("HP", 1, ctypes.addressof(keep_nothing))
    app.socket.setsockopt(socket.SOL_SOCKET, SO_ATTACH_FILTER, program)


def test_no_lapse_while_away():
    with running(pause="100ms"):
        seller, apps = shop(), [shopper("cy"), shopper("dee")]
        for app in apps:
            for product in ["coat", "hat"]:
                assert app.ask(f"WATCH {product} * * 5000").startswith("OK ")
        for quantity in [1, 0] * 3:
            assert seller.ask(f"STOCK coat M red {quantity} 4500") == "OK"
            time.sleep(0.5)

    with running(keep_data=True, pause="10m", lapse_after="100ms"):
        cy, dee = shopper("cy"), shopper("dee")
        assert (cy.line(), dee.line()) == ("CONFIRM 1 coat", "CONFIRM 3 coat")
        time.sleep(0.5)
        cut_off(cy)
        time.sleep(20)
        assert shop().ask("STOCK hat M red 1 900") == "OK"
        time.sleep(640)
        assert reply(shopper("dee"), "LIST") == "OK 1"
        assert reply(shopper("cy"), "LIST") == "OK 2"


@running()
def test_any_break():
    """After five minutes, a wave counts just those who can be reached, whenever the others were
    last sent something."""
    seller, apps = shop(), []
    moments = range(0, 300, 5)
    for second in [*moments, "never"]:
        for kind in ["away", "silent"]:
            apps.append(app := shopper(f"{kind}-{second}"))
            for product in [kind, f"hat-{second}"]:
                assert app.ask(f"WATCH {product} * * 5000").startswith("OK ")

    time.sleep(0.5)
    for app in apps[::2]:
        cut_off(app)
    began = time.monotonic()
    for second in moments:
        assert seller.ask(f"STOCK hat-{second} M red 1 900") == "OK"
        time.sleep(began + second + 5 - time.monotonic())

    for kind, count in [("away", 0), ("silent", len(moments) + 1)]:
        assert seller.ask(f"STOCK {kind} M red 100 900") == "OK"
        time.sleep(1)
        status = seller.ask(f"STATUS {kind} M red")
        assert f" wave={count} " in status, (kind, status)


if __name__ == "__main__":
    run(test_no_lapse_while_away, test_any_break)
