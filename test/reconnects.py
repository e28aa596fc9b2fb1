#!/usr/bin/env python3
"""Runs the built broker with clients that close a connection while it still has requests."""
import socket
import time

from harness import expect_silence, run, running, shop, shopper

BATCH = [f"STOCK p{n} M red 3 4500" for n in range(1, 21)]
ONE_COAT = "STOCK coat M red 1 4500"


def stock(seller, product):
    return seller.ask(f"STATUS {product} M red").split()[1]


def test_old_stock():
    with running():
        old = shop()
        old.send(*BATCH, ONE_COAT)
        old.socket.close()
        seller = shop()
        assert seller.ask(ONE_COAT) == "OK"
        assert seller.ask("SOLD bob coat M red 0") == "OK"

        ann = shopper("ann")
        assert ann.ask("WATCH coat * * 5000") == "OK 1"
        expect_silence([ann], 1)
        assert stock(seller, "coat") == "stock=0"
    with running(keep_data=True):
        assert stock(shop(), "coat") == "stock=0"


def reply(app, request):
    app.send(request)
    while (line := app.line()).startswith("NOTICE "):
        pass
    return line


@running()
def test_old_pass():
    seller, old = shop(), shopper("ann")
    assert old.ask("WATCH coat * * 5000") == "OK 1"
    for n in range(1, 21):
        assert seller.ask(f"STOCK coat M c{n} 1 4500") == "OK"
        assert old.line() == f"NOTICE {n} coat M c{n} 4500"

    old.send(*(f"PASS {n}" for n in range(1, 21)))
    old.socket.close()
    ann = shopper("ann")
    assert reply(ann, "PASS 20") == "OK"
    assert reply(ann, "UNPASS 20") == "OK"

    time.sleep(1)
    tablet = shopper("ann")
    tablet.send("KEEP 1")
    assert "NOTICE 20 coat M c20 4500" in iter(tablet.line, "OK")


@running()
def test_finished_sending():
    first = shop()
    first.send(*BATCH)
    first.socket.shutdown(socket.SHUT_WR)
    second = shop()
    assert second.ask(ONE_COAT) == "OK"
    assert [first.line() for _ in BATCH] == ["OK"] * 20
    assert [stock(second, f"p{n}") for n in range(1, 21)] == ["stock=3"] * 20
    assert stock(second, "coat") == "stock=1"


if __name__ == "__main__":
    run(test_old_stock, test_old_pass, test_finished_sending)
