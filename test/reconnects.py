#!/usr/bin/env python3
"""Runs the built broker with clients that close a connection while it still has requests."""
import contextlib
import itertools
import socket
import struct
import time
from concurrent.futures import ThreadPoolExecutor

from harness import SHOP, Client, expect_silence, hello, reply, run, running, shop, shopper, stalled

BATCH = [f"STOCK p{n} M red 3 4500" for n in range(1, 21)]
ONE_COAT = "STOCK coat M red 1 4500"


def stock(seller, product):
    return seller.ask(f"STATUS {product} M red").split()[1]


def test_old_stock():
    with running():
        old = shop()
        old.send(*BATCH, ONE_COAT)
        old.socket.close()
        seller = shop()
        assert seller.ask(ONE_COAT) == "OK"
        assert seller.ask("SOLD bob coat M red 0") == "OK"

        ann = shopper("ann")
        assert ann.ask("WATCH coat * * 5000") == "OK 1"
        expect_silence([ann], 1)
        assert stock(seller, "coat") == "stock=0"
    with running(keep_data=True):
        assert stock(shop(), "coat") == "stock=0"


@running()
def test_unfinished_line():
    ann, old = shopper("ann"), shop()
    assert ann.ask("WATCH coat * * 5000") == "OK 1"
    old.socket.sendall(b"STOCK coat M red 3 45")
    old.socket.shutdown(socket.SHUT_WR)
    assert old.socket.recv(100) == b""
    expect_silence([ann])
    assert shop().ask("STATUS coat M red") == "OK stock=0 wave=0 per_sale=5.0"


@running()
def test_old_pass():
    seller, old = shop(), shopper("ann")
    assert old.ask("WATCH coat * * 5000") == "OK 1"
    for n in range(1, 21):
        assert seller.ask(f"STOCK coat M c{n} 1 4500") == "OK"
        assert old.line() == f"NOTICE {n} coat M c{n} 4500"

    old.send(*(f"PASS {n}" for n in range(1, 21)))
    old.socket.close()
    ann = shopper("ann")
    assert reply(ann, "PASS 20") == "OK"
    assert reply(ann, "UNPASS 20") == "OK"

    time.sleep(1)
    tablet = shopper("ann")
    tablet.send("KEEP 1")
    assert "NOTICE 20 coat M c20 4500" in iter(tablet.line, "OK")


@running()
def test_finished_sending():
    first = shop()
    first.send(*BATCH)
    first.socket.shutdown(socket.SHUT_WR)
    second = shop()
    assert second.ask(ONE_COAT) == "OK"
    assert [first.line() for _ in BATCH] == ["OK"] * 20
    assert [stock(second, f"p{n}") for n in range(1, 21)] == ["stock=3"] * 20
    assert stock(second, "coat") == "stock=1"


def close(client):
    client.socket.close()


def reset(client):
    client.socket.setsockopt(socket.SOL_SOCKET, socket.SO_LINGER, struct.pack("ii", 1, 0))
    client.socket.close()


def finish_sending(client):
    client.socket.shutdown(socket.SHUT_WR)


def shop_story(name):
    """Returns a sign-in, an old request, a newer one, and a question with its right answer."""
    item = f"{name} M red"
    sold_out = "OK stock=0 wave=0 per_sale=5.0"
    return SHOP, f"STOCK {item} 1 900", f"SOLD bob {item} 0", f"STATUS {item}", sold_out


def shopper_story(name):
    watch = "WATCH hat * * 900"
    ticket = shopper(name).ask(watch).removeprefix("OK ")
    return hello(name), watch, f"UNWATCH {ticket}", "LIST", "OK 0"


def test_any_reconnect():
    """The newer request has the last word, however the two connections begin and end."""
    both = [False, True]
    kinds = itertools.product(
        [shop_story, shopper_story], [close, reset, finish_sending], [1, 4, 250], *[both] * 4
    )
    with running() as broker:
        checks = []
        for n, kind in enumerate(kinds):
            story, end, count, old_is_in, new_is_in, new_finishes, is_stalled = kind
            if end is finish_sending and new_finishes:
                continue  # Neither has closed, and the broker can't always tell which was first.
            sign_in, older, newer, question, answer = story(f"n{n}")

            def send(client, requests):
                if not client:
                    client, requests = Client(), [sign_in, *requests]
                client.send(*requests)
                return client, len(requests)

            new = Client(sign_in) if new_is_in else None
            old = Client(sign_in) if old_is_in else None
            if new_is_in and new_finishes:
                shopper("bystander")  # To see which began first, the broker must be reading both.
            with stalled(broker) if is_stalled else contextlib.nullcontext():
                old, old_lines = send(old, [older] * count)
                end(old)
                new, new_lines = send(new, [newer])
                if new_finishes:
                    finish_sending(new)

            assert all(new.line() == "OK" for _ in range(new_lines)), kind
            if end is finish_sending:
                assert all(old.line().startswith("OK") for _ in range(old_lines)), kind
            checks.append((kind, sign_in, question, answer))

        time.sleep(1)
        wrong = [kind for kind, who, ask, answer in checks if Client(who).ask(ask) != answer]
        assert not wrong, f"{len(wrong)} of {len(checks)} were undone, such as {wrong[0]}"


def test_close_behind_a_backlog():
    """A close can't reach the broker while the lines ahead of it fill the connection."""
    with running() as broker:
        for n, is_stalled in enumerate([False, True] * 3):
            _, older, newer, question, answer = shop_story(f"n{n}")
            old, new = shop(), shop()
            old.socket.setblocking(False)
            with stalled(broker) if is_stalled else contextlib.nullcontext():
                old.socket.send(f"{older}\n".encode() * 500_000)
                old.socket.close()
                new.send(newer)
            assert new.line() == "OK"
            time.sleep(0.2)
            assert new.ask(question) == answer


@running()
def test_side_by_side():
    """Open connections don't wait for each other, even for one that's stuck."""
    halfway, deaf = shop(), shop()
    halfway.socket.sendall(b"STOCK coat M")
    deaf.socket.setblocking(False)
    deaf.socket.send(b"STATUS coat M red\n" * 500_000)

    def work(n):
        seller = shop()
        for quantity in range(1, 20):
            seller.send(*[f"STOCK p{n} M red {quantity} 900".ljust(1000)] * quantity)
            assert all(seller.line() == "OK" for _ in range(quantity))
            assert stock(seller, f"p{n}") == f"stock={quantity}"

    with ThreadPoolExecutor(8) as pool:
        list(pool.map(work, range(8)))
    assert halfway.ask(" red 1 4500") == "OK"
    assert deaf.line().startswith("OK stock=0")


if __name__ == "__main__":
    run(
        test_old_stock,
        test_unfinished_line,
        test_old_pass,
        test_finished_sending,
        test_any_reconnect,
        test_close_behind_a_backlog,
        test_side_by_side,
    )
