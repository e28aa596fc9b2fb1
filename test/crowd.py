#!/usr/bin/env python3
"""Runs the built broker with a crowd on real sockets, and at the limits of its quotas."""
import itertools
import os
import string
import time
import timeit

from harness import expect_wave, line_up, run, running, shop, shopper, shut_down

CROWD = int(os.environ.get("CROWD", 3000))


def test_crowd():
    with running():
        seller, crowd = shop(), line_up(CROWD, "coat M * 5000")
        assert seller.ask("STOCK coat M red 3 4500") == "OK"
        expect_wave(crowd[:15], crowd[15:], " coat M red 4500")

        assert seller.ask("SOLD s1 coat M red 2") == "OK"
        assert seller.ask("STOCK coat M blue 1000000000 5000") == "OK"
        expect_wave(crowd[1:], crowd[:1], " coat M blue 5000")

    with running(keep_data=True) as broker:
        assert shop().ask("STATUS coat M red") == "OK stock=2 wave=15 per_sale=5.0"
        assert shopper("s1").ask("LIST") == "OK 0"
        assert shopper("s16").line().endswith(" coat M blue 5000")
        shut_down(broker)


@running()
def test_largest_shopper():
    """One shopper has the most watches, on lines of the greatest length, for the most variants."""
    seller, app = shop(), shopper("x" * 64)
    product = "p" * 64
    colors = [f"{n:064}" for n in range(1000)]
    for price in range(99):
        watch = f"WATCH {product} * {','.join(colors[:61])} {price}"
        assert app.ask(watch.ljust(4096)).startswith("OK ")
    assert app.ask(f"WATCH {product} * * 100").startswith("OK ")
    assert app.ask("WATCH hat * * 100") == "ERR full"

    for color in colors:
        assert seller.ask(f"STOCK {product} M {color} 1 100") == "OK"
    assert seller.ask(f"STOCK {product} L red 1 100") == "ERR full"
    notices = sorted((app.line() for _ in colors), key=lambda notice: notice.split()[4])
    assert [notice.split()[4] for notice in notices] == colors

    again = shopper("x" * 64)
    assert sorted(again.line().split()[4] for _ in colors) == colors

    last_id = notices[-1].split()[1]
    assert app.ask(f"PASS {last_id}") == "OK"
    third = shopper("x" * 64)
    assert sorted(third.line() for _ in colors[:-1]) == sorted(notices[:-1])
    assert app.ask(f"UNPASS {last_id}") == "OK"
    assert third.line() == notices[-1]

    assert seller.ask(f"SOLD {'x' * 64} {product} M {colors[-1]} 0") == "OK"
    assert app.ask("LIST") == "OK 99"


def best_time(action):
    """The least of ten timings, which a busy machine barely affects."""
    return min(timeit.repeat(action, repeat=10, number=1))


@running()
def test_long_lists():
    """Other writers wait for a sign-in, so no watches may make one much slower than plain ones."""
    seller, plain, picky = shop(), shopper("plain"), shopper("picky")
    sizes = [a + b for a in string.ascii_letters for b in string.ascii_letters]
    for price in range(100):
        assert plain.ask(f"WATCH sock * * {price}").startswith("OK ")
        assert any(
            picky.ask(f"WATCH sock {','.join(sizes[:count])} * {price}").startswith("OK ")
            for count in [1350, 400, 100]
        )

    for color in range(1000):
        assert seller.ask(f"STOCK sock 42 {color} 1 100") == "OK"
    ratio = best_time(lambda: shopper("picky")) / best_time(lambda: shopper("plain"))
    assert ratio < 10, ratio


@running()
def test_quiet_changes():
    """A change that's news to nobody costs about the same, however many were told about the item."""
    seller = shop()
    for color in range(50):
        assert seller.ask(f"STOCK vest M {color} 1000 100") == "OK"
    assert seller.ask("STOCK unwatched M 0 1000 100") == "OK"
    crowd = [shopper(f"v{n}") for n in range(200)]
    for client in crowd:
        assert client.ask("WATCH vest * * 100").startswith("OK ")
    for client in crowd:
        assert all(client.line().startswith("NOTICE ") for _ in range(50))

    falling = itertools.count(999, -1)

    def cost(request, product):
        def repeat():
            for _ in range(5):
                assert seller.ask(request.format(product, next(falling))) == "OK"

        return best_time(repeat)

    def expect_quiet(*requests):
        for request in ["SOLD guest {} M 0 {}", *requests]:
            ratio = cost(request, "vest") / cost(request, "unwatched")
            assert ratio < 10, (request, ratio)

    expect_quiet("STOCK {} M 0 {} 100")

    # New connections aren't sent a notice that's priced out, or one from an earlier restock.
    for quantities in [[1000], [0, 1000]]:
        for quantity in quantities:
            assert seller.ask(f"STOCK vest M 0 {quantity} 1000") == "OK"
        crowd = [shopper(f"v{n}") for n in range(200)]
        for client in crowd:
            assert all(client.line().startswith("NOTICE ") for _ in range(49))
        expect_quiet("STOCK {} M 0 {} 1000", "STOCK {} M 0 1000 {}")


def test_lapses():
    """The whole crowd is asked at once, and all but the last two lose their watches together."""
    with running(pause="100ms", lapse_after="10s") as broker:
        seller = shop()
        crowd = [shopper(f"l{n}") for n in range(CROWD)]
        tickets = [client.ask("WATCH scarf * * 900").removeprefix("OK ") for client in crowd]
        for color in ["red", "green", "blue"]:
            time.sleep(0.2)
            assert seller.ask(f"STOCK scarf M {color} {CROWD} 900") == "OK"
            notices = [client.line() for client in crowd]
            assert all(notice.endswith(f" scarf M {color} 900") for notice in notices)
        for client, ticket in zip(crowd, tickets):
            assert client.line() == f"CONFIRM {ticket} scarf"

        assert crowd[-2].ask(f"KEEP {tickets[-2]}") == "OK"
        assert crowd[-1].ask(f"PASS {notices[-1].split()[1]}") == "OK"
        for client, ticket in zip(crowd[:-2], tickets):
            assert client.line() == f"LAPSED {ticket} scarf"
        assert seller.ask("STOCK scarf L red 1 900") == "OK"
        expect_wave(crowd[-2:], crowd[:-2], " scarf L red 900")
        shut_down(broker)


if __name__ == "__main__":
    run(test_crowd, test_largest_shopper, test_long_lists, test_quiet_changes, test_lapses)
