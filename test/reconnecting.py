"""Has a crowd come back after a restart, for test/restarts.py and slow/rush.py."""
from harness import Client, expect_wave, hello, line_up, running, shop


def reconnect(order):
    """Returns the apps by their places in line, and doesn't wait for replies."""
    crowd = {}
    for n in order:
        crowd[n] = Client()
        crowd[n].send(hello(f"s{n + 1}"))
    return crowd


def expect_first_fifteen(by_place):
    crowd = [by_place[n] for n in sorted(by_place)]
    assert all(app.line() == "OK" for app in crowd)
    for app in crowd[:15]:
        app.socket.settimeout(20)
    expect_wave(crowd[:15], crowd[15:], " coat M red 4500")


def prepare(count, variants):
    """Sign-ins take longer with other variants in stock, even ones that are too dear."""
    with running():
        line_up(count)
        seller = shop()
        for color in range(variants):
            assert seller.ask(f"STOCK coat L c{color} 1 9000") == "OK"
