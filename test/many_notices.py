#!/usr/bin/env python3
"""Runs the built broker with little memory, and has it owe more notices than fit."""
import selectors

from harness import line_up, reply, run, running, shop, shopper


def read_everything(apps, quiet):
    """Reads until nothing has come for `quiet` seconds, and returns how many lines did."""
    count = 0
    with selectors.DefaultSelector() as selector:
        for app in apps:
            selector.register(app.socket, selectors.EVENT_READ, app)
        while ready := selector.select(quiet):
            for key, _ in ready:
                data = key.fileobj.recv(1 << 20)
                assert data, "the broker hung up"
                count += data.count(b"\n")
                key.data.unread = (key.data.unread + data).rpartition(b"\n")[2]
    return count


@running(STET_MEMORY="64M")
def test_sale(quiet=0.3):
    crowd, seller = line_up(1500), shop()
    for color in range(300):
        assert seller.ask(f"STOCK coat M c{color} 3000 4500") == "OK"
        if color % 5 == 4:
            read_everything(crowd, quiet)

    assert seller.ask("SOLD s1 coat M c1 0") == "OK"
    assert seller.ask("STATUS coat M c1").startswith("OK stock=0 ")
    assert reply(crowd[0], "LIST") == "OK 0"
    tablet = shopper("s100")
    tablet.send("KEEP 100")
    colors = [notice.split()[4] for notice in iter(tablet.line, "OK")]
    assert "c0" in colors and "c1" not in colors
    assert reply(crowd[1], "UNWATCH 2") == "OK"
    read_everything(crowd, quiet)


if __name__ == "__main__":
    run(test_sale)
