#!/usr/bin/env python3
"""Checks that a sale works while a connected crowd is owed more notices than fit in memory."""
from filling import read_everything
from harness import line_up, reply, run, running, shop, shopper


@running(STET_MEMORY="64M")
def test_sale():
    crowd, seller = line_up(1500), shop()
    for color in range(300):
        assert seller.ask(f"STOCK coat M c{color} 3000 4500") == "OK"
        if color % 5 == 4:
            read_everything(crowd, 0.3)

    assert seller.ask("SOLD s1 coat M c1 0") == "OK"
    assert seller.ask("STATUS coat M c1").startswith("OK stock=0 ")
    assert reply(crowd[0], "LIST") == "OK 0"
    tablet = shopper("s100")
    tablet.send("KEEP 100")
    colors = [notice.split()[4] for notice in iter(tablet.line, "OK")]
    assert "c0" in colors and "c1" not in colors
    assert reply(crowd[1], "UNWATCH 2") == "OK"
    read_everything(crowd, 0.3)


if __name__ == "__main__":
    run(test_sale)
