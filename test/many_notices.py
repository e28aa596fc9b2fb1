#!/usr/bin/env python3
"""Runs the built broker with little memory, and has it owe more notices than fit."""
import itertools
import selectors

from harness import line_up, reply, run, running, shop, shopper


def read_everything(apps, quiet):
    """Reads until nothing has come for `quiet` seconds, and returns how many lines did."""
    count = 0
    with selectors.DefaultSelector() as selector:
        for app in apps:
            selector.register(app.socket, selectors.EVENT_READ, app)
        while ready := selector.select(quiet):
            for key, _ in ready:
                data = key.fileobj.recv(1 << 20)
                assert data, "the broker hung up"
                count += data.count(b"\n")
                key.data.unread = (key.data.unread + data).rpartition(b"\n")[2]
    return count


@running(STET_MEMORY="64M")
def test_sale():
    crowd, seller = line_up(1500), shop()
    for color in range(300):
        assert seller.ask(f"STOCK coat M c{color} 3000 4500") == "OK"
        if color % 5 == 4:
            read_everything(crowd, 0.3)

    assert seller.ask("SOLD s1 coat M c1 0") == "OK"
    assert seller.ask("STATUS coat M c1").startswith("OK stock=0 ")
    assert reply(crowd[0], "LIST") == "OK 0"
    tablet = shopper("s100")
    tablet.send("KEEP 100")
    colors = [notice.split()[4] for notice in iter(tablet.line, "OK")]
    assert "c0" in colors and "c1" not in colors
    assert reply(crowd[1], "UNWATCH 2") == "OK"
    read_everything(crowd, 0.3)


def fill_and_empty(shoppers, devices, products):
    """Shoppers collect notices a few at a time, while that leaves the most room for them. After a
    restart they all connect, which takes nearly every slot. Then each watch ends."""
    names = [f"{n:064}" for n in range(shoppers)]
    coats = [f"{n:064}" for n in range(products)]
    variants = [f"{'M' * 64} {n:064}" for n in range(1000)]
    with running(STET_MEMORY="64M"):
        seller = shop()
        tickets = {
            (name, coat): shopper(name).ask(f"WATCH {coat} * * 5000").removeprefix("OK ")
            for name in names
            for coat in coats
        }
        for coat, variant in itertools.product(coats, variants):
            assert seller.ask(f"STOCK {coat} {variant} 3000 4500") == "OK"
        step = max(10 // products, 1)
        assert not all(
            read_everything([shopper(name) for name in names[at : at + step]], 0.4)
            for at in range(0, shoppers, step)
        ), "the memory never filled"

    with running(keep_data=True, STET_MEMORY="64M"):
        seller = shop()
        apps = {name: [shopper(name) for _ in range(devices)] for name in names[: 1600 // devices]}
        everyone = list(itertools.chain(*apps.values()))
        read_everything(everyone, 1)

        for n, (name, coat) in enumerate(itertools.product(apps, coats)):
            if n % 2:
                assert reply(apps[name][0], f"UNWATCH {tickets[name, coat]}") == "OK"
            else:
                assert seller.ask(f"STOCK {coat} {variants[n // 2]} 4000 4000") == "OK"
                assert seller.ask(f"SOLD {name} {coat} {variants[n // 2]} 0") == "OK"
        assert all(reply(app, "LIST") == "OK 0" for app in everyone)


def test_long_names():
    fill_and_empty(shoppers=1600, devices=1, products=1)


if __name__ == "__main__":
    run(test_sale, test_long_names)
