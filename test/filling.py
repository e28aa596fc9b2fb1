"""Fills the broker's memory with notices, for test/many_notices.py and slow/many_devices.py."""
import itertools
import selectors

from harness import reply, running, shop, shopper


def read_everything(apps, quiet):
    """Reads until nothing has come for `quiet` seconds, and returns how many lines did."""
    count = 0
    with selectors.DefaultSelector() as selector:
        for app in apps:
            selector.register(app.socket, selectors.EVENT_READ, app)
        while ready := selector.select(quiet):
            for key, _ in ready:
                data = key.fileobj.recv(1 << 20)
                assert data, "the broker hung up"
                count += data.count(b"\n")
                key.data.unread = (key.data.unread + data).rpartition(b"\n")[2]
    return count


def fill_and_empty(shoppers, devices, products):
    """Shoppers collect notices a few at a time, while that leaves the most room for them. After a
    restart they all connect, which takes nearly every slot. Then each watch ends."""
    names = [f"{n:064}" for n in range(shoppers)]
    coats = [f"{n:064}" for n in range(products)]
    variants = [f"{'M' * 64} {n:064}" for n in range(1000)]
    with running(STET_MEMORY="64M"):
        seller = shop()
        tickets = {
            (name, coat): shopper(name).ask(f"WATCH {coat} * * 5000").removeprefix("OK ")
            for name in names
            for coat in coats
        }
        for coat, variant in itertools.product(coats, variants):
            assert seller.ask(f"STOCK {coat} {variant} 3000 4500") == "OK"
        step = max(10 // products, 1)
        assert not all(
            read_everything([shopper(name) for name in names[at : at + step]], 0.4)
            for at in range(0, shoppers, step)
        ), "the memory never filled"

    with running(keep_data=True, STET_MEMORY="64M"):
        seller = shop()
        apps = {name: [shopper(name) for _ in range(devices)] for name in names[: 1600 // devices]}
        everyone = list(itertools.chain(*apps.values()))
        read_everything(everyone, 1)

        for n, (name, coat) in enumerate(itertools.product(apps, coats)):
            if n % 2:
                assert reply(apps[name][0], f"UNWATCH {tickets[name, coat]}") == "OK"
            else:
                assert seller.ask(f"STOCK {coat} {variants[n // 2]} 4000 4000") == "OK"
                assert seller.ask(f"SOLD {name} {coat} {variants[n // 2]} 0") == "OK"
        assert all(reply(app, "LIST") == "OK 0" for app in everyone)
