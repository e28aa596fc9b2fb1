"""Fills the broker's memory with notices or watches, for the scripts in test/ and slow/."""
import itertools
import math
import selectors
from concurrent.futures import ThreadPoolExecutor

from harness import Client, hello, reply, running, shop, shopper

LONGEST_LIST = ",".join(f"{n:019}" for n in range(100))


def read_everything(apps, quiet, most=math.inf):
    """Reads `most` lines, or until none has come for `quiet` seconds, and returns how many did."""
    count = 0
    with selectors.DefaultSelector() as selector:
        for app in apps:
            selector.register(app.socket, selectors.EVENT_READ, app)
        while count < most and (ready := selector.select(quiet)):
            for key, _ in ready:
                data = key.fileobj.recv(1 << 20)
                assert data, "the broker hung up"
                count += data.count(b"\n")
                key.data.unread = (key.data.unread + data).rpartition(b"\n")[2]
    return count


def collect(names, count):
    """Has these shoppers connect, read `count` notices each, and leave. Returns False if the
    notices stop, for longer than a wave that had no room takes to be tried again."""
    total = count * len(names)
    return read_everything([shopper(name) for name in names], 3, total) == total


def hoard_watches():
    """Fills as much of the memory as watches may, which is far quicker than notices would."""
    numbers = itertools.count()

    def hoard(_):
        while True:
            app = shopper(f"hoarder{next(numbers)}")
            for price in range(100):
                if app.ask(f"WATCH hat {LONGEST_LIST} {LONGEST_LIST} {price}") == "ERR full":
                    return

    with ThreadPoolExecutor(16) as pool:
        list(pool.map(hoard, range(16)))


def free_slots():
    apps = []
    while (app := Client()).ask(hello(f"late{len(apps)}")) == "OK":
        apps.append(app)
    return len(apps)


def fill_and_empty(shoppers, devices, products, head_start=lambda: None, **limits):
    """Shoppers collect notices a few at a time, while that leaves the most room for them. After a
    restart they all connect, which takes nearly every slot. Then each watch ends. `head_start`
    may fill some of the memory first."""
    names = [f"{n:064}" for n in range(shoppers)]
    coats = [f"{n:064}" for n in range(products)]
    variants = [f"{'M' * 64} {n:064}" for n in range(1000)]
    with running(**limits):
        seller = shop()
        tickets = {
            (name, coat): shopper(name).ask(f"WATCH {coat} * * 5000").removeprefix("OK ")
            for name in names
            for coat in coats
        }
        for coat, variant in itertools.product(coats, variants):
            assert seller.ask(f"STOCK {coat} {variant} 3000 4500") == "OK"
        head_start()
        step = max(10 // products, 1)
        assert not all(
            collect(names[at : at + step], products * len(variants))
            for at in range(0, shoppers, step)
        ), "the memory never filled"

    with running(keep_data=True, **limits):
        seller = shop()
        apps = {name: [shopper(name) for _ in range(devices)] for name in names}
        everyone = list(itertools.chain(*apps.values()))
        read_everything(everyone, 1)
        assert reply(everyone[0], "WATCH hat * * 900") == "ERR full", "the memory isn't full"

        for n, (name, coat) in enumerate(itertools.product(apps, coats)):
            if n % 2:
                assert reply(apps[name][0], f"UNWATCH {tickets[name, coat]}") == "OK"
            else:
                assert seller.ask(f"STOCK {coat} {variants[n // 2]} 4000 4000") == "OK"
                assert seller.ask(f"SOLD {name} {coat} {variants[n // 2]} 0") == "OK"
        assert all(reply(app, "LIST") == "OK 0" for app in everyone)
        assert free_slots() < 50
