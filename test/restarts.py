#!/usr/bin/env python3
"""Restarts the built broker, and has a crowd reconnect at once from the back of the line."""
import random
import time

from harness import Client, expect_silence, run, running, shop, stalled
from reconnecting import expect_first_fifteen, prepare, reconnect

CROWD = 2000


def test_rush():
    prepare(CROWD, variants=500)
    with running(keep_data=True, warm_up="2s") as broker:
        assert shop().ask("STOCK coat M red 3 4500") == "OK"
        # However slow this script is, they've all been sent by the time that the broker looks.
        with stalled(broker):
            crowd = reconnect(reversed(range(CROWD)))
            time.sleep(1.8)
        expect_first_fifteen(crowd)


def test_any_backlog():
    """The line alone decides, whatever order the sign-ins came in, and whatever came with them."""
    prepare(300, variants=0)
    for seed in range(8):
        rng = random.Random(seed)
        with running(keep_data=True, warm_up="1h"):
            for quantity in [0, 3]:
                assert shop().ask(f"STOCK coat M red {quantity} 4500") == "OK"

        with running(keep_data=True, warm_up="1s") as broker:
            with stalled(broker):
                order = rng.sample(range(300), 300)
                split = rng.randrange(300)
                early = reconnect(order[:split])
                silent = [Client() for _ in range(rng.choice([0, 3000]))]
                late = reconnect(order[split:])
                time.sleep(1.2)
            expect_first_fifteen(early | late)
            expect_silence(silent)


if __name__ == "__main__":
    run(test_rush, test_any_backlog)
