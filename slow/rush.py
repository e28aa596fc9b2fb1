#!/usr/bin/env python3
"""Has 14,000 shoppers reconnect at once after a restart. It needs 19,000 file descriptors."""
import pathlib
import sys

sys.path.append(str(pathlib.Path(__file__).resolve().parent.parent / "test"))
from harness import run, running, shop
from reconnecting import expect_first_fifteen, prepare, reconnect


def test_full_rush():
    prepare(14_000, variants=999)
    with running(keep_data=True, warm_up="10s"):
        assert shop().ask("STOCK coat M red 3 4500") == "OK"
        expect_first_fifteen(reconnect(reversed(range(14_000))))


if __name__ == "__main__":
    run(test_full_rush)
