#!/usr/bin/env python3
"""Runs the built broker with little memory, and has it owe more notices than fit."""
from filling import fill_and_empty, hoard_watches
from harness import run


def test_long_names():
    """The broker leaves a share of its memory for what it doesn't count. The unoptimized build
    needs about 7 MB more of that, for its code and its larger stacks, and 64M hasn't that to spare.
    So this has a larger memory, with as many slots. slow/least_memory.py has the 64M."""
    fill_and_empty(
        shoppers=1600,
        devices=1,
        products=1,
        head_start=hoard_watches,
        STET_MEMORY="160M",
        max_files=2270,  # which leaves 1,637 slots
    )


if __name__ == "__main__":
    run(test_long_names)
