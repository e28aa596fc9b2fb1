#!/usr/bin/env python3
"""Fills 64M with notices, and takes nearly every slot. It needs the optimized build."""
import pathlib
import sys

sys.path.append(str(pathlib.Path(__file__).resolve().parent.parent / "test"))
from filling import fill_and_empty
from harness import run


def test_many_shoppers():
    fill_and_empty(shoppers=1600, devices=1, products=1, STET_MEMORY="64M")


def test_many_devices():
    fill_and_empty(shoppers=50, devices=32, products=4, STET_MEMORY="64M")


if __name__ == "__main__":
    run(test_many_shoppers, test_many_devices)
