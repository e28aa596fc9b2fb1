#!/usr/bin/env python3
"""Fills the memory with a few shoppers' notices, and has each open 32 connections."""
import pathlib
import sys

sys.path.append(str(pathlib.Path(__file__).resolve().parent.parent / "test"))
from filling import fill_and_empty
from harness import run


def test_many_devices():
    fill_and_empty(shoppers=50, devices=32, products=4)


if __name__ == "__main__":
    run(test_many_devices)
