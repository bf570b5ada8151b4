#!/usr/bin/env python3
"""Tries test/memory.py's fullest house at more sizes, and with the greediest callers that we know.

It takes over a minute. After stet build, run:
    PROGRAM=tmp/main PORT=7000 slow/sizes.py
"""
import pathlib
import sys

sys.path.insert(0, str(pathlib.Path(__file__).parent.parent / "test"))
from memory import FOR_LONG_REPLIES, FOR_SHORT_REPLIES, try_the_fullest_house

TO_GROW_THE_INPUT_BUFFER = (" " * 250 + "\n") * 2000

for megabytes in [16, 24, 40, 63, 64, 128]:
    for lines in [FOR_LONG_REPLIES, FOR_SHORT_REPLIES, TO_GROW_THE_INPUT_BUFFER + FOR_LONG_REPLIES * 6]:
        try_the_fullest_house(megabytes, lines)
    print(f"{megabytes} MB passed")
