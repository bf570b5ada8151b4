#!/usr/bin/env python3
"""Checks that a machine that stops answering is cut off within three minutes, and no other is.

It takes over three real minutes, and needs Linux. After stet build, run:
    PROGRAM=tmp/main PORT=7000 slow/silence.py
"""
import concurrent.futures
import ctypes
import pathlib
import socket
import struct
import sys
import time

sys.path.insert(0, str(pathlib.Path(__file__).parent.parent / "test"))
from callers import FRIEND, Caller, server

LIMIT = 180
SO_ATTACH_FILTER = 26
DISCARD_ALL = ctypes.create_string_buffer(struct.pack("HBBI", 6, 0, 0, 0))  # BPF for "return 0"


def go_silent(caller):
    """Has the caller's machine discard every packet. Returns when friends have to know by."""
    program = struct.pack("HP", 1, ctypes.addressof(DISCARD_ALL))
    caller.socket.setsockopt(socket.SOL_SOCKET, SO_ATTACH_FILTER, program)
    return time.monotonic() + LIMIT


def sit_down(players=2):
    """Returns Asha, Bilal, and the line that gets his seat back."""
    asha, bilal = Caller(FRIEND), Caller(FRIEND)
    code, _ = asha.enter(f"host {players} 42")
    _, way_back = bilal.enter(f"join {code}")
    time.sleep(1)  # By now their machines have acknowledged all that they were sent.
    return asha, bilal, way_back


def expect_news_of_drop(asha, deadline):
    asha.socket.settimeout(deadline - time.monotonic())
    asha.ask("", "Bilal has stepped out, and their seat is kept.")


def silent_in_the_game(plucks):
    asha, bilal, way_back = sit_down()
    deadline = go_silent(bilal)
    asha.socket.sendall(b"pluck\n" * plucks)
    expect_news_of_drop(asha, deadline)
    asha.ask("standin", "A stand-in is playing for Bilal.")
    Caller(FRIEND).ask(way_back, "You are Bilal")


def expect_both_connected(asha, bilal):
    for player in [asha, bilal]:
        assert player.ask("standin", "stepped out|no seat") == "no seat", "a player was cut off"


def thinking():
    asha, bilal, _ = sit_down()
    time.sleep(LIMIT + 10)
    expect_both_connected(asha, bilal)


cases = [(silent_in_the_game, 6), (silent_in_the_game, 0), (thinking,)]

with server(), concurrent.futures.ThreadPoolExecutor(len(cases)) as pool:
    errors = [run.exception() for run in [pool.submit(*case) for case in cases]]
for (check, *arguments), error in zip(cases, errors):
    print(check.__name__, arguments, repr(error) if error else "passed")
sys.exit(any(errors))
