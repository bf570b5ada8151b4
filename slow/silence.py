#!/usr/bin/env python3
"""Checks that a machine that stops answering is cut off within three minutes, and no other is.

It takes over three real minutes, and needs Linux. After stet build, run:
    PROGRAM=tmp/main PORT=7000 slow/silence.py
"""
import concurrent.futures
import ctypes
import pathlib
import socket
import struct
import sys
import time

sys.path.insert(0, str(pathlib.Path(__file__).parent.parent / "test"))
from callers import FRIEND, Caller, open_room, server

LIMIT = 180
SO_ATTACH_FILTER, SO_DETACH_FILTER = 26, 27
DISCARD_ALL = ctypes.create_string_buffer(struct.pack("HBBI", 6, 0, 0, 0))  # BPF for "return 0"


def go_silent(caller):
    """Has the caller's machine discard every packet. Returns when friends have to know by."""
    program = struct.pack("HP", 1, ctypes.addressof(DISCARD_ALL))
    caller.socket.setsockopt(socket.SOL_SOCKET, SO_ATTACH_FILTER, program)
    return time.monotonic() + LIMIT


def sit_down(players=2):
    """Returns Asha, Bilal, and the line that gets his seat back."""
    asha, bilal = Caller(FRIEND), Caller(FRIEND)
    _, way_back = open_room([asha, bilal], f"{players} 42")
    time.sleep(1)  # By now their machines have acknowledged all that they were sent.
    return asha, bilal, way_back


def expect_news_of_drop(asha, deadline):
    asha.socket.settimeout(deadline - time.monotonic())
    asha.ask("", "Bilal has stepped out, and their seat is kept.")


def silent_in_the_game(plucks):
    asha, bilal, way_back = sit_down()
    deadline = go_silent(bilal)
    asha.send("pluck\n" * plucks)
    expect_news_of_drop(asha, deadline)
    asha.ask("standin", "A stand-in is playing for Bilal.")
    Caller(FRIEND).ask(way_back, "You are Bilal")


def sent_news_while_silent(delay):
    """Whenever it comes, news for a silent machine mustn't put off the time when it's cut off."""
    asha, bilal, _ = sit_down()
    deadline = go_silent(bilal)
    time.sleep(delay)
    asha.send("pluck\n")
    expect_news_of_drop(asha, deadline)


def silent_before_the_game(has_newcomer):
    asha, bilal, way_back = sit_down(players=4)
    deadline, newcomer = go_silent(bilal), Caller(FRIEND)
    if has_newcomer:
        newcomer.enter(f"join {way_back.split()[1]}")
    expect_news_of_drop(asha, deadline)


def silent_after_sending(text, times):
    """The server is left partway through reading a line, or through writing replies."""
    asha, bilal, _ = sit_down()
    bilal.send(text * times)
    time.sleep(1)
    deadline = go_silent(bilal)
    asha.send("pluck\n")
    expect_news_of_drop(asha, deadline)


def expect_both_connected(asha, bilal):
    for player in [asha, bilal]:
        assert player.ask("standin", "stepped out|no seat") == "no seat", "a player was cut off"


def thinking():
    asha, bilal, _ = sit_down()
    time.sleep(LIMIT + 10)
    expect_both_connected(asha, bilal)


def short_outage(delay, plucks):
    asha, bilal, _ = sit_down()
    time.sleep(delay)
    go_silent(bilal)
    asha.send("pluck\n" * plucks)
    time.sleep(10)
    bilal.socket.setsockopt(socket.SOL_SOCKET, SO_DETACH_FILTER, 0)
    time.sleep(LIMIT - delay)
    expect_both_connected(asha, bilal)


cases = [(silent_in_the_game, 6), (silent_in_the_game, 0), (thinking,)]
cases += [(sent_news_while_silent, delay) for delay in range(8, 170, 10)]
cases += [(silent_before_the_game, has_newcomer) for has_newcomer in [False, True]]
cases += [(silent_after_sending, text, times) for text in ["p", "rules\n"] for times in [1, 150, 1000]]
cases += [(short_outage, delay, plucks) for delay in range(0, 120, 7) for plucks in [0, 6]]

with server(), concurrent.futures.ThreadPoolExecutor(len(cases)) as pool:
    errors = [run.exception() for run in [pool.submit(*case) for case in cases]]
for (check, *arguments), error in zip(cases, errors):
    print(check.__name__, arguments, repr(error) if error else "passed")
sys.exit(any(errors))
