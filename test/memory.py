#!/usr/bin/env python3
"""Checks that a small server seats everyone that it lets in, and cuts nobody off."""
import pathlib
import re
import time

from callers import FRIEND, Caller, fill_the_house, is_kept, open_room, pause_a_game, server

TO_SUNRISE = "host 4\nstandin\n" + "pluck\n" * 15
WRITE = "write" + " Sa" * 12
FOR_LONG_REPLIES = "n\n" * 10_000
FOR_SHORT_REPLIES = "x\n" * 100_000


def finish_quartets(count):
    for _ in range(count):
        caller = Caller(FRIEND)
        caller.send(f"{TO_SUNRISE}{WRITE}\nquit\n")
        assert "It was in raga" in caller.reader.read(), "a game had no last page"
        caller.close()


def finish_duet(friends):
    for minute in range(60):
        friends[minute % 12 // 6].ask("pluck", "I plucked")
    for friend in friends:
        friend.ask(WRITE, "You wrote")
    for friend in friends:
        friend.ask("", "It was in raga")


def finished_games_keep_nobody_out():
    way_back = pause_a_game()
    finish_quartets(2600)
    Caller(FRIEND).ask("practice", r"You are Pupil, in room \w+")
    assert is_kept(way_back), "finished games pushed out a paused one"


def a_crowd_after_many_games_cuts_off_nobody():
    friends = [Caller(FRIEND), Caller(FRIEND)]
    open_room(friends, "2 42")
    finish_quartets(2200)
    crowd = fill_the_house(FRIEND, TO_SUNRISE + FOR_LONG_REPLIES)
    finish_duet(friends)
    assert crowd


def the_fullest_house_works(lines):
    """Keeps all the rooms and callers that the server allows, each as large as it can be."""
    way_back, friends = pause_a_game(), [Caller(FRIEND), Caller(FRIEND)]
    open_room(friends, "2 42")
    regular = Caller(FRIEND)
    regular.ask("help", "hang up")
    finish_quartets(2100)
    crowd = fill_the_house(FRIEND, TO_SUNRISE + lines)
    crowd += [Caller(FRIEND) for _ in range(1000)]  # These are turned away, and don't hang up.
    deadline = time.monotonic() + 2  # The crowd's buffers are filling meanwhile.
    while time.monotonic() < deadline:
        regular.ask(TO_SUNRISE + WRITE, "It was in raga")
    finish_duet(friends)
    regular.ask(way_back, "You are Asha")
    for caller in crowd:
        caller.close()
    regular.ask("pluck", "I plucked")


def expect_room_to_spare(process, megabytes):
    """Past three quarters of its memory, it's luck whether the server has to stop a connection."""
    status = pathlib.Path(f"/proc/{process.pid}/status")
    if status.exists():  # Only Linux has it.
        kilobytes = dict(re.findall(r"(\w+):\s+(\d+) kB", status.read_text()))
        peak = (int(kilobytes["VmHWM"]) - int(kilobytes["RssFile"])) / 1024  # Code doesn't count.
        assert peak <= megabytes * 3 / 4, f"it used {peak:.1f} of its {megabytes} MB"


def try_the_fullest_house(megabytes, lines):
    with server(STET_MEMORY=f"{megabytes}M") as process:
        the_fullest_house_works(lines)
        expect_room_to_spare(process, megabytes)


if __name__ == "__main__":
    with server(STET_MEMORY="16M"):
        finished_games_keep_nobody_out()
    with server(STET_MEMORY="32M"):
        a_crowd_after_many_games_cuts_off_nobody()
    for megabytes in [16, 64]:  # slow/sizes.py tries more.
        for lines in [FOR_LONG_REPLIES, FOR_SHORT_REPLIES]:
            try_the_fullest_house(megabytes, lines)
