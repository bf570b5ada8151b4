#!/usr/bin/env python3
"""Checks that a small server seats everyone that it lets in, and cuts nobody off."""
import socket

from callers import FRIEND, Caller, is_kept, let_in, pause_a_game, server

TO_SUNRISE = "host 4\nstandin\n" + "pluck\n" * 15
WRITE = "write" + " Sa" * 12


def finish_quartets(count):
    for _ in range(count):
        caller = Caller(FRIEND)
        caller.ask(f"{TO_SUNRISE}{WRITE}\nquit", "It was in raga")
        caller.hang_up()


def begin_duet():
    friends = [Caller(FRIEND), Caller(FRIEND)]
    code, _ = friends[0].enter("host 2 42")
    friends[1].enter(f"join {code}")
    return friends


def finish_duet(friends):
    for minute in range(60):
        friends[minute % 12 // 6].ask("pluck", "I plucked")
    for friend in friends:
        friend.ask(WRITE, "You wrote")
    for friend in friends:
        friend.ask("", "It was in raga")


def fill_the_house(lines):
    """Returns as many callers as are let in, who have sent these lines and read no reply."""
    crowd = []
    while caller := let_in(FRIEND):
        caller.socket.setsockopt(socket.SOL_SOCKET, socket.SO_RCVBUF, 4096)
        caller.socket.sendall(lines.encode())
        crowd.append(caller)
    return crowd


def finished_games_keep_nobody_out():
    way_back = pause_a_game()
    finish_quartets(2600)
    Caller(FRIEND).ask("practice", r"You are Pupil, in room \w+")
    assert is_kept(way_back), "finished games pushed out a paused one"


def a_crowd_after_many_games_cuts_off_nobody():
    friends = begin_duet()
    finish_quartets(2200)
    crowd = fill_the_house(TO_SUNRISE + "n\n" * 10_000)
    finish_duet(friends)
    assert crowd


with server(STET_MEMORY="16M"):
    finished_games_keep_nobody_out()
with server(STET_MEMORY="32M"):
    a_crowd_after_many_games_cuts_off_nobody()
