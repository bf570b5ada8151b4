#!/usr/bin/env python3
"""Checks what a stranger or a crowd can do to friends, at the built server's real limits."""
import itertools
import os
import random
import socket
import sys

from callers import FRIEND, STRANGER, Caller, fill_the_house, is_kept, let_in, open_room, pause_a_game, server


def practice_rounds_push_out_no_game(address):
    way_back, pupil = pause_a_game(), Caller(address)
    for _ in range(2500):
        pupil.ask("practice\nleave", "You step out")
    assert is_kept(way_back), "practice rounds pushed out a game"


def abandoned_games_push_out_no_others():
    way_back, one, other = pause_a_game(), Caller(STRANGER), Caller(STRANGER)
    for _ in range(2500):
        open_room([one, other], "2")
        one.ask("leave", "You step out")
        other.ask("leave", "You step out")
    assert is_kept(way_back), "a stranger's games pushed out the friends'"


def host_and_hang_up(address):
    host = Caller(address)
    code, _ = host.enter("host 2")
    host.hang_up()
    return code


def guessing_wins_no_seat():
    """Learns what codes look like, and tries eight million on 1,500 rooms that have a free seat."""
    examples = [host_and_hang_up(STRANGER) for _ in range(300)]
    letters = [sorted(set(column)) for column in zip(*examples)]
    endings = ["".join(ending) for ending in itertools.product(*letters[-4:])]
    for _ in range(1500):
        host_and_hang_up(FRIEND)

    guesser, refusals = Caller(STRANGER), "No room has that code.\n" * len(endings)
    guesser.ask("", "for the commands")
    for _ in range(8_000_000 // len(endings)):
        start = "join " + "".join(map(random.choice, letters[:-4]))
        guesser.send(start + f"\n{start}".join(endings) + "\n")
        assert guesser.reader.read(len(refusals)) == refusals, "a stranger guessed a room's code"


def everyone_let_in_reaches_sunrise():
    players = []
    while all(quartet := [let_in(STRANGER) for _ in range(4)]):
        open_room(quartet, "4")
        for minute in range(60):
            quartet[minute % 12 // 3].ask("pluck", "I plucked")
        players += quartet

    assert len(players) >= 100, "the house is too small"
    for player in players:
        player.ask("notebook", "6.00, sunrise")


def callers_who_never_read_cut_off_nobody():
    """These ask for a practice notebook over and over. memory.py has callers who hold more."""
    pupil = Caller(FRIEND)
    pupil.enter("practice")
    crowd = fill_the_house(STRANGER, "practice\n" + "p\n" * 15 + "n\n" * 10_000)
    for _ in range(15):
        pupil.ask("pluck", "I plucked")
    assert crowd


try:
    socket.create_server((STRANGER, 0)).close()
except OSError:
    with open(os.environ["SKIP_FILE"], "w") as reason:
        reason.write("this machine has only one loopback address")
    sys.exit()

for address in [STRANGER, FRIEND]:
    with server():
        practice_rounds_push_out_no_game(address)
with server():
    abandoned_games_push_out_no_others()
with server():
    guessing_wins_no_seat()
for crowd in [callers_who_never_read_cut_off_nobody, everyone_let_in_reaches_sunrise]:
    with server(STET_MEMORY="64M"):
        crowd()
