#!/usr/bin/env python3
"""Checks what a stranger or a crowd can do to friends, at the built server's real limits."""
import contextlib
import itertools
import os
import random
import re
import resource
import socket
import subprocess
import sys
import tempfile

PORT = int(os.environ["PORT"])
FRIEND, STRANGER = "127.0.0.1", "127.0.0.2"


@contextlib.contextmanager
def server(**settings):
    """Whatever callers do meanwhile, no connection may be stopped by a panic or for lack of memory."""
    command, env = [os.environ["PROGRAM"], "--listen", f"127.0.0.1:{PORT}"], os.environ | settings
    with tempfile.TemporaryFile("w+") as log:
        with subprocess.Popen(command, stdout=subprocess.PIPE, stderr=log, env=env) as process:
            try:
                assert process.stdout.readline().startswith(b"listening on"), "it didn't start"
                yield
            finally:
                process.terminate()
                process.wait()
                log.seek(0)
                trouble = re.search(".*(task stopped|memory is short).*", log.read())
                assert not trouble, trouble[0]
    assert process.returncode == 0, "the server didn't stop cleanly"


class Caller:
    def __init__(self, address):
        self.socket = socket.create_connection(("127.0.0.1", PORT), 30, (address, 0))
        self.reader = self.socket.makefile()

    def ask(self, line, pattern):
        """Sends a line, and returns what the pattern matches in the first line back that fits it."""
        self.socket.sendall(f"{line}\n".encode())
        for reply in self.reader:
            if found := re.search(pattern, reply):
                return found[0]
        raise AssertionError(f"the server hung up after {line!r}")

    def enter(self, line):
        """Returns the code of the room, and the line that gets the seat back."""
        way_back = self.ask(line, r"rejoin \w+ \w+")
        return way_back.split()[1], way_back

    def hang_up(self):
        """Returns once the server has noticed."""
        self.socket.shutdown(socket.SHUT_WR)
        self.reader.read()
        self.reader.close()
        self.socket.close()


def pause_a_game():
    """Returns the line that gets its host back in."""
    host, guest = Caller(FRIEND), Caller(FRIEND)
    code, way_back = host.enter("host 2")
    guest.enter(f"join {code}")
    host.hang_up()
    guest.hang_up()
    return way_back


def is_kept(way_back):
    return Caller(FRIEND).ask(way_back, "You are Asha|No room") == "You are Asha"


def practice_rounds_push_out_no_game(address):
    way_back, pupil = pause_a_game(), Caller(address)
    for _ in range(2500):
        pupil.ask("practice\nleave", "You step out")
    assert is_kept(way_back), "practice rounds pushed out a game"


def abandoned_games_push_out_no_others():
    way_back, one, other = pause_a_game(), Caller(STRANGER), Caller(STRANGER)
    for _ in range(2500):
        code, _ = one.enter("host 2")
        other.enter(f"join {code}")
        one.ask("leave", "You step out")
        other.ask("leave", "You step out")
    assert is_kept(way_back), "a stranger's games pushed out the friends'"


def host_and_hang_up(address):
    host = Caller(address)
    code, _ = host.enter("host 2")
    host.hang_up()
    return code


def guessing_wins_no_seat():
    """Learns what codes look like, and tries eight million on 1,500 rooms that have a free seat."""
    examples = [host_and_hang_up(STRANGER) for _ in range(300)]
    letters = [sorted(set(column)) for column in zip(*examples)]
    endings = ["".join(ending) for ending in itertools.product(*letters[-4:])]
    for _ in range(1500):
        host_and_hang_up(FRIEND)

    guesser, refusals = Caller(STRANGER), "No room has that code.\n" * len(endings)
    guesser.ask("", "for the commands")
    for _ in range(8_000_000 // len(endings)):
        start = "join " + "".join(map(random.choice, letters[:-4]))
        guesser.socket.sendall((start + f"\n{start}".join(endings) + "\n").encode())
        assert guesser.reader.read(len(refusals)) == refusals, "a stranger guessed a room's code"


def let_in():
    """Returns a new caller, or None if the house is full."""
    caller = Caller(STRANGER)
    return None if caller.ask("", "for the commands|is full") == "is full" else caller


def everyone_let_in_reaches_sunrise():
    players = []
    while all(quartet := [let_in() for _ in range(4)]):
        code, _ = quartet[0].enter("host 4")
        for guest in quartet[1:]:
            guest.enter(f"join {code}")
        for minute in range(60):
            quartet[minute % 12 // 3].ask("pluck", "I plucked")
        players += quartet

    assert len(players) >= 100, "the house is too small"
    for player in players:
        player.ask("notebook", "6.00, sunrise")


def callers_who_never_read_cut_off_nobody():
    """These hold the most that a connection can: a whole notebook, and full buffers both ways."""
    pupil, hoarders = Caller(FRIEND), []
    pupil.enter("practice")
    while hoarder := let_in():
        hoarder.socket.setsockopt(socket.SOL_SOCKET, socket.SO_RCVBUF, 4096)
        hoarder.socket.sendall(b"practice\n" + b"p\n" * 15 + b"n\n" * 10_000)
        hoarders.append(hoarder)
    for _ in range(15):
        pupil.ask("pluck", "I plucked")


try:
    socket.create_server((STRANGER, 0)).close()
except OSError:
    with open(os.environ["SKIP_FILE"], "w") as reason:
        reason.write("this machine has only one loopback address")
    sys.exit()

_, most_files = resource.getrlimit(resource.RLIMIT_NOFILE)
resource.setrlimit(resource.RLIMIT_NOFILE, (min(most_files, 8192), most_files))

for address in [STRANGER, FRIEND]:
    with server():
        practice_rounds_push_out_no_game(address)
with server():
    abandoned_games_push_out_no_others()
with server():
    guessing_wins_no_seat()
for crowd in [callers_who_never_read_cut_off_nobody, everyone_let_in_reaches_sunrise]:
    with server(STET_MEMORY="64M"):
        crowd()
