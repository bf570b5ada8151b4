#!/usr/bin/env python3
"""Plays many games at once against the built server, over real sockets.

Each player knows only the text that its own connection is sent, and shares no code with the
server. Half of the rooms follow the hint. In the rest, players go their own ways, and may lose.
Some deals are fresh, and some hosts are cut off while they wait for their friends. They come
back by their key, or by joining as anyone else would.
"""
import asyncio
import os
import random
import re
import socket
import struct

from callers import PORT, server

ROOMS = int(os.environ.get("ROOMS", 300))  # with chosen seeds
FRESH = 30  # and this many more with fresh ones
NOTES = "Sa Re- Re Ga- Ga Ma Ma+ Pa Dha- Dha Ni- Ni".split()
ORDINALS = ["first", "second", "third"]
seeds, keys = [], []


def response(tuning, note):
    apart = [(NOTES.index(note) - NOTES.index(string)) % 12 for string in tuning]
    return [{0: "shivering", 5: "barely", 7: "barely"}.get(gap, "still") for gap in apart]


def read_strings(sentence):
    moved = {}
    for clause in sentence.split(", "):
        for ordinal in ORDINALS:
            if ordinal in clause or "all three" in clause:
                moved[ordinal] = clause.split()[-1]
    return [moved[ordinal] for ordinal in ORDINALS]


class Player:
    async def connect(self):
        self.reader, self.writer = await asyncio.open_connection("127.0.0.1", PORT)
        self.suspects = [set(NOTES) for _ in range(12)]
        self.heard = {}  # the tuning and what moved, for each minute
        self.plucked = {}  # the note, for each minute in which this player plucked
        self.answers = {}  # how many strings were said to answer, for each of those minutes

    async def drop_and_rejoin(self, is_reset):
        if is_reset:
            linger = struct.pack("ii", 1, 0)
            self.writer.get_extra_info("socket").setsockopt(socket.SOL_SOCKET, socket.SO_LINGER, linger)
        self.writer.close()
        await asyncio.sleep(0.2)  # The server should notice first, but the seat is theirs either way.
        await self.connect()
        self.send(self.way_back)
        assert await self.find("(You are Asha|No room|fits no seat)") == "You are Asha", "a seat was lost"

    async def drop_and_join(self, code):
        self.writer.write_eof()
        await self.reader.read()  # The server has noticed once it hangs up too.
        self.writer.close()
        await self.connect()
        self.send(f"join {code}")
        assert await self.find(r"You are (\w+)") == "Bilal", "a kept seat went before a free one"

    def send(self, line):
        self.writer.write(line.encode() + b"\n")

    async def line(self):
        line = await self.reader.readline()
        assert line, "the server hung up"
        text = line.decode().rstrip("\n")
        if found := re.search("come back with: (.*)", text):
            self.way_back = found[1]
        return text

    async def find(self, pattern):
        while not (found := re.search(pattern, await self.line())):
            pass
        return found[1]

    async def follow_hint(self):
        self.send("hint")
        self.tunings = [(await self.find(r"tune to (.*)\.")).split() for _ in range(2)]
        self.changes_at = 24

    def go_own_way(self, rng):
        """Listens to one side of the ring of fifths and then the other, without agreeing when."""
        start = rng.randrange(12)
        sides = [(0, 2, 4), (7, 9, 4)]
        self.tunings = [[NOTES[(start + 7 * fifths) % 12] for fifths in side] for side in sides]
        self.changes_at = rng.randrange(12, 48)

    def retuning(self, minute, tuning):
        wanted = self.tunings[minute >= self.changes_at]
        return next(((at, wanted[at]) for at in range(3) if tuning[at] != wanted[at]), None)

    async def play(self):
        """Returns whether the game was won."""
        await self.find("(I know these)")
        for position, note in enumerate((await self.line()).split()):
            if note != "?":
                self.suspects[position] = {note}

        while True:
            line = await self.line()
            if entry := re.match(r"5\.(\d\d), (?!I retuned)(.*)\. +\[note (\d+); (.*)\]", line):
                tuning, moved = entry[4].split(), read_strings(entry[2])
                self.heard[int(entry[1])] = (tuning, moved)
                if moved != ["still"] * 3:
                    doubt = self.suspects[int(entry[3]) - 1]
                    doubt &= {note for note in NOTES if response(tuning, note) == moved}
            elif count := re.search(r"far away (\w+) strings? answered", line):
                self.answers[max(self.plucked)] = 0 if count[1] == "no" else int(count[1])
            elif turn := re.match(r"> 5\.(\d\d).* is (\S+)\. Your strings are (.*)\.", line):
                if change := self.retuning(int(turn[1]), turn[3].split()):
                    self.send(f"retune {change[0] + 1} {change[1]}")
                else:
                    self.plucked[int(turn[1])] = turn[2]
                    self.send("pluck")
            elif line.startswith("6.00, sunrise"):
                self.send("write " + " ".join(min(doubt) for doubt in self.suspects))
                self.melody = []
                while not (verdict := re.search("You all win|slips away", line := await self.line())):
                    if line.startswith("The melody "):
                        self.melody += line.split()[2:]
                self.seed = int(await self.find(r", from seed (\d+)"))
                return verdict[0] == "You all win"


async def play_room(number):
    players = [Player() for _ in range(2 + number % 3)]
    follows_hint, rng = number % 2 == 0, random.Random(number)
    for player in players:
        await player.connect()
        if follows_hint:
            await player.follow_hint()
        else:
            player.go_own_way(rng)
    is_fresh = number >= ROOMS
    players[0].send(f"host {len(players)} {'' if is_fresh else number}")
    code = await players[0].find(r"by typing: join (\w+)")
    if number % 5 < 2:
        await players[0].drop_and_rejoin(is_reset=number % 5 == 0)
    elif number % 5 == 2:
        await players[0].drop_and_join(code)
    for guest in players[1:]:
        guest.send(f"join {code}")

    verdicts = await asyncio.gather(*(player.play() for player in players))

    seed = players[0].seed
    assert is_fresh or seed == number, f"seed {number} was dealt as {seed}"
    seeds.append(seed)
    keys.extend(player.way_back.split()[2] for player in players)

    plucked = {minute: note for player in players for minute, note in player.plucked.items()}
    for player in players:
        player.writer.close()
        for minute, (tuning, moved) in player.heard.items():
            truth = response(tuning, plucked[minute]) if minute in plucked else ["still"] * 3
            assert moved == truth, f"seed {seed}: the strings lied at 5.{minute:02}"
        for minute, note in player.plucked.items():
            friends = [response(each.heard[minute][0], note) for each in players if each is not player]
            truth = sum(3 - moved.count("still") for moved in friends)
            assert player.answers[minute] == truth, f"seed {seed}: the count lied at 5.{minute:02}"
        if follows_hint:
            assert player.suspects == [{note} for note in player.melody], f"seed {seed}: in doubt"

    all_right = all([min(doubt) for doubt in each.suspects] == each.melody for each in players)
    assert verdicts == [all_right] * len(players), f"seed {seed}: the wrong verdict"
    return all_right


async def play_rooms():
    wins = await asyncio.wait_for(asyncio.gather(*map(play_room, range(ROOMS + FRESH))), 120)
    assert len(set(seeds)) == len(seeds), "a fresh seed was repeated"
    assert len(set(keys)) == len(keys) and min(map(len, keys)) == 32, "a key is repeated or short"
    print(f"with the hint {sum(wins[::2])} won, and without it {sum(wins[1::2])}, of {len(wins) // 2} each")


with server():
    asyncio.run(play_rooms())
