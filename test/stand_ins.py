#!/usr/bin/env python3
"""Plays games against the built server, in which players drop and stand-ins come and go at random.

Everyone follows the hint, and writes what their own notebook settles. Players choose among all the
retunings that the hint allows, and not just the one that a stand-in would make. The script keeps
its own count of whose turn it is and who took it, and shares no code with the server.
Players also give names at random, many of which clash.
"""
import concurrent.futures
import os
import random
import re

from callers import FRIEND, Caller, server

GAMES = int(os.environ.get("GAMES", 300))
NOTES = "Sa Re- Re Ga- Ga Ma Ma+ Pa Dha- Dha Ni- Ni".split()
NAMES = ["Asha", "Bilal", "Chitra", "Dev"]
GIVEN = ["Priya", "PRIYA", "Chandrasekar", "Q", "Asha", "bilal"]
WANTED = {0: ["Sa", "Re", "Ga"], 2: ["Re-", "Ga-", "Ma"]}


class Player(Caller):
    def __init__(self, line):
        super().__init__(FRIEND)
        self.way_back = re.search(r"rejoin \w+ \w+", self.whole_reply(line))[0]

    def whole_reply(self, line):
        """Returns all that's sent up to the end of the reply, which a mistyped line marks."""
        self.send(f"{line}\nhello\n")
        text = ""
        for reply in self.reader:
            if reply.startswith("That isn't a command"):
                return text
            text += reply
        raise AssertionError(f"the server hung up after {line!r}")

    def follow_hint(self, minute, rng):
        prompts = re.findall(r"> 5\.(\d\d), your turn.* strings are (.*)\.", self.whole_reply("notebook"))
        assert int(prompts[-1][0]) == minute, "the game isn't waiting where it should"
        tuning, wanted = prompts[-1][1].split(), WANTED.get(minute // 12, [])
        missing = [note for note in wanted if note not in tuning]
        spare = [at for at, note in enumerate(tuning) if note not in wanted or tuning.count(note) > 1]
        self.whole_reply(f"retune {rng.choice(spare) + 1} {rng.choice(missing)}" if missing else "pluck")

    def write(self):
        book = self.whole_reply("notebook")
        dealt = re.search("I know these:\n(.*)", book)[1].split()
        suspects = [NOTES if note == "?" else [note] for note in dealt]
        for sentence, place, tuning in re.findall(r"5\.\d\d, (.*(?:shiver|barely).*)\. +\[note (\d+); (.*)\]", book):
            at = int(place) - 1
            suspects[at] = [note for note in suspects[at] if fits(sentence, tuning.split(), note)]
        assert all(len(notes) == 1 for notes in suspects), "a note is in doubt"
        self.whole_reply("write " + " ".join(notes[0] for notes in suspects))


def fits(sentence, tuning, note):
    for ordinal, string in zip(["first", "second", "third"], tuning):
        clause = next(each for each in sentence.split(", ") if ordinal in each or "all three" in each)
        gap = (NOTES.index(note) - NOTES.index(string)) % 12
        if not clause.endswith({0: "shivering", 5: "barely", 7: "barely"}.get(gap, "still")):
            return False
    return True


def signatures(size, given):
    names = [given.get(at, NAMES[at]) for at in range(size)]
    lowered = [name.lower() for name in names]
    return [
        f"{name} ({NAMES[at]})" if at in given and lowered.count(name.lower()) > 1 else name
        for at, name in enumerate(names)
    ]


def play_game(seed):
    rng, size = random.Random(seed), 2 + seed % 3
    here = {0: Player(f"host {size} {seed}")}
    for seat in range(1, rng.randint(1, size)):
        here[seat] = Player(f"join {here[0].way_back.split()[1]}")
    keys = {seat: player.way_back for seat, player in here.items()}
    has_begun, stand_ins, minute, turns, writers = len(here) == size, set(), 0, [0] * size, {}
    given, naming = {}, random.Random(f"names {seed}")

    while len(writers) < size:
        seat, chance = rng.choice(list(keys)), rng.random()
        owner = minute % 12 * size // 12
        if seat in here and naming.random() < 0.02:
            given[seat] = naming.choice(GIVEN)
            assert f"You are {given[seat]}.\n" in here[seat].whole_reply(f"name {given[seat]}")
        if seat not in here:
            if chance < 0.3:
                here[seat] = Player(keys[seat])
                stand_ins.discard(seat)
        elif chance < 0.15:
            here.pop(seat).hang_up()
        elif chance < 0.35:
            called = set(range(size)) - set(here) - stand_ins
            assert ("no seat for a stand-in" in here[seat].whole_reply("standin")) == (not called)
            has_begun, stand_ins = True, stand_ins | called
        elif minute == 60:
            here[seat].write()
            writers[seat] = "{}"
        elif has_begun and owner in here:
            here[owner].follow_hint(minute, rng)
            minute += 1

        while minute < 60 and (owner := minute % 12 * size // 12) in stand_ins:
            turns[owner] += 1
            minute += 1
        if minute == 60:
            writers = {at: "{}'s stand-in" for at in stand_ins} | writers

    for player in here.values():
        player.hang_up()
    pages = set()
    for seat, key in keys.items():
        reader = Player(key)
        arrival, page = reader.whole_reply(key).split("The sun is up")
        reader.hang_up()
        assert arrival.startswith(f"You are {given.get(seat, NAMES[seat])}, in room"), f"seed {seed}"
        pages.add(page)
    assert len(pages) == 1, f"seed {seed}: the last pages differ"
    names = signatures(size, given)
    assert len({name.lower() for name in names}) == size
    assert "You all win." in page, f"seed {seed}: the hint lost"
    headings = [writers[at].format(name) for at, name in enumerate(names)]
    assert re.findall("^(.*) wrote ", page, re.M) == headings * max(1, page.count("\nNotes ")), f"seed {seed}"
    assert max(map(len, page.splitlines())) <= 80, f"seed {seed}: the page is too wide"
    credits = [(str(count), names[at]) for at, count in enumerate(turns) if count]
    assert re.findall(r"A stand-in played (\d+) of (.*)'s turns\.", page) == credits, f"seed {seed}"
    return sum(turns)


with server(), concurrent.futures.ThreadPoolExecutor(20) as pool:
    played = sum(pool.map(play_game, range(GAMES)))
print(f"{GAMES} games were won, and stand-ins took {played} of their {60 * GAMES} turns")
