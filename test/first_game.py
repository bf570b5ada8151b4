#!/usr/bin/env python3
"""Checks that the game in README.md goes as it's shown, but for its code and key."""
import pathlib
import re

from callers import FRIEND, Caller, server

TYPED = ["practice 5", "retune 1 Sa", "retune 2 Re", "retune 3 Ga"] + ["pluck"] * 12
TYPED += ["write Ma Pa Dha Ni Sa Re"]


def without_code_and_key(text):
    code, key = re.search(r"rejoin (\w+) (\w+)", text).groups()
    return text.replace(code, "CODE").replace(key, "KEY")


readme = (pathlib.Path(__file__).parent.parent / "README.md").read_text(encoding="utf-8")
example = without_code_and_key(readme.split("In another terminal")[1].split("\n## ")[0])
assert re.findall("`(.*?)`", example)[1:] == list(dict.fromkeys(TYPED)), "it says to type other lines"
shown = "".join(re.findall("^    (.*\n(?:\n(?=    ))?)", example, re.M))

with server():
    pupil = Caller(FRIEND)
    pupil.ask("", "for the commands")
    pupil.send("\n".join(TYPED) + "\nquit\n")
    sent = without_code_and_key(pupil.reader.read())
    pupil.close()

assert re.fullmatch("(?:.*\n)+".join(map(re.escape, re.split("(?:…\n)+", shown))), sent), sent
