#!/usr/bin/env python3
"""Checks how the built server ends when it can't start."""
import os
import subprocess

from callers import PORT, server


def exit_code(*arguments):
    run = subprocess.run([os.environ["PROGRAM"], *arguments], capture_output=True, timeout=30)
    assert b"listening on" not in run.stdout + run.stderr, "it said that it was listening"
    return run.returncode


assert exit_code() == 2, "the wrong code for a missing --listen"
with server():
    assert exit_code("--listen", f"127.0.0.1:{PORT}") == 1, "the wrong code for a port in use"
