#!/usr/bin/env python3
# Finishes 600 reels by following hints, and then times the save. It takes over a minute.
#
#     stet build && PROGRAM=tmp/main slow/many_reels.py
import os
import subprocess
import tempfile
import time


def ask(game, typed, awaited):
    print(typed, file=game.stdin, flush=True)
    return next(line for line in game.stdout if line.startswith(awaited))


def sitting(save):
    command = [os.environ["PROGRAM"], "--save", save]
    return subprocess.Popen(command, stdin=subprocess.PIPE, stdout=subprocess.PIPE, text=True)


with tempfile.TemporaryDirectory() as folder:
    with sitting(f"{folder}/save") as game:
        for town in range(100):
            for reel in range(1, 7):
                typed = f"town {town}\nreel {reel}"
                while typed:
                    typed = ask(game, f"{typed}\nhint", "The prompter").partition(":")[2].strip()

    start = time.monotonic()
    with sitting(f"{folder}/save") as game:
        ask(game, "restart", "Move 0.")
        opened = time.monotonic()
        for _ in range(100):
            ask(game, "m", "Move ")
        each_move = (time.monotonic() - opened) / 100
        assert ask(game, "town 0\nscores", "Finished").startswith("Finished 6 of 6")

print(f"{opened - start:.2f} s to open, and {1000 * each_move:.0f} ms a move")
assert opened - start < 1 and each_move < 0.05
