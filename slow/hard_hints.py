#!/usr/bin/env python3
# Times the slowest hints that were found in thousands of wanderings, and two after very long films.
# It isn't in test/, since other tests would be using the machine.
#
#     stet build && PROGRAM=tmp/main slow/hard_hints.py
import os
import subprocess
import time

for town, reel, moves in [
    (1715, 6, "4w 4n 4w f e s f 3w f 2e 3s f 4w f e 4s 6e 2n 4w 2n 4e"),
    (1727, 6, "2s 2w 2s 2w 2n 2w f 2s 2e 2n 2e 2n 2w f e m e 2s 2e 2s 4w"),
    (1877, 6, "2w 2n 2w 4n 2e f 3s f n 2e 2n f w 4s 2e 2s 6w 2s 2e f n 2e 2n 2w 4n"),
    (2771, 6, "2n w f 12e 6n 2e 2s 4e 2s"),
    (1, 6, "99m " * 10_000),
    (1, 6, "f " * 1_000_000),
]:
    command = [os.environ["PROGRAM"], "--town", str(town), "--reel", str(reel)]
    with subprocess.Popen(command, stdin=subprocess.PIPE, stdout=subprocess.PIPE, text=True) as game:
        answers = set()
        for typed in [f"{moves}\nhint", "hint"]:
            start = time.monotonic()
            print(typed, file=game.stdin, flush=True)
            answers.add(next(line for line in game.stdout if line.startswith("The prompter")))
            taken = time.monotonic() - start
            print(f"town {town}, reel {reel}: {taken:.1f} s")
            assert taken < 10

        assert len(answers) == 1
