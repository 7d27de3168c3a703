#!/usr/bin/env python3
# Whatever the game's standard streams are joined to, it never waits for a save from one of them.
import os
import pty
import socket
import subprocess

NOT_A_FILE = "it's a pipe, a socket or a device that can't be used here"


def socket_pair():
    return [end.detach() for end in socket.socketpair()]


# Returns the exit code and the lines of stdout and stderr, with `stream` joined to a new channel.
def play(options, stream, new_channel):
    ours, theirs = new_channel()
    if stream == "stdin" and new_channel is os.pipe:
        ours, theirs = theirs, ours

    streams = dict.fromkeys(["stdin", "stdout", "stderr"], subprocess.PIPE) | {stream: theirs}
    command = ["timeout", "20", os.environ["PROGRAM"], "--town", "1927", *options]
    game = subprocess.Popen(command, **streams)
    typed = b"save\nquit\n"
    if stream == "stdin":
        os.write(ours, typed)

    printed = dict(zip(["stdout", "stderr"], game.communicate(typed if game.stdin else None)))
    if stream != "stdin":
        os.write(theirs, b"\0")
        printed[stream] = b""
        while not printed[stream].endswith(b"\0"):
            printed[stream] += os.read(ours, 4096)

    return game.returncode, *(text.decode().rstrip("\0").splitlines() for text in printed.values())


for new_channel, reason in [
    (pty.openpty, "this isn't a save"),
    (os.pipe, NOT_A_FILE),
    (socket_pair, NOT_A_FILE),
]:
    for number, stream in enumerate(["stdin", "stdout", "stderr"]):
        for name in [f"/dev/{stream}", f"/dev/fd/{number}"]:
            case = (new_channel.__name__, name)
            ending = play(["--save", name], stream, new_channel)
            assert ending == (2, [], [f"parade: {name}: {reason}"]), (case, ending)

            os.symlink(name, "parade.sav")
            code, shown, errors = play([], stream, new_channel)
            lines = shown + errors
            refusals = [line for line in lines if line.startswith("Not saved in parade.sav: ")]
            assert code == 0 and len(refusals) == 1, (case, code, lines)
            os.remove("parade.sav")
