#!/usr/bin/env python3
# Leaves the built program, $PROGRAM, by real keys and signals. This runs in an empty folder.
import os
import pty
import re
import signal
import subprocess
import time

PROGRAM = os.environ["PROGRAM"]
KEPT = ["--season", "--seed", "7", "--keep", "dive"]
CLOSING = b"\nTo play this season again, use --season --seed 7\n"

signal.alarm(120)  # A game that hangs fails the script.
signal.signal(signal.SIGINT, signal.default_int_handler)  # The game mustn't inherit an ignored one.


def play(arguments, lines=b""):
    return subprocess.run([PROGRAM, *arguments], input=lines, capture_output=True).stdout


def at_terminal(arguments, *answers):
    """Types each answer at its own prompt, and returns the screen and how the game ended."""
    pid, terminal = pty.fork()
    if pid == 0:
        os.execv(PROGRAM, [PROGRAM, *arguments])
    screen = b""
    for asked, keys in enumerate(answers):
        while screen.count(b"speck.)\r\n") <= asked:
            screen += os.read(terminal, 4096)
        os.write(terminal, keys)
    try:
        while more := os.read(terminal, 4096):
            screen += more
    except OSError:  # Linux reports the end of a terminal's output as an error.
        pass
    return screen.replace(b"\r\n", b"\n"), os.waitstatus_to_exitcode(os.waitpid(pid, 0)[1])


def expect_resumes_at(depth):
    greeting = play(KEPT)
    assert b"(%d of 12)" % depth in greeting and b"You have 58 grains." in greeting, greeting
    os.remove("dive")


# Ctrl-D twice, after a bid with no Enter.
screen, code = at_terminal(KEPT, b"41\x04\x04")
assert code == 0 and screen.endswith(b"it wasn't played.\n" + CLOSING), screen
expect_resumes_at(1)

# Ctrl-C after a bid, in a fall whose seed wasn't chosen.
screen, code = at_terminal(["--purse", "45"], b"10\n", b"\x03")
closing = re.search(rb"\nTo fall this way again, use (--seed \d+ --purse 45)\n\Z", screen)
assert code == -signal.SIGINT and closing, screen
unechoed = screen.replace(b"\n10\n", b"\n").replace(b"^C", b"")
assert play(closing[1].decode().split(), b"10\n") == unechoed, screen

# Ctrl-C after a bid with no Enter.
screen, code = at_terminal(KEPT, b"pass\n", b"41\x03")
assert code == -signal.SIGINT and screen.endswith(CLOSING) and b"unfinished" not in screen, screen
expect_resumes_at(2)

# Ctrl-C while the game waits for a slow reader, with more lines to play.
with open("lines", "wb") as lines:
    lines.write(b"help\n" * 10_000 + b"41\n")
game = subprocess.Popen([PROGRAM, *KEPT], stdin=open("lines"), stdout=subprocess.PIPE)
screen = game.stdout.readline()
time.sleep(0.5)
game.send_signal(signal.SIGINT)
time.sleep(0.5)
screen += game.stdout.read()
assert game.wait() == -signal.SIGINT and screen.endswith(CLOSING) and screen.count(CLOSING) == 1
expect_resumes_at(1)
