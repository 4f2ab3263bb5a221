#!/usr/bin/env python3
"""Stops the built program while a save is waiting for a long search."""
import fcntl, os, pty, random, select, signal, struct, termios, time

rng = random.Random(1)
with open("stopped.csv", "w") as results:
    results.write("home,home_points,away,away_points\n")
    for game in range(10_000):
        results.write(f"H{game % 1000},{rng.randrange(300)},A{game % 997},{rng.randrange(300)}\n")

# Placing only the leaders makes each flip take thousands of steps.
with open("stopped.md", "w") as rules:
    rules.write("## Rules\n1. Most wins.\n2. Most wins head to head.\n3. Most points.\n")
    rules.write("4. Place only the leaders, and start over with the rest.\n")

child, terminal = pty.fork()
if child == 0:
    os.execv(os.environ["PROGRAM"], ["tiebreak", "stopped.csv", "stopped.md"])
fcntl.ioctl(terminal, termios.TIOCSWINSZ, struct.pack("HHHH", 24, 80, 0, 0))


def wait_for(text):
    output = b""
    while text.encode() not in output:
        assert select.select([terminal], [], [], 40)[0], f"it didn't show {text}"
        try:
            output += os.read(terminal, 65536)
        except OSError:
            raise SystemExit(f"it ended without showing {text}: {output[-200:]}")


wait_for("Rules")
os.write(terminal, b"e\x15Fewest losses.\r")
wait_for("undo")
os.write(terminal, b"s")
time.sleep(1)
os.kill(child, signal.SIGTERM)
wait_for("These rules weren't saved:\r\n1. Fewest losses.")

_, status = os.waitpid(child, 0)
assert os.waitstatus_to_exitcode(status) == -signal.SIGTERM
