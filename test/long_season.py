#!/usr/bin/env python3
"""Opens a long season in the built program, flips every game, saves and quits.

By hand, it takes the number of teams, of games and of divisions, which is 0 for a rulebook with no
playoffs: long_season.py 30 2430 6
"""
import fcntl, os, pty, random, select, struct, subprocess, sys, termios, time

if len(sys.argv) == 1:
    for divisions in "06":
        subprocess.run([sys.executable, __file__, "30", "2430", divisions], check=True)
    sys.exit()

teams, games, divisions = map(int, sys.argv[1:])
rng = random.Random(1)
with open("results.csv", "w") as results:
    results.write("week,home,home_points,away,away_points,home_division,away_division\n")
    for game in range(games):
        home, away = rng.sample(range(teams), 2)
        week = game // teams + 1
        results.write(f"{week},Team {home},{rng.randrange(10)},Team {away},{rng.randrange(10)}")
        results.write(f",D{home % divisions},D{away % divisions}\n" if divisions else ",,\n")

with open("rules.md", "w") as rules:
    rules.write("## Rules\n1. Best record.\n2. Head-to-head record.\n3. Most points.\n")
    rules.write("4. When a team drops out, start over.\n")
    if divisions:
        rules.write("5. Best division record.\n6. The top 12 teams make the playoffs.\n")
        rules.write("7. Division winners take the top seeds.\n")
        rules.write("8. The highest seed plays the lowest.\n")

started = time.monotonic()
child, terminal = pty.fork()
if child == 0:
    os.execv(os.environ["PROGRAM"], ["tiebreak", "results.csv", "rules.md"])
fcntl.ioctl(terminal, termios.TIOCSWINSZ, struct.pack("HHHH", 24, 80, 0, 0))


def wait_for(text):
    output = b""
    while text.encode() not in output:
        assert select.select([terminal], [], [], 100)[0], f"it didn't show {text}"
        output += os.read(terminal, 65536)
    print(f"{time.monotonic() - started:.2f} s: {text}")


wait_for("Rules")
os.write(terminal, b"2")
wait_for("Settled")
if divisions:
    os.write(terminal, b"4")
    wait_for("Seed")
os.write(terminal, b"s")
wait_for("worked")
os.write(terminal, b"q")
try:
    while os.read(terminal, 65536):
        pass
except OSError:
    pass  # The terminal has closed.

_, status, usage = os.wait4(child, 0)
print(f"{usage.ru_maxrss // 1024} MB at most")
assert status == 0
assert open("rules.md").read().count(",Team ") >= 2 * games, "the first example lacks games"
assert ("The real playoffs" in open("rules.md").read()) == (divisions > 0)
assert ("\nFirst round\n" in open("rules.md").read()) == (divisions > 0)
