#!/usr/bin/env python3
"""Plays the built program at random, to time its replies and count how often it can't tell.

Usage: slow/random_play.py tmp/main
"""
import random
import subprocess
import sys
import time
from concurrent.futures import ProcessPoolExecutor

POSITIONS = 40_000  # in each breakfast, not counting those after it's lost
WAYS = ["left", "right", "in", "out"]
DEEDS = (
    WAYS
    + [f"put {way}" for way in WAYS]
    + [f"take {thing}" for thing in ["stove", "water", "kettle", "oats", "mug", "bag"]]
    + ["pass", "fill", "boil", "stir", "brew", "eat", "drink"]
)
ACTIONS = [f"{climber} {deed}" for climber in ["ana", "ben"] for deed in DEEDS]


def ask(game, line):
    # A reply can have empty lines in it, so the reply to a mistake marks its end.
    game.stdin.write(f"{line}\ndance\n")
    game.stdin.flush()
    reply = ""
    for row in game.stdout:
        if row.startswith("I don't know that one."):
            return reply.strip()
        reply += row
    raise EOFError("the game ended")


def play(number):
    rng, times, unsure, lost = random.Random(number), [], 0, 0
    pipes = {"stdin": subprocess.PIPE, "stdout": subprocess.PIPE, "encoding": "utf-8"}
    with subprocess.Popen([sys.argv[1], str(number)], **pipes) as game:
        while len(times) < POSITIONS:
            # Half the walks begin partway along par's route, since few would get a task done.
            ask(game, "restart")
            route = [row.split(": ")[1] for row in ask(game, "hint 99").splitlines()[:-1]]
            for line in route[: rng.choice([0, rng.randrange(len(route))])]:
                ask(game, line)

            for line in rng.choices(ACTIONS, k=1500):
                began = time.monotonic()
                if ask(game, line).startswith("Refused"):
                    continue
                times.append(time.monotonic() - began)
                hint = ask(game, "hint")
                unsure += hint.startswith("I can't tell")
                lost += hint.startswith("There's no way")
                if not hint.startswith(("Try", "I can't tell")):
                    break

    print(
        f"Breakfast {number}: {len(times)} positions, {lost} lost, {unsure} unsure. A move took "
        f"{1000 * sum(times) / len(times):.1f} ms on average, and {1000 * max(times):.0f} ms at most."
    )
    return unsure * 10_000 <= len(times) and max(times) < 1


if __name__ == "__main__":
    with ProcessPoolExecutor() as pool:
        sys.exit(0 if all(list(pool.map(play, range(1, 6)))) else 1)
