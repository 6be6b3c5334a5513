#!/usr/bin/env python3
"""Plays a century in the built program, and checks that it still opens and answers promptly."""
import os, time
from terminal import Game, listed

os.environ["XDG_STATE_HOME"] = os.getcwd()

game = Game("--garden", "7")
game.wait_for("The plot is yours")
game.press("\r", "year 1")
year = 1
while year < 100:
    # Opening the letter marks the end of the batch.
    game.press("ddddddkwddddddjjwddddddkw" * 10 + "?", "The plot is yours")
    year = int(game.press("\r", r"year (\d+)\D")[1])

start = time.monotonic()
game.press("n1e1122", "mild and wet")
game.press("\r\t\t\t", r"\[story\]")
elapsed = time.monotonic() - start
print(f"in year {year}, 11 keys in the notebook took {elapsed:.3f} s")
assert elapsed < 5

# No seed would sprout by this guess, so a century of swellings and splittings is judged too.
start = time.monotonic()
game.press("8e22j2j1112233" + "l" * 13, r"(?s)The seed in.*14 days hot, wet and shady")
elapsed = time.monotonic() - start
print(f"27 keys of a guess took {elapsed:.3f} s")
assert elapsed < 5

game.press("\rn", "The Drizzle Machine")
game.leave()

start = time.monotonic()
game = Game()
game.wait_for(f"year {year}")
elapsed = time.monotonic() - start
print(f"opening it again took {elapsed:.3f} s")
assert elapsed < 2

start = time.monotonic()
game.press(" " * 20 + "?", "The plot is yours")
elapsed = (time.monotonic() - start) / 20
print(f"each Space took {elapsed:.4f} s")
assert elapsed < 0.1

# Taking a step back grows the garden again, as opening it does.
before = listed()
game.press("\r", "established")
game.press("w?", "The plot is yours")
assert listed() != before
start = time.monotonic()
game.press("\ruu", "There's no day to take back")
elapsed = time.monotonic() - start
print(f"u took {elapsed:.3f} s")
assert elapsed < 2 and listed() == before
game.leave()
