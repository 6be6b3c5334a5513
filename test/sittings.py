#!/usr/bin/env python3
"""Saves with the built program, for what a simulation can't show: real signals, locks and folders."""
import os, re, signal
from terminal import Game, listed


def keys(script):
    """A number stands for that many presses of Space."""
    return re.sub(r"\d+", lambda days: " " * int(days[0]), script)


def play(game, script):
    # Opening the letter marks the end of the keys.
    game.press(keys(script) + "?", "The plot is yours")


# A whole game, in sittings that each end another way. Its folder is the one under HOME.
os.environ.pop("XDG_STATE_HOME", None)
os.environ["HOME"] = os.getcwd()
assert listed() == [] and not os.path.exists(".local")

game = Game("--garden", "17")
game.wait_for("The plot is yours")
game.press("\r", "Spring 1, year 1")
play(game, "9jd1d1d1hhsd1d4g3d4gs3kd9kd3d2g7gjjd1d1d1d67kkd1d3d1d2jlllsd1d1d3gs14g100")
os.kill(game.pid, signal.SIGTERM)
assert game.exit_code() == -signal.SIGTERM and os.path.isfile(".local/state/drizzle/17.garden")

game = Game("--garden", "17")
game.wait_for("established")
play(game, "jg7gkks6s7d111s5d1d1d1d2s15jjhs6s21kkhsd1d1d3g5gs5d74jjd3kkd1d1d3hg5gsd2d1s72")
game.close()

game = Game("--garden", "17")
game.wait_for("established")
play(game, "lllsd6gs5s4gs24jjhs1d1d1d1d1g5gs11d16d3d1d1lg5gsd2d1hglshs6s5s4gs5d15")
game.leave()
assert listed() == ["17  Autumn 1, year 7  established 8/8"]

game = Game()
game.wait_for("established")
game.press(keys("55"), "Winter 28, year 7")
game.press(" ", "It took 784 days")
game.leave()

# A second ending would swallow the days after it.
game = Game()
game.wait_for("established")
game.press(keys("112"), r"Y9 Spr 01\S* Puddlewort seed was dropped by a bird on B2")
game.leave()
assert listed() == ["17  Spring 1, year 9  established 8/8  won"]

# The folder's name may be relative, and keys are drawn without a Ctrl-L.
os.environ["XDG_STATE_HOME"] = "."
game = Game()
game.wait_for("The plot is yours")
game.press("\r", "Spring 1, year 1")
game.press(" ", "Spring 2, year 1")
game.type("n")
game.wait_for("Notebook")
game.type("nqy")
assert game.exit_code() == 0 and len(listed()) == 1

# Closing the terminal keeps what was done that morning.
os.environ["XDG_STATE_HOME"] = os.path.abspath("state")
game = Game("--garden", "154")
game.wait_for("The plot is yours")
game.press("\rk", "Patch A3")
game.close()
game = Game()
game.wait_for("Patch A3")

# An open garden is locked, and a killed one isn't.
game.press(keys("11"), "Spring 12")
second = Game("--garden", "154", "--start-over")
second.wait_for("garden 154 is already open")
assert second.exit_code() == 1
os.kill(game.pid, signal.SIGKILL)
game.exit_code()
game = Game("--garden", "154")
game.wait_for(r"(?s)Spring 12.*\+1 more")
game.leave()

# A y that's typed ahead doesn't start over, and one that follows the question at once does.
game = Game("--garden", "2")
game.wait_for("The plot is yours")
game.press("\r  ", "Spring 3")
game.leave()
for answer, screen, day in [(" ", "established", 3), ("y", "The plot is yours", 1)]:
    game = Game("--garden", "2", "--start-over", typed_ahead="y")
    game.wait_for(r"Start garden 2 over\? It's at Spring 3, year 1\.")
    game.press(answer, screen)
    assert listed()[0] == f"2  Spring {day}, year 1  established 0/8"
    game.leave()

# A plain file is in the folder's place, and then nothing or another game's folder is.
os.rename("state/drizzle", "other")
with open("other/154.garden", "rb") as file:
    other = file.read()
for is_replaced in [True, False]:
    open("state/drizzle", "w").close()
    game = Game("--garden", "154")
    game.wait_for("The plot is yours")
    game.press("\r  ", "(?s)NOT SAVED.*Spring 3")
    os.remove("state/drizzle")
    if is_replaced:
        os.rename("other", "state/drizzle")
        game.press(" q", "It isn't saved")
        game.type("y")
        game.wait_for("isn't the save that this game left")
        assert game.exit_code() == 1
        os.rename("state/drizzle", "other")
    else:
        game.press(" ", "The Drizzle Machine")
        assert listed() == ["154  Spring 4, year 1  established 0/8"]
        game.leave()
with open("other/154.garden", "rb") as file:
    assert file.read() == other
