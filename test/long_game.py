#!/usr/bin/env python3
"""Plays a century in the built program, and checks that the notebook still answers promptly."""
import fcntl, os, pty, re, select, struct, termios, time

os.environ["XDG_STATE_HOME"] = os.getcwd()

pid, terminal = pty.fork()
if pid == 0:
    os.environ["TERM"] = "xterm-256color"
    os.execv(os.environ["PROGRAM"], ["drizzle", "--garden", "7"])
fcntl.ioctl(terminal, termios.TIOCSWINSZ, struct.pack("HHHH", 24, 80, 0, 0))


def press(keys, until):
    """Types the keys, and returns the match once the program has drawn `until`."""
    # Only the cells that changed are sent, so Ctrl-L asks for the whole screen.
    os.write(terminal, keys.encode() + b"\x0c")
    output = b""
    while not (found := re.search(until.encode(), output)):
        assert select.select([terminal], [], [], 30)[0], f"it didn't show {until}: {output[-500:]}"
        output += os.read(terminal, 1 << 16)
    return found


press("", "The plot is yours")
press("\r", "year 1")
year = 1
while year < 100:
    # Opening the letter marks the end of the batch.
    press("ddddddkwddddddjjwddddddkw" * 10 + "?", "The plot is yours")
    year = int(press("\r", r"year (\d+)\D")[1])

start = time.monotonic()
press("n1e1122", "mild and wet")
press("\r\t\t\t", r"\[story\]")
elapsed = time.monotonic() - start
print(f"in year {year}, 11 keys in the notebook took {elapsed:.3f} s")
assert elapsed < 5

press("nq", "Leave the garden")
os.write(terminal, b"y")
try:
    while os.read(terminal, 1 << 16):
        pass
except OSError:  # Linux reports the end of a terminal's output this way.
    pass
assert os.waitpid(pid, 0)[1] == 0
