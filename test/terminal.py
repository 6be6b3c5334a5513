"""Runs the built program, PROGRAM, on a terminal of its own. The other scripts import this."""
import fcntl, os, pty, re, select, struct, subprocess, termios


class Game:
    def __init__(self, *arguments, typed_ahead=""):
        waiting, ready = os.pipe()
        self.pid, self.terminal = pty.fork()
        if self.pid == 0:
            os.read(waiting, 1)
            fcntl.ioctl(0, termios.TIOCSWINSZ, struct.pack("HHHH", 24, 80, 0, 0))
            os.environ["TERM"] = "xterm-256color"
            os.execv(os.environ["PROGRAM"], ["drizzle", *arguments])
        self.type(typed_ahead)
        os.write(ready, b".")

    def wait_for(self, pattern):
        """Returns the match once the program has drawn `pattern`."""
        output = b""
        while not (found := re.search(pattern.encode(), output)):
            is_ready = select.select([self.terminal], [], [], 30)[0]
            assert is_ready, f"it didn't show {pattern}: {output[-500:]}"
            output += os.read(self.terminal, 1 << 16)
        return found

    def type(self, keys):
        os.write(self.terminal, keys.encode())

    def press(self, keys, until):
        # Only the cells that changed are sent, so Ctrl-L asks for the whole screen.
        self.type(keys + "\x0c")
        return self.wait_for(until)

    def exit_code(self):
        try:
            while os.read(self.terminal, 1 << 16):
                pass
        except OSError:  # Linux reports the end of a terminal's output this way.
            pass
        return self.close()

    def close(self):
        os.close(self.terminal)
        return os.waitstatus_to_exitcode(os.waitpid(self.pid, 0)[1])

    def leave(self):
        self.press("q", r"Leave the garden\? It's saved")
        self.type("y")
        assert self.exit_code() == 0


def listed():
    return subprocess.check_output([os.environ["PROGRAM"], "--list"], text=True).splitlines()
