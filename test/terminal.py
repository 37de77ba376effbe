"""Runs the built program, $PROGRAM, on a pseudo-terminal of 80 by 24."""
import fcntl
import os
import pty
import select
import struct
import subprocess
import termios


class Terminal:
    def __init__(self, folder):
        self.keyboard, screen = pty.openpty()
        fcntl.ioctl(screen, termios.TIOCSWINSZ, struct.pack("4H", 24, 80, 0, 0))
        self.process = subprocess.Popen([os.environ["PROGRAM"], folder], stdin=screen, stdout=screen)
        os.close(screen)

    def read(self):
        if not select.select([self.keyboard], [], [], 60)[0]:
            self.process.kill()
            raise TimeoutError("the program drew nothing for a minute")
        try:
            return os.read(self.keyboard, 65536)
        except OSError:
            return b""  # On Linux, this is how a read says that the program has ended.

    def wait_for(self, text):
        drawn = b""
        while text.encode() not in drawn:
            more = self.read()
            assert more, f"it ended without drawing {text!r}: {drawn!r}"
            drawn += more

    def type(self, keys):
        os.write(self.keyboard, keys.encode())

    def quit(self):
        self.type("q")
        while self.read():
            pass
        return self.process.wait()
