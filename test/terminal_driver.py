"""Runs the built program, $PROGRAM, on a terminal of its own, for the scripts beside this."""
import fcntl
import os
import pty
import struct
import subprocess
import termios
import threading


def run(name, keys, columns=80, rows=24, folder="."):
    """Opens the sheet from that working folder, and types the keys, which have to end by quitting."""
    keyboard, terminal = pty.openpty()
    fcntl.ioctl(terminal, termios.TIOCSWINSZ, struct.pack("4H", rows, columns, 0, 0))
    before = termios.tcgetattr(keyboard)
    program = subprocess.Popen(
        [os.environ["PROGRAM"], name], stdin=terminal, stdout=terminal, cwd=folder
    )
    os.close(terminal)
    watchdog = threading.Timer(50, program.kill)
    watchdog.daemon = True
    watchdog.start()

    output = b""
    while b"Sight line" not in output:
        output += os.read(keyboard, 65536)

    os.write(keyboard, keys.encode())
    try:
        while chunk := os.read(keyboard, 65536):
            output += chunk
    except OSError:
        pass  # This is how Linux says that the program has closed the terminal.

    assert program.wait() == 0 and b"panic" not in output, output[-500:]
    assert termios.tcgetattr(keyboard) == before, "the terminal wasn't put back"
