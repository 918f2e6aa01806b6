"""Runs the built program on a pseudo-terminal, with its standard output going to a file."""
import fcntl
import os
import pty
import resource
import select
import struct
import termios

PATIENCE_SECONDS = 120


def read_screen(terminal):
    ready, _, _ = select.select([terminal], [], [], PATIENCE_SECONDS)
    assert ready, "the program stopped drawing"
    try:
        return os.read(terminal, 65536)
    except OSError:  # This is how Linux says that the program has closed the terminal.
        return b""


def printed_after(folder, keys):
    """Types the keys, which have to end by quitting, and returns what the program printed."""
    program = os.environ["PROGRAM"]
    child, terminal = pty.fork()
    if child == 0:
        fcntl.ioctl(0, termios.TIOCSWINSZ, struct.pack("HHHH", 24, 80, 0, 0))
        os.dup2(os.open("printed.txt", os.O_WRONLY | os.O_CREAT | os.O_TRUNC, 0o644), 1)
        os.execv(program, [program, folder])

    drawn = b""
    while b"Records as of" not in drawn:
        more = read_screen(terminal)
        assert more, f"the program didn't start: {drawn!r}"
        drawn += more

    os.write(terminal, keys.encode())
    while more := read_screen(terminal):
        drawn += more

    _, status = os.waitpid(child, 0)
    os.close(terminal)
    assert status == 0 and b"panic" not in drawn, drawn[-2000:]
    with open("printed.txt") as printed:
        return printed.read()


def run_timed(folder, keys):
    """Returns the lines that were printed, and the seconds that the program took."""
    # This is processor time, which a busy machine changes little.
    before = resource.getrusage(resource.RUSAGE_CHILDREN).ru_utime
    lines = printed_after(folder, keys).splitlines()
    return lines, resource.getrusage(resource.RUSAGE_CHILDREN).ru_utime - before
