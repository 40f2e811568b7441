"""Runs the built wrapper on a real pseudo-terminal, and plays the illustrator."""
import fcntl
import json
import os
import pty
import re
import select
import struct
import sys
import termios
import time

PATIENCE = 20  # seconds, for a slow machine
HERE = os.path.dirname(os.path.abspath(__file__))
WRAPPER = os.environ["PROGRAM"]
BILLING = [sys.executable, f"{HERE}/../examples/billing.py"]
HISTORY = ".local/share/same-answers/history.jsonl"
GHOST = "\x1b7\x1b[0;2m"  # What the wrapper writes before its dim text
INVOICES = 20 * 12 * 20  # A long history has twenty a month for twenty years.


def write_history(sessions):
    """Saves each day and its (question, answer) pairs as a finished session.

    An answer with a digit in it is saved before that too, as the wrapper does at Enter.
    """
    os.makedirs(os.path.dirname(HISTORY))
    with open(HISTORY, "w") as file:
        for day, pairs in sessions:
            answers = [{"question": question, "text": str(text)} for question, text in pairs]
            for answer in answers:
                if re.search(r"\d", answer["text"]):
                    print(json.dumps({"entered": answer}), file=file)
            print(json.dumps({"finished": {"day": str(day), "answers": answers}}), file=file)


def environment(**changes):
    """The test's folder is her home. A variable that's given as None is unset."""
    usual = {"HOME": os.getcwd(), "XDG_DATA_HOME": None, "TERM": "xterm", "LC_ALL": "C.UTF-8"}
    variables = {**os.environ, **usual, **changes}
    return {name: value for name, value in variables.items() if value is not None}


class Window:
    def __init__(self, *arguments, columns=80, program=WRAPPER, **variables):
        self.pid, self.terminal = pty.fork()
        if self.pid == 0:
            fcntl.ioctl(0, termios.TIOCSWINSZ, struct.pack("HHHH", 24, columns, 0, 0))
            # Kept off the screen, since a development build prints notes of its own there.
            os.dup2(os.open(f"errors-{os.getpid()}", os.O_WRONLY | os.O_CREAT), 2)
            os.execve(program, [program, *arguments], environment(**variables))
        self.output = b""
        self.seen = 0

    def read(self, timeout):
        """Returns False once the wrapper has closed the terminal."""
        if select.select([self.terminal], [], [], timeout)[0]:
            try:
                piece = os.read(self.terminal, 1 << 16)
            except OSError:
                return False
            self.output += piece
            return bool(piece)
        return True

    def match(self, pattern):
        """Waits for new output that matches, and returns the match."""
        deadline = time.monotonic() + PATIENCE
        while not (found := re.compile(pattern.encode()).search(self.output, self.seen)):
            is_open = self.read(0.1)
            assert is_open and time.monotonic() < deadline, (
                f"expected {pattern!r} in {self.output[self.seen:][-2000:]!r}")
        self.seen = found.end()
        return found

    def expect(self, text):
        self.match(re.escape(text))

    def errors(self):
        return open(f"errors-{self.pid}").read()

    def type(self, keys):
        os.write(self.terminal, keys.encode())

    def reads_keys(self):
        """Whether the terminal passes on each key, as it does while the wrapper has it."""
        return not termios.tcgetattr(self.terminal)[3] & termios.ICANON

    def resize(self, columns, rows):
        fcntl.ioctl(self.terminal, termios.TIOCSWINSZ, struct.pack("HHHH", rows, columns, 0, 0))

    def wait(self):
        """Returns the exit code, or minus the signal that ended the wrapper."""
        deadline = time.monotonic() + PATIENCE
        while self.read(0.1):
            assert time.monotonic() < deadline, f"still running: {self.output[-2000:]!r}"
        os.close(self.terminal)
        return os.waitstatus_to_exitcode(os.waitpid(self.pid, 0)[1])


def eventually(condition):
    deadline = time.monotonic() + PATIENCE
    while not condition() and time.monotonic() < deadline:
        time.sleep(0.05)
    return condition()


def run_tests(names):
    """Runs each test_ function in an empty home folder of its own."""
    top = os.getcwd()
    for name, test in list(names.items()):
        if name.startswith("test_"):
            os.mkdir(f"{top}/{name}")
            os.chdir(f"{top}/{name}")
            test()
            print("ok", name, flush=True)
