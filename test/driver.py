"""Runs the built program on a pseudo-terminal, and reads what it draws and writes."""
import codecs
import contextlib
import fcntl
import html.parser
import os
import pty
import re
import select
import struct
import subprocess
import termios
import time

ROWS, COLUMNS = 40, 140


class Links(html.parser.HTMLParser):
    def __init__(self):
        super().__init__()
        self.found = []

    def handle_starttag(self, tag, attributes):
        if tag == "a":
            self.found.append(dict(attributes)["href"])


class Screen:
    """Just enough of a terminal to follow the program's drawing."""

    def __init__(self):
        self.cells, self.row, self.column, self.pending = {}, 1, 1, ""
        self.decoder = codecs.getincrementaldecoder("utf-8")()
        self.printed = None  # the plain text that comes after the full screen has closed

    def feed(self, data):
        text = self.pending + self.decoder.decode(data)
        cut = re.search(r"\x1b(\[[^@-~]*)?$", text)
        text, self.pending = (text[:cut.start()], cut[0]) if cut else (text, "")
        for numbers, command, char in re.findall(r"\x1b\[([^@-~]*)([@-~])|(.)", text):
            if command == "H":
                self.row, self.column = map(int, (numbers or "1;1").split(";"))
            elif numbers + command == "?1049l":
                self.printed = ""
            elif command == "K":
                for column in range(1 if numbers == "2" else self.column, COLUMNS + 1):
                    self.cells.pop((self.row, column), None)
            elif self.printed is not None:
                self.printed += char
            elif char:
                self.cells[self.row, self.column] = char
                self.column += 1

    def text(self):
        if self.printed is not None:
            return self.printed
        return "\n".join("".join(self.cells.get((row, column), " ")
                                 for column in range(1, COLUMNS + 1)) for row in range(1, ROWS + 1))


@contextlib.contextmanager
def merging(*options):
    """Starts the program on left.html and right.html, and gives a function to type into it. After
    the block, the program has to exit with 0. It's killed if anything fails."""
    screen = Screen()
    terminal, child_end = pty.openpty()
    fcntl.ioctl(terminal, termios.TIOCSWINSZ, struct.pack("HHHH", ROWS, COLUMNS, 0, 0))
    program = subprocess.Popen(
        [os.environ["PROGRAM"], "left.html", "right.html", "out", *options],
        stdin=child_end, stdout=child_end, stderr=child_end, env={**os.environ, "TERM": "xterm"})

    def press(keys, pattern):
        """Types the keys, and waits until the screen matches."""
        started = time.monotonic()
        os.write(terminal, keys.encode())
        while not (found := re.search(pattern, screen.text())):
            assert select.select([terminal], [], [], 60)[0], f"no {pattern!r} in\n{screen.text()}"
            screen.feed(os.read(terminal, 1 << 16))
        print(f"{keys[:8]!r} took {time.monotonic() - started:.2f} s")
        return found

    try:
        yield press
        assert program.wait(60) == 0
    finally:
        program.kill()


def written_addresses():
    """The addresses in the new collection, in order."""
    links = Links()
    with open("out/bookmarks.html", encoding="utf-8") as file:
        links.feed(file.read())
    return links.found


def written_record():
    with open("out/discarded.txt", encoding="utf-8") as file:
        return file.read()
