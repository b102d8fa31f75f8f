#!/usr/bin/env python3
"""Merges two large collections by typing into the built program, and checks what it writes with
Python's own HTML and URL parsers. The argument, if any, is the number of links on each side."""
import codecs
import collections
import fcntl
import html
import html.parser
import os
import pty
import random
import re
import select
import struct
import subprocess
import sys
import termios
import time
import urllib.parse

LINKS = int(sys.argv[1]) if len(sys.argv) > 1 else 100_000
FOLDER_SIZE = 50
FIRST_BRANCH = 5 * FOLDER_SIZE
ROWS, COLUMNS = 40, 140
rng = random.Random(1)


def address(page):
    slash = rng.choice(["", "/"])
    tracking = rng.choice(["", "&utm_source=mail", "&fbclid=Z"])
    return f"https://site{page % 97}.test/p{slash}?id={page}{tracking}"


def write_collection(name, strays_from):
    """Both sides have the same folders under different names. One link in fourteen is a stray, which
    may be anywhere on the other side, and every folder links to one home page. Folders nest five
    deep."""
    lines, addresses = ["<DL><p>"], []
    for first in range(0, LINKS, FOLDER_SIZE):
        is_nested = first // FOLDER_SIZE % 5 != 4
        lines.append(f"<DT><H3>{name} {first}</H3><DL><p>")
        for page in range(first, first + FOLDER_SIZE):
            stray = strays_from + rng.randrange(LINKS)
            addresses.append("https://home.test/" if page == first else
                             address(stray if rng.random() < 1 / 14 else page))
            lines.append(f'<DT><A HREF="{html.escape(addresses[-1])}">Page {page} é</A>')
        if not is_nested:
            lines.append("</DL><p>" * 5)
    with open(name + ".html", "w", encoding="utf-8") as file:
        file.write("\n".join(lines + ["</DL>"]))
    return addresses


def page_of(text):
    parts = urllib.parse.urlsplit(text)
    return parts.netloc, tuple(urllib.parse.parse_qs(parts.query).get("id", []))


class Links(html.parser.HTMLParser):
    def __init__(self):
        super().__init__()
        self.found = []

    def handle_starttag(self, tag, attributes):
        if tag == "a":
            self.found.append(dict(attributes)["href"])


class Screen:
    """Just enough of a terminal to follow the program's drawing."""

    def __init__(self):
        self.cells, self.row, self.column, self.pending = {}, 1, 1, ""
        self.decoder = codecs.getincrementaldecoder("utf-8")()
        self.printed = None  # the plain text that comes after the full screen has closed

    def feed(self, data):
        text = self.pending + self.decoder.decode(data)
        cut = re.search(r"\x1b(\[[^@-~]*)?$", text)
        text, self.pending = (text[:cut.start()], cut[0]) if cut else (text, "")
        for numbers, command, char in re.findall(r"\x1b\[([^@-~]*)([@-~])|(.)", text):
            if command == "H":
                self.row, self.column = map(int, (numbers or "1;1").split(";"))
            elif numbers + command == "?1049l":
                self.printed = ""
            elif command == "K":
                for column in range(1 if numbers == "2" else self.column, COLUMNS + 1):
                    self.cells.pop((self.row, column), None)
            elif self.printed is not None:
                self.printed += char
            elif char:
                self.cells[self.row, self.column] = char
                self.column += 1

    def text(self):
        if self.printed is not None:
            return self.printed
        return "\n".join("".join(self.cells.get((row, column), " ")
                                 for column in range(1, COLUMNS + 1)) for row in range(1, ROWS + 1))


def press(keys, pattern):
    """Types the keys, and waits until the screen matches."""
    started = time.monotonic()
    os.write(terminal, keys.encode())
    while not (found := re.search(pattern, screen.text())):
        assert select.select([terminal], [], [], 60)[0], f"no {pattern!r} in\n{screen.text()}"
        screen.feed(os.read(terminal, 1 << 16))
    print(f"{keys[:8]!r} took {time.monotonic() - started:.2f} s")
    return found


left = write_collection("left", 0)
originals = left + write_collection("right", LINKS // 2)
screen = Screen()
terminal, child_end = pty.openpty()
fcntl.ioctl(terminal, termios.TIOCSWINSZ, struct.pack("HHHH", ROWS, COLUMNS, 0, 0))
program = subprocess.Popen(
    [os.environ["PROGRAM"], "left.html", "right.html", "out"],
    stdin=child_end, stdout=child_end, stderr=child_end, env={**os.environ, "TERM": "xterm"})
try:
    press("", r"\[ \] left 0 +right 0 ")
    disputed = int(press("2a", r"\n0 waiting, (\d+) disputed")[1])
    count = int(press("4", r"(\d+) best match")[1])
    press("\x1b[C", "▶ right")
    # These disputes have one copy in each folder.
    press("\r", rf"\n0 waiting, {disputed - 2 * count} disputed")
    press("p", rf"\n0 waiting, (?!{disputed - 2 * count} )")
    press("a", f"Joined {LINKS // FOLDER_SIZE - 2:,} pairs")
    press("uuuu1", rf"\n{len(originals)} waiting")
    press("a", r"\[x\] left 0 ")
    press("2", "Combined")
    press("a", r"\n0 waiting")
    press("u", rf"\n{len(originals)} waiting")
    press("\x1b[Bxa", rf"\n0 waiting.* {FIRST_BRANCH} discarded")
    press("4" + "\r" * 3, "Overlapping")
    press("3l", "home on the left")
    still_open = int(press("r", r"(\d+) still disputed.*right")[1])
    press("\r" * still_open, r"\n0 waiting, 0 disputed")
    press("w", "and finish")
    press("y", "kept in out/bookmarks.html")
    assert program.wait(60) == 0
finally:
    program.kill()

links = Links()
with open("out/bookmarks.html", encoding="utf-8") as file:
    links.feed(file.read())
with open("out/discarded.txt", encoding="utf-8") as file:
    discarded, merged = (re.findall(r"^Address: (.*)", part, re.M)
                         for part in file.read().split("LINKS MERGED"))

kept_pages = set(map(page_of, links.found))
assert discarded == left[:FIRST_BRANCH]
assert collections.Counter(links.found + discarded + merged) == collections.Counter(originals)
assert len(kept_pages) == len(links.found), "an address is there twice"
assert kept_pages == set(map(page_of, originals[FIRST_BRANCH:])), "a page was lost"
