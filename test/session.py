#!/usr/bin/env python3
"""Merges two large collections by typing into the built program, and checks what it writes with
Python's own HTML and URL parsers. The argument, if any, is the number of links on each side."""
import collections
import html
import random
import re
import sys
import urllib.parse

from driver import merging, written_addresses, written_record

LINKS = int(sys.argv[1]) if len(sys.argv) > 1 else 50_000
FOLDER_SIZE = 25
rng = random.Random(1)


def address(page):
    slash = rng.choice(["", "/"])
    tracking = rng.choice(["", "&utm_source=mail", "&fbclid=Z"])
    return f"https://site{page % 97}.test/p{slash}?id={page}{tracking}"


def write_collection(name, strays_from):
    """Both sides have the same folders under different names. One link in ten is a stray, which
    may be anywhere on the other side, and every folder links to one home page. Folders nest five
    deep."""
    lines, addresses = ["<DL><p>"], []
    for first in range(0, LINKS, FOLDER_SIZE):
        is_nested = first // FOLDER_SIZE % 5 != 4
        lines.append(f"<DT><H3>{name} {first}</H3><DL><p>")
        for page in range(first, first + FOLDER_SIZE):
            stray = strays_from + rng.randrange(LINKS)
            addresses.append("https://home.test/" if page == first else
                             address(stray if rng.random() < 0.1 else page))
            lines.append(f'<DT><A HREF="{html.escape(addresses[-1])}">Page {page} é</A>')
        if not is_nested:
            lines.append("</DL><p>" * 5)
    with open(name + ".html", "w", encoding="utf-8") as file:
        file.write("\n".join(lines + ["</DL>"]))
    return addresses


def page_of(text):
    parts = urllib.parse.urlsplit(text)
    return parts.netloc, tuple(urllib.parse.parse_qs(parts.query).get("id", []))


left = write_collection("left", 0)
originals = left + write_collection("right", LINKS // 2)
with merging() as press:
    press("", r"\[ \] left 0 +right 0 ")
    press("a", r"\[x\] left 0 ")
    press("2", "Combined")
    press("a", r"\n0 waiting")
    press("u", rf"\n{len(originals)} waiting")
    press("\x1b[Bxa", r"\n0 waiting.* 125 discarded")
    press("3l", "home on the left")
    still_open = int(press("r", r"(\d+) still disputed.*right")[1])
    press("\r" * still_open, r"\n0 waiting, 0 disputed")
    press("w", "and finish")
    press("y", "kept in out/bookmarks.html")

kept = written_addresses()
discarded, merged = (re.findall(r"^Address: (.*)", part, re.M)
                     for part in written_record().split("LINKS MERGED"))

kept_pages = set(map(page_of, kept))
assert discarded == left[:125]
assert collections.Counter(kept + discarded + merged) == collections.Counter(originals)
assert len(kept_pages) == len(kept), "an address is there twice"
assert kept_pages == set(map(page_of, originals[125:])), "a page was lost"
