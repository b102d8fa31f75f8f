#!/usr/bin/env python3
"""Moves 500 sites in 200,000 links, half of which then have the address of another."""
import re

from driver import merging, written_addresses, written_record

LINKS, SITES = 100_000, 1000


def address(name, page):
    return f"https://ann@{name}{page % SITES}.test:81/old{page % SITES}.test?id={page}"


def write_collection(name, addresses):
    with open(name + ".html", "w", encoding="utf-8") as file:
        file.write("<DL>\n")
        file.writelines(f'<DT><A HREF="{text}">Page</A>\n' for text in addresses)
        file.write("</DL>\n")


pages = range(LINKS)
write_collection("left", (address("old", page) for page in pages))
write_collection("right", (address("new", page) for page in pages))

# The even sites move, and so the even pages do.
options = [f"--moved=OLD{site}.test=new{site}.test" for site in range(0, SITES, 2)]
with merging(*options) as press:
    press("", "200000 waiting")
    press("a", r"\n0 waiting, 0 disputed, 150000 kept, 50000 merged")
    press("wy", "150000 kept in out/bookmarks.html")

assert written_addresses() == ([address("old" if page % 2 else "new", page) for page in pages] +
                               [address("new", page) for page in pages[1::2]])
record = written_record()
for field in ["Address", "Kept as"]:
    assert re.findall(rf"^{field}: (.*)", record, re.M) == [address("new", page)
                                                            for page in pages[::2]]
