#!/usr/bin/env python3
"""Moves 500 sites in 200,000 links, half of which then have the address of another."""
import re

from driver import Links, start

LINKS, SITES = 100_000, 1000


def address(name, page):
    return f"https://ann@{name}{page % SITES}.test:81/old{page % SITES}.test?id={page}"


def write_collection(name, addresses):
    with open(name + ".html", "w", encoding="utf-8") as file:
        file.write("<DL>\n")
        file.writelines(f'<DT><A HREF="{text}">Page</A>\n' for text in addresses)
        file.write("</DL>\n")


pages = range(LINKS)
write_collection("left", (address("old", page) for page in pages))
write_collection("right", (address("new", page) for page in pages))

# The even sites move, and so the even pages do.
program, press = start(*(f"--moved=OLD{site}.test=new{site}.test" for site in range(0, SITES, 2)))
try:
    press("", "200000 waiting")
    press("a", r"\n0 waiting, 0 disputed, 150000 kept, 50000 merged")
    press("wy", "150000 kept in out/bookmarks.html")
    assert program.wait(60) == 0
finally:
    program.kill()

links = Links()
with open("out/bookmarks.html", encoding="utf-8") as file:
    links.feed(file.read())
with open("out/discarded.txt", encoding="utf-8") as file:
    record = file.read()

assert links.found == ([address("old" if page % 2 else "new", page) for page in pages] +
                       [address("new", page) for page in pages[1::2]])
for field in ["Address", "Kept as"]:
    assert re.findall(rf"^{field}: (.*)", record, re.M) == [address("new", page)
                                                            for page in pages[::2]]
