#!/usr/bin/env python3
"""Uses each key of Overlaps on 200,000 links in 4,000 folders, and checks what's written."""
from driver import merging, written_addresses

FOLDERS, SIZE, SHARED = 2000, 50, 10


def write_collection(name, pages_in):
    with open(name + ".html", "w", encoding="utf-8") as file:
        file.write("<DL>\n")
        for folder in range(FOLDERS):
            file.write(f"<DT><H3>Folder {folder}</H3><DL>\n")
            file.writelines(f'<DT><A HREF="https://a.test/{page}">Page {page}</A>\n'
                            for page in pages_in(folder))
            file.write("</DL>\n")
        file.write("</DL>\n")


def right_pages(folder):
    """A folder shares ten links with its twin, and one with each of forty others."""
    return [(folder + (0 if at < SHARED else at)) % FOLDERS * SIZE + at for at in range(SIZE)]


write_collection("left", lambda folder: range(folder * SIZE, (folder + 1) * SIZE))
write_collection("right", right_pages)
with merging() as press:
    press("", "200000 waiting")
    press("a", r"\n0 waiting, 200000 disputed")
    press("4", r"Folder 0 +Folder 0 +10 best match, twins")
    press("\x1b[C\r", r" 10 kept, 10 merged")
    press("p", r" 20 kept, 20 merged")
    # The row that Enter settled is still there, since its folders are twins.
    press("a", "Joined 1,999 pairs")
    press("u", r" 20 kept, 20 merged")
    press("\x1b[F", r"Folder 0 +Folder 0 +0 best match, twins")
    # This empties the right folders, apart from the one that Enter gave links to.
    press("3lw", "1 row of twins remains")
    press("y", "100000 kept in out/bookmarks.html")

originals = [f"https://a.test/{page}" for page in range(FOLDERS * SIZE)]
assert sorted(written_addresses()) == sorted(originals)
