# Reviews

## 2027-01-07, at 288a38b
I read the code and ran the built program on a pseudo-terminal. I tried:
- 300 sessions of random keys, clicks and window sizes down to 1×1, with `--moved`. Nothing
  panicked. Each link was in exactly one file, no address was kept twice, and merged notes survived.
- `--moved` with users, ports, case, odd hosts and wrong values.
- Files that were joined, nested, linked, piped or replaced during the merge, and the program's own
  output merged with itself, which came out the same.
- An output folder that exists, is a dangling link, or appears just before the write.
- 300 MB of icons, 2,000 copies of a folder on each side and 100,000 copies of one address. The
  slowest step took 5 s.
- Unescaped markup in addresses, titles and notes.

I found no bug with well-formed files. Both bugs need a character that a browser would have escaped,
as in a file that was edited by hand or made by a script.

### Bugs
**1. A stray quote cuts an address short, and two different addresses are merged.** Type `awy` on:

    Left:   <DL><DT><A HREF="https://a.test/s?q="reef"&page=1">Reef</A></DL>
    Right:  <DL><DT><A HREF="https://a.test/s?q="kelp"&page=2">Kelp</A></DL>

Both links should be kept whole, or the files refused. They differ in `q` and `page`, so SPEC.md and
rule 2 of NOTES.md rule out a merge, and README.md's limits don't cover this.

The program exits with 0 and says "1 kept" and "1 merged". The record gives Kelp's address as
`https://a.test/s?q=`, so neither address can be had back from it. The collection has only:

    <A HREF="https://a.test/s?q=" REEF"&PAGE="1&quot;" KELP"&PAGE="2&quot;">Reef</A>

A missing quote also gets through if the title has one. `<A HREF="https://a.test/1>The "best"
reef</A>` is kept with the address `https://a.test/1>The ` and a blank title.

**2. A `<` in a folder's note puts links in the wrong folders, without a word.** With `<DL></DL>` as
Right, type `awy` on this Left:

    <DL>
    <DT><H3>Thesis</H3>
    <DL>
    <DT><H3>Proofs</H3>
    <DD>for n<k
    <DL><DT><A HREF="https://a.test/1">One</A></DL>
    <DT><A HREF="https://a.test/2">Two</A>
    </DL>
    </DL>

One should be in Thesis / Proofs and Two in Thesis, as they are with `n&lt;k`, or the file should be
refused. NOTES.md says that a carried branch keeps its path.

The program exits with 0. Proofs is empty, One is in Thesis and Two is at the top. The note has
become "for n", and the record lists nothing.

With the note `See <a href="https://b.test/">the erratum</a> before citing`, Proofs is emptied too.
The note's link becomes a bookmark, and the words "before citing" are in neither file.

### For the owner to decide
I saw each of these. The first five are gaps that README.md or NOTES.md names.
- **A link can vanish after a bookmarklet that lacks its quote.** `<DL><DT><A
  HREF="javascript:x()>B</A><DT><A HREF="https://a.test/">Lost</A></DL>` gives one garbled link and
  an empty record.
- **Only a link that follows a `<DT>` is protected from stray markup,** though one without it is read
  too. In a list, `<A HREF="1">a <!-- b</A><A HREF="2">c --> d</A>` loses the second, with no record.
- **`?gclid=1&lt;id=5` is merged with `?gclid=1&lt;id=6`.** The record lists it.
- **Case counts after a move.** With `--moved old.test=New.test`, links to `https://old.test/a` and
  `https://new.test/a` are both kept, though a browser takes them for one address.
- **`https://DOM\ann@old.test/b` isn't moved,** and nothing says so. By the ticket's words, its host
  is `old.test`.
- **Unescaped text that looks like a tag is dropped from titles and notes,** with no record.
  `Why vector<bool> is odd` becomes `Why vector is odd`, and `if n<k and p>0.5` becomes `if n0.5`.
  The title `The <a> element` becomes two links, one with no address.
- **An attribute that differs between duplicates is lost,** unless it's the tags or the keyword. Two
  Firefox keyword searches with one address and different `POST_DATA` are merged, and the second's
  `POST_DATA` is in neither file.
- **`?utm_source=x?id=1` is merged with `?utm_source=x?id=2`.** A `;` in a tracking parameter makes
  it count, but a second `?` doesn't. The record lists it.

## 2027-01-07, again, at 475a88f
The review above looked mostly at reading files, so this one looked at decisions that meet. I read
the code and ran the built program on a pseudo-terminal. I tried:
- Pairs with `i`, `b`, `x`, `k` and `s`, from each side, and a pair made by hand that overrules a
  proposal.
- The focus after each dialog, in both layouts. Keys typed after `y`, a paste, and terminal commands
  in titles and addresses.
- Signals, Ctrl-Z, a closed terminal and no terminal. A write that fails part way and is tried again.
- Odd names for the files and the output folder, with `..` and links, and odd `--tracking` values.
- Undo after 2,000 steps in 40,000 links, 50,000 discarded copies of one address, 8,000 notes merged
  into one, and folders 1,000 deep. The slowest step took 5 s.

I found two bugs, both with well-formed files. I didn't try the earlier review's two again, since the
code hasn't changed.

### Bugs
**1. A folder that was placed with `i` is discarded by `x` on its parent, after `b` on its partner.**

    Left:   <DL><DT><H3>Keep</H3><DL></DL><DT><H3>Papers</H3><DL></DL></DL>
    Right:  <DL><DT><H3>Old</H3><DL><DT><H3>Cite</H3><DL>
            <DT><A HREF="https://a.test/1">One</A></DL></DL></DL>

Carry Keep, pair Papers with Cite, and place Cite in Keep with `i`. Then press `b` on Papers, and `x`
on Old. The keys are:

    Down c Down Tab Down Right Down p Tab Down Shift-Tab i Shift-Tab b Tab Up x

One should be spared, since Cite was placed and never put back. NOTES.md says that "something counts
as placed until it's put back", and of a pair, that "putting back the one that wasn't moved ends it
for neither". One is spared if the sides are exchanged, with `i` on Papers and `b` on Cite.

The program says "0 kept, 0 merged, 1 discarded", with no notice, and `wy` writes a collection
without One. The record does list it. The same happens with `b` on the top of Left, and if both
folders were placed in Keep, each by its own `i`, before they were paired.

**2. `s` on a proposal that wasn't accepted renames another pair, and nothing shows it.**

    Left:   <DL><DT><H3>Thesis</H3><DL><DT><A HREF="https://a.test/1">One</A></DL></DL>
    Right:  <DL><DT><H3>To cite</H3><DL><DT><A HREF="https://a.test/1">One</A></DL>
            <DT><H3>Misc</H3><DL><DT><A HREF="https://a.test/2">Two</A></DL></DL>

Pair Thesis with Misc by hand, and go back to Pairings, with `2 Down Tab Down Down p 1`. Its one row
is "[ ] Thesis, To cite". Press `s`, and finish with `2a3lwy`.

`s` should be refused, as it is on that row without the other pair. It swaps the name of the pair
that's selected, and these two aren't one. Misc isn't even on the screen.

The screen stays exactly as it was, with no notice. The collection has One and Two in a folder named
Misc, where without the `s` it's Thesis. The name Thesis is in neither file.

### For the owner to decide
I saw each of these. The first three follow from rules in NOTES.md or README.md.
- **`k` to choose a title can later choose a home.** Pair A with B, carry all, press `k` on B's copy
  of a shared link, and withdraw the pair. The other shared links are disputed, but that one leaves
  A without a question. Disputes shows it as settled.
- **A discarded folder can give its name and place to links that are kept.** Pair Left's Old / Junk
  with Right's Cite, press `x` on Old, and carry the rest. Cite's links are written in Old / Junk.
- **A hangup or SIGTERM loses every decision,** since an unfinished merge isn't saved.
- **A misspelled `--not-tracking` is accepted without a word.** With `--not-tracking utm_sorce`,
  `?utm_source=1` and `?utm_source=2` are still merged. The record lists it.
- **A folder that's paired with a browser's toolbar is marked as the toolbar.** Accept Left's Thesis /
  Papers with Right's Bookmarks bar, and Papers is written with `PERSONAL_TOOLBAR_FOLDER="true"`, as
  is Left's own bar. I had no browser in which to see what an import makes of that.
- **Pairing can change where `i` puts things.** Select Right's B in Combined, and pair it with an
  earlier folder. The selection goes to the folder after B, not to the pair, and so does the next `i`.
- **Some text is misplaced or changed, with no record.** A `<DD>` after an `<HR>` becomes the note of
  the link before it, and one after the `<H1>` is dropped. An emoji written as `&#55357;&#56832;`
  becomes two replacement characters.
- **Any web page that has a `<dl>` opens as a collection,** with links such as `/home`.
