# Reviews

## 2027-01-07, at 288a38b
I read the code and ran the built program on a pseudo-terminal. I tried:
- 300 sessions of random keys, clicks and window sizes down to 1×1, with `--moved`. Nothing
  panicked. Each link was in exactly one file, no address was kept twice, and merged notes survived.
- `--moved` with users, ports, case, odd hosts and wrong values.
- Files that were joined, nested, linked, piped or replaced during the merge, and the program's own
  output merged with itself, which came out the same.
- An output folder that exists, is a dangling link, or appears just before the write.
- 300 MB of icons, 2,000 copies of a folder on each side and 100,000 copies of one address. The
  slowest step took 5 s.
- Unescaped markup in addresses, titles and notes.

I found no bug with well-formed files. Both bugs need a character that a browser would have escaped,
as in a file that was edited by hand or made by a script.

### Bugs
**1. A stray quote cuts an address short, and two different addresses are merged.** Type `awy` on:

    Left:   <DL><DT><A HREF="https://a.test/s?q="reef"&page=1">Reef</A></DL>
    Right:  <DL><DT><A HREF="https://a.test/s?q="kelp"&page=2">Kelp</A></DL>

Both links should be kept whole, or the files refused. They differ in `q` and `page`, so SPEC.md and
rule 2 of NOTES.md rule out a merge, and README.md's limits don't cover this.

The program exits with 0 and says "1 kept" and "1 merged". The record gives Kelp's address as
`https://a.test/s?q=`, so neither address can be had back from it. The collection has only:

    <A HREF="https://a.test/s?q=" REEF"&PAGE="1&quot;" KELP"&PAGE="2&quot;">Reef</A>

A missing quote also gets through if the title has one. `<A HREF="https://a.test/1>The "best"
reef</A>` is kept with the address `https://a.test/1>The ` and a blank title.

**2. A `<` in a folder's note puts links in the wrong folders, without a word.** With `<DL></DL>` as
Right, type `awy` on this Left:

    <DL>
    <DT><H3>Thesis</H3>
    <DL>
    <DT><H3>Proofs</H3>
    <DD>for n<k
    <DL><DT><A HREF="https://a.test/1">One</A></DL>
    <DT><A HREF="https://a.test/2">Two</A>
    </DL>
    </DL>

One should be in Thesis / Proofs and Two in Thesis, as they are with `n&lt;k`, or the file should be
refused. NOTES.md says that a carried branch keeps its path.

The program exits with 0. Proofs is empty, One is in Thesis and Two is at the top. The note has
become "for n", and the record lists nothing.

With the note `See <a href="https://b.test/">the erratum</a> before citing`, Proofs is emptied too.
The note's link becomes a bookmark, and the words "before citing" are in neither file.

### For the owner to decide
I saw each of these. The first five are gaps that README.md or NOTES.md names.
- **A link can vanish after a bookmarklet that lacks its quote.** `<DL><DT><A
  HREF="javascript:x()>B</A><DT><A HREF="https://a.test/">Lost</A></DL>` gives one garbled link and
  an empty record.
- **Only a link that follows a `<DT>` is protected from stray markup,** though one without it is read
  too. In a list, `<A HREF="1">a <!-- b</A><A HREF="2">c --> d</A>` loses the second, with no record.
- **`?gclid=1&lt;id=5` is merged with `?gclid=1&lt;id=6`.** The record lists it.
- **Case counts after a move.** With `--moved old.test=New.test`, links to `https://old.test/a` and
  `https://new.test/a` are both kept, though a browser takes them for one address.
- **`https://DOM\ann@old.test/b` isn't moved,** and nothing says so. By the ticket's words, its host
  is `old.test`.
- **Unescaped text that looks like a tag is dropped from titles and notes,** with no record.
  `Why vector<bool> is odd` becomes `Why vector is odd`, and `if n<k and p>0.5` becomes `if n0.5`.
  The title `The <a> element` becomes two links, one with no address.
- **An attribute that differs between duplicates is lost,** unless it's the tags or the keyword. Two
  Firefox keyword searches with one address and different `POST_DATA` are merged, and the second's
  `POST_DATA` is in neither file.
- **`?utm_source=x?id=1` is merged with `?utm_source=x?id=2`.** A `;` in a tracking parameter makes
  it count, but a second `?` doesn't. The record lists it.
