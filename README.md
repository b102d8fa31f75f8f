# bookmerge

After years on two computers, you may have two sets of bookmarks that overlap. bookmerge shows them
side by side in a terminal, and helps you combine them into one. It finds the links that you saved
twice, even if their addresses differ in a trailing slash or a tracking parameter. It also finds
folders that hold mostly the same links, whatever they're called.

You get one collection for a browser to import, and a record of every link that isn't in it. Your
own files are never changed.

## Try it
The folder demo/ has two small collections. Build the program, and give it both files and the name
of a folder that doesn't exist yet:

    stet build
    tmp/main demo/laptop.html demo/office.html tmp/merged

It opens on the Pairings screen, which proposes two pairs of folders:

        Left folder                      Right folder                      Shared
    [ ] Coral papers                     To cite                           3 of 5
    [ ] Statistics                       R help                            2 of 3

Press these keys in turn, without Enter:

| Key | What it does |
|-|-|
| `a` | It accepts both pairs, so that each becomes one folder. |
| `2` | It goes to Branches, which shows both collections and the combined tree. |
| `a` | It carries every link into the combined tree. |
| `3` | It goes to Disputes, which lists two links that are now in two folders each. |
| `l` | It keeps both of those where the left collection, the laptop's, had them. |
| `w` | It asks whether to write the results. |
| `y` | It writes them and ends the program. |

The program then prints:

    15 kept in tmp/merged/bookmarks.html
    7 merged and 0 discarded, as listed in tmp/merged/discarded.txt

## Merging your own bookmarks
Export each collection from its browser as HTML, and run the program on the two files. The keys `1`
to `4` choose a screen, `?` explains every key, and `u` undoes a step.

1. **Pairings** proposes folders to join. Enter accepts a pair, and `s` swaps which name it keeps.
2. **Branches** is where you decide about each branch, which is a link or a folder with all that it
   holds. `c` carries it into the combined tree, and `i` places it in the folder that's selected
   there. `x` discards it, but spares what you placed from inside it. `b` puts it back, undecided.
3. **Disputes** lists the links that were carried to more than one folder. Left and Right choose a
   link's home, and Enter picks it.
4. **Overlaps** settles many disputes at once. Each row is two folders that dispute links, or that
   are twins with the same name. Enter gives those links to the folder that you choose, and `p`
   joins the two folders instead.

Once every link is decided, `w` writes the new folder. Import its bookmarks.html into your browser,
and keep discarded.txt in case you miss a link. If you quit before that, your decisions are lost.

Two kinds of option change which addresses count as the same:

- The program ignores `utm_source`, `gclid` and the other tracking parameters that `?` lists.
  `--tracking NAME` adds one to that list, and `--not-tracking NAME` takes one off.
- If a site has changed its name, `--moved old.test=new.test` gives its links the new host in the
  collection. Give the option once for each site.

NOTES.md has the exact rules.

## What's proved
The compiler proves these rules for any links and folders, as the program has read them. The proofs
don't help if it misreads a file, and they don't rule out a crash.

- **No link is lost.** Nothing can be written while a link is undecided. After that, the collection
  has the address of each link that you didn't discard, or one that counts as the same. The record
  describes each link that isn't kept.
- **No address is there twice,** unless it's blank. Each kept link is directly in its home folder,
  with its own title and the notes of its duplicates. A pair of folders has the notes of both.
- **Different addresses aren't merged.** Two addresses count as the same only if they differ in
  nothing but trailing slashes, empty parameters and tracking parameters, after any `--moved`. That
  option changes nothing in an address but a host that you named.
- **Folders are proposed as a pair** exactly when each is the other's best match, with no tie, and
  has more than half of its addresses in the other.
- **You make the decisions.** A step discards a link, picks a copy or joins two folders only if you
  asked for that, and a step that's refused changes nothing. A link is merged into a copy in another
  folder only if you picked that copy. Swapping a pair's name changes nothing else.
- **Discarding a folder spares the branches in it that count as placed,** and discards every other
  link there. What you pressed `i` on counts until you put it back, and so does its partner. This is
  proved for one decision at a time.
- **Disputes are all shown, and can be ended.** Each disputed link is on the list, and a pick ends
  its dispute with that copy kept. A row of Overlaps counts exactly the open disputes whose only
  homes are its two folders. Choosing one of them ends those disputes, and leaves each other link as
  it was.

Two more rules are checked as the program runs. A step that would put a folder inside itself is
refused, and the proofs rest on that check. The limits in package.stet let the program only read the
two collections and write the new folder.

## What's only tested
- **Reading and writing HTML** is tested on generated files, both sound and damaged, and on
  handwritten samples in the style of Firefox and Safari. No browser has been tried on the output.
- **The options, the keys and the screens** are tested by typing into the program. That includes
  which decisions a key asks for, and undo.
- **The rest of what decisions do** is compared with a slow model, after random decisions. That
  covers which steps are accepted, which links a carry takes along, where a placed pair ends up, the
  names of folders, the order of Overlaps, its twins, and what the record says about each link.
  That identical links are both in the record is also only tested.
- **Tags and other attributes** are tested to survive a merge with a duplicate.
- **Both files appear together or not at all,** which is tested on a simulated disk that fails.
- **Large collections** of up to 200,000 links are merged by the scripts in test/.

To check all of this, run `stet prove --thorough` and then `stet test --thorough --scripts`.

## Damaged files
What a browser exports, or this program writes, is read. If a file is refused, the program says
what's wrong, makes no folder, and exits with 1. It refuses one that isn't UTF-8, has no `<DL>`, or
ends in the middle of a list. Safari's top level has no list, and ends at `</HTML>`.

A file that was edited by hand or made by a script is also refused if it breaks one of these rules.
The message then gives the line, and LF, CRLF and CR each count as one line end.

- A link's or a folder's tag has only attributes, set apart by white space. Each is NAME or
  NAME=VALUE. A name has only letters, digits, `_`, `-`, `.` and `:`. A value is wholly in quotes, or
  has no quote at all.
- Each link and folder follows a `<DT>`, with only white space between. So a note can't hold an `<A>`.
- In a title or a note, neither a comment nor what only looks like a tag may swallow one of the
  format's own tags. `n<k` would, if no `>` comes before the next tag, and so would a `<script>` that
  isn't closed. Write `&lt;` there. Elsewhere, a stray tag may not swallow the tag of a link, a
  folder or a list.
- No stray markup or missing quote may hide an entry, which is a `<DT>` and then an `<A>` or an
  `<H3>`. But a bookmarklet's code can look like one, so that's allowed within a `javascript:` or
  `data:` address, on the link's own line.

The format's own tags are `<A>`, `<H3>`, `<DL>`, `<DT>`, `<DD>`, `<HR>`, `<BR>`, `<P>` and `<HTML>`,
with their end tags. In a title or a note, anything else that looks like a tag is kept as it's
written, as in `vector<bool>`. So is a `<P>` with bare words in it, as in `n<p and q>1`. A comment
there is left out.

## Limits
- A damaged tag isn't noticed if it still has only attributes. So `HREF="a">b">` and `HREF=a b` are
  read as `a`, and `HREF="a>A 12" x>` as `a>A 12`. A tag that runs on like that can swallow a `<DL>`
  or a `</DL>`, which moves links to another folder. After a bookmarklet, it can also swallow an entry
  on the same line, which isn't in the record. Of two attributes with one name, the first counts.
- The format's own tags act even in a title or a note, where they may be meant as words. So the title
  `The <p> tag` loses its `<p>`, `t<dt and x>0` ends a note, and a `</DL>` ends the folder there.
- A comment between entries is passed over unless it has a whole entry. If it has a `<DL>` or a
  `</DL>`, links can be in another folder, and an `<A>` in it with no `<DT>` isn't read.
- In an address, `&amp;`, `&lt;`, `&#5;` and the like are always decoded, though a browser that
  doesn't escape addresses may have meant them as written. So `?gclid=1&lt;id=5` is read as one
  tracking parameter, and is merged with `?gclid=1&lt;id=6`, which the record lists.
- Folders that are nested a thousand deep are slow.
