# bookmerge

Combines two bookmark collections into one, on a full terminal screen. It recognizes the same
address despite trailing slashes and tracking parameters, and proposes pairs of folders that hold
mostly the same links, whatever they're called.

Export each collection from its browser as HTML. To try it on the two small ones in demo/:

    stet build
    tmp/main demo/laptop.html demo/office.html tmp/merged

There are four screens. `?` explains every key, and `u` undoes a step.

1. **Pairings.** Enter accepts a proposed pair of folders, and `s` swaps which name an accepted
   pair keeps.
2. **Branches.** `c` carries a branch or a link into the combined tree, and `x` discards it. `a`
   carries all that's still waiting. `i` places it in the folder that's selected in Combined. `x` on
   a folder spares whatever you placed from inside it, and says how many links that is. `b` puts a
   branch back, and never ends an `i` that you pressed on its partner.
3. **Disputes.** A link that was carried to different folders needs one home. Left and Right choose
   it, and Enter picks it.
4. **Overlaps.** Each row is two folders of the combined tree, and counts the open disputes that have
   just those two homes. Left and Right choose a folder, and Enter makes it the home of them all. `p`
   joins the two folders instead, and `a` joins every row that's marked "best match". That mark means
   that they're unpaired, share at least two addresses and are each other's best match, even if they
   share less than half. Twins have a row too: two unpaired folders, one from each collection, that
   are the only two of their name in one folder. They don't stop you from writing. A dispute with
   three or more homes is in no row, so settle it on Disputes, or join some of its homes.

Once every link is decided, `w` creates the folder that you named, with two files in it.
bookmarks.html is the collection, for a browser to import. discarded.txt lists each link that was
discarded or merged. In the demo, typing `a2a3lwy` goes through all of that. Your own files are
never changed, and an unfinished merge isn't saved.

The tracking parameters are `utm_source`, `gclid`, `fbclid` and the like, and the help lists them
all. `--tracking NAME` adds one, and `--not-tracking NAME` takes one off.

If a site has changed its name, `--moved old.test=new.test` gives its http and https links the new
host in the collection. Give the option once for each site. The whole host has to match, in any
case, so `www.old.test` needs an option of its own. Nothing else about a link changes, and it moves
once at most, by the host that it has in your file. Links that have the same address after the move
are duplicates, so the collection still has each address once. The screens show addresses as they
are in your files. So does "Address" in the record, while "Kept as" is as in the new collection. The
record also lists the moves. An address with a `\` before its path isn't moved.

## Damaged files
What a browser exports, or this program writes, is read. A file that was edited by hand or made by a
script is refused if it breaks one of these rules. The program then says what's wrong and on which
line, makes no folder, and exits with 1. LF, CRLF and CR each count as one line end.

- A link's or a folder's tag has only attributes, set apart by white space. Each is NAME or
  NAME=VALUE. A name has only letters, digits, `_`, `-`, `.` and `:`. A value is wholly in quotes, or
  has no quote at all.
- Each link and folder follows a `<DT>`, with only white space between. So a note can't hold an `<A>`.
- In a title or a note, neither a comment nor what only looks like a tag may swallow one of the
  format's own tags. `n<k` would, if no `>` comes before the next tag, and so would a `<script>` that
  isn't closed. Write `&lt;` there.
- No stray markup or missing quote may hide an entry, which is a `<DT>` and then an `<A>` or an
  `<H3>`. But a bookmarklet's code can look like one, so that's allowed within a `javascript:` or
  `data:` address, on the link's own line.

The format's own tags are `<A>`, `<H3>`, `<DL>`, `<DT>`, `<DD>`, `<HR>`, `<BR>`, `<P>` and `<HTML>`,
with their end tags. In a title or a note, anything else that looks like a tag is kept as it's
written, as in `vector<bool>`. So is a `<P>` with bare words in it, as in `n<p and q>1`. A comment
there is left out.

## Limits
- A damaged tag isn't noticed if it still has only attributes. So `HREF="a">b">` and `HREF=a b` are
  read as `a`, and `HREF="a>A 12" x>` as `a>A 12`. A tag that runs on like that can swallow a `<DL>`
  or a `</DL>`, which moves links to another folder. After a bookmarklet, it can also swallow an entry
  on the same line, which isn't in the record. Of two attributes with one name, the first counts.
- The format's own tags act even in a title or a note, where they may be meant as words. So the title
  `The <p> tag` loses its `<p>`, `t<dt and x>0` ends a note, and a `</DL>` ends the folder there.
- A comment between entries is passed over unless it has a whole entry. If it has a `<DL>` or a
  `</DL>`, links can be in another folder, and an `<A>` in it with no `<DT>` isn't read.
- In an address, `&amp;`, `&lt;`, `&#5;` and the like are always decoded, though a browser that
  doesn't escape addresses may have meant them as written. So `?gclid=1&lt;id=5` is read as one
  tracking parameter, and is merged with `?gclid=1&lt;id=6`, which the record lists.
- Folders that are nested a thousand deep are slow.

## What's proved
These rules are proved for the links and folders as the program has read them, so they don't help if
it misreads a file. Reading and writing HTML, reading the options, what each key asks for and what
the screens show are only tested. The proofs don't rule out a crash.

- **Addresses.** Two http, https, ftp or file addresses count as the same exactly when they differ
  only in trailing slashes, empty parameters, and tracking parameters that have no `;`. Any other
  addresses have to be identical. Links are duplicates exactly when their addresses count as the same
  and aren't blank. Here and below, a link's address is the one that it has after any `--moved`.
- **Moves.** An http or https address whose host you named gets that host's new name, once, and
  nothing else in it changes. Any other address stays as it is, and so does one with a `\` before its
  path.
- **Pairs.** Two folders are proposed exactly when each is the other's best match, with no tie, and
  has more than half of its addresses in the other. A match goes by the share of their addresses that
  are in both. Folders qualify for Overlaps' "best match" exactly when each is the other's best match
  and they share at least two addresses. Putting that mark on a row is only tested.
- **Decisions.** A step discards a link, picks a copy or joins two folders only if you asked for
  that, and a step that's refused changes nothing. After any step or undo, the combined tree, the
  disputes and the tally are up to date.
- **Discarding.** Discarding a folder spares each link or subfolder in it that counts as placed, or
  that's paired with one that does, with all that it holds. It discards every other link there. What
  you pressed `i` on counts as placed until you put back that very thing or a folder that it came
  from, whatever you do to its partner. Until then, such a link is discarded only if you discard that
  link itself. These rules are proved for one decision at a time. That a step makes each of its
  decisions in turn is only tested.
- **Names.** Swapping a pair's name changes nothing else. That `s` asks for the selected pair is only
  tested.
- **Disputes.** A link is merged into a copy in another folder only if you picked that copy. Every
  disputed link is on the list of open disputes, and a pick ends its dispute with that copy kept. Of
  copies that share a folder, the first is kept unless you picked another.
- **Overlaps.** Each open dispute that has exactly two homes has a row, and a row counts each dispute
  between its two folders once, and no other. Choosing one of the two as their home ends each of
  those disputes with a copy kept there, and no other link changes its fate or its folder.
- **The collection.** There's nothing to write while a link is waiting or disputed. After that, the
  collection has the address of each link that you didn't discard, or one that counts as the same,
  and has no address twice, apart from blank ones. Each kept link is there once, directly inside its
  home folder, with its own title and address and the notes of all that were merged into it. A pair
  of folders that's in the collection has the notes of both.
- **The record.** It describes each link that isn't kept. What the record says is only tested: the
  addresses, "Kept as", the list of moves, which heading a link comes under, and that two identical
  links are both listed.

## What's only tested
- **Reading and writing HTML.** What's written has to read back the same. The reader is also given
  samples in the style of Firefox and Safari, and generated addresses in which any `&` may be bare.
  A file that's cut short has to give every entry or be refused. Generated tags, quotes and line ends
  check the rules for damaged files, and a file with markup in its titles and notes has to be refused
  or read just as it would with that escaped. No browser has been tried on the output, and the
  samples are written by hand.
- **The rest of what decisions do:** that a valid step is accepted, which links a carry takes along,
  where a moved branch or pair stays after later steps, how long a folder that only moved with its
  partner counts as placed, the names of folders and which are left out. After random decisions, both
  files are compared with a slow model, which checks each copy, its folder and its lines in the
  record.
- **The rest of Overlaps:** which folders are twins, the order of the rows, that there are no others,
  the count of disputes with three or more homes, and which of a folder's copies is kept. The slow
  model checks those too. Generated keys check that the rows on the screen are current.
- That undo restores the earlier choices, and that tags and other attributes survive a merge with a
  duplicate, or a move.
- **The screens,** including the count of spared links, and turning keys into decisions. A script
  also merges 100,000 links through the built program, and every original link has to be in exactly
  one of the files. Another uses Overlaps on 200,000 links in 4,000 folders, and a third moves 500
  sites in 200,000 links.
- That the two files appear together or not at all, on a simulated disk that fails.

## What's checked at run time
- Each step is checked for a folder inside itself, and refused if it has one. The proof that every
  kept link is in the tree rests on that check, which is proved to refuse only such steps.
- The limits in package.stet let the program only read the two collections and write the new folder.
