# Notes

## Open questions
None.

## Rules that must always hold
1. I never lose a link unawares. Each one is kept, merged with its duplicate, or discarded by me,
   and the record lists all that weren't kept.
2. Two addresses that differ in a parameter that isn't on the tracking list are never merged.
3. The combined collection has each address once, in the folder that I chose if there was a choice.
4. Two folders are proposed as a pair or marked "best match" only when each is the other's best
   match, and they're joined only when I say so.
5. My original files are never changed, and I never get a collection without its record.
6. A link that I placed with `i` is never discarded by an `x` on a folder that it came from,
   whichever side it's from.
7. Enter on a row of Overlaps settles exactly the disputes that the row counts. No other link
   changes its fate or its folder.
8. A move changes nothing in an address but its host, and only a host that I named.
9. A file is either refused, or read with every link in its own folder and its address whole, within
   the limits that README.md gives. What a browser exports, or this program writes, is still read.
10. `s` changes only the name of the pair that's selected.

## Other rules
Addresses
- Only http, https, ftp and file addresses lose trailing slashes and tracking parameters. Others,
  such as bookmarklets, are compared exactly, and a blank address has no duplicates.
- Case, `www.`, the scheme, the fragment and the order of parameters all count. Empty parameters
  don't. A tracking parameter that has a `;` counts, since it may hide another.
- Duplicates within one collection are merged too.
- The kept copy has its own title and its address as written. It gains its duplicates' notes and
  tags, and any attribute that it lacks. Of copies in one folder the first is kept, unless `k` picks
  another.
- A duplicate's note is left out only if the kept note already has it, as whole lines. The same goes
  for the notes of two paired folders.

Moved sites
- Addresses are compared as they'll be written. So links that are the same after `--moved` are
  duplicates like any others: they're merged or disputed, and count toward pairs and Overlaps.
- Case still counts there. With `old.test=New.test`, links to `old.test` and `OLD.test` can be
  duplicates of each other and of one to `New.test`, but not of one to `new.test`.
- The host follows the last `@` before the path, the query or the fragment. An address that has a
  `\` before those isn't moved, since browsers and other programs disagree about its host.
- The record spells OLD and NEW as they were typed. An OLD that starts with a hyphen may have to be
  joined to the option, as in `--moved=-a.test=b.test`.

Pairs
- A match is scored by the addresses in both folders, over those in either, counting subfolders. A
  tie goes to the same score without subfolders. If that ties too, nothing is proposed, even between
  a folder and its parent.
- For a proposal, more than half of each folder's addresses have to be in the other. For a mark on
  Overlaps, they have to share at least two, and both be unpaired. Both go by the original
  collections, whatever has been decided since.
- The two tops are always joined. Folders that merely have the same name aren't, but `p` pairs any
  two by hand.
- A pair sits where its left folder is, and has that name until it's swapped. `s` on a proposal that
  isn't accepted changes nothing, and says so.

Branches and disputes
- On any return to Branches, the tree that had the focus has it again. The first time, it's Left.
- A carried branch keeps its path, unless `i` carries it into another folder. A step that would put
  a folder inside itself is refused.
- `i` on either folder of a pair moves the pair. If the pair is withdrawn, the left folder stays
  where the pair was. The right one goes where it was last put by an `i` on itself, or else to its
  original place.
- `b` on a paired folder, or above it, never ends an `i` that was pressed on the other. A pair that's
  where its right folder was placed stays until that one is put back, and then goes where the left
  one's own `i` put it, or else to its original place. A pair that's anywhere else goes to its
  original place when the left one is put back.
- Carrying a paired folder carries its partner too, but carrying a folder above it doesn't.
  Discarding affects only the selected branch, so a duplicate elsewhere stays.
- `x` on a folder or a top leaves as it is each link or subfolder below it that was placed with `i`,
  anywhere, with all that the subfolder holds. It discards the rest, even if `c` or `a` carried it.
  `x` on the placed link or subfolder itself discards it, and so does `x` on its dispute.
- Something counts as placed until it's put back. Both folders of a pair do while either one does,
  so if each had its own `i`, both have to be put back. A left folder that stays where its withdrawn
  pair was placed still counts. That isn't an `i` of its own, so it ends if the folder is paired
  again with one that was placed there, and that one is put back.
- The number of links that were spared leaves out those that were already discarded.
- Carrying a branch leaves alone what was discarded inside it, unless that's all of it.
- A dispute opens again if another copy is carried to another folder after the pick. One that's
  carried to the same folder merges into the picked copy. If the picked copy is discarded or put
  back, the others compete again, with each other and with any that come later.
- `l` and `r` settle only the disputes in which that side's copies have a single home.
- A folder that ends up with nothing is left out and listed in the record, unless it was carried as
  an empty one. Separator lines are dropped.

Overlaps
- A row is two folders of the combined tree as it stands. The top is a folder, and a pair is one.
- Two folders have a row if they're the only homes of an open dispute, counting every copy that
  Disputes offers. A dispute with three or more homes is in no row, and the screen counts those.
- Twins have a row too. They're two unpaired folders, one from each collection, directly inside the
  same folder, with exactly the same name, and no third folder of that name there. A pair counts as
  a third by the name that it keeps. A folder that isn't in the combined tree doesn't count.
- Folders are ordered as in the files: the top, Left, then Right, and a pair by its left folder. A
  row has the earlier one first. Rows go by most disputes, then the first folder, then the second.
- Enter keeps the copy in the chosen folder that's picked already, or else the first there. Those
  are the titles that are listed under each folder.
- Left chooses the first folder and Right the second. The choice returns to the first on another
  row, after any step or undo, and on a return to the screen.
- `p` never withdraws a pair here. It's refused for the top, a paired folder, two folders of one
  collection, or a folder inside itself, and gives the first of those reasons that applies.
- `a` joins the rows that are marked when it's pressed, or none if a folder would be inside itself.
- Enter, `p` and `a` are one step each. The selection keeps its position, or goes to the last row.
- Twins don't stop a write, but the question before it says how many rows of them remain.

Paths on the screen
- A path that doesn't fit loses its start, and the words before it stay. Where a link's duplicates
  share a line, it lists only as many of the first three as have room for their folders' own names.

Files
- A file that isn't UTF-8, or that ends in the middle of a list, is refused. Safari's top level has
  no list, and ends at `</HTML>`.
- A file is also refused if a stray tag, comment or quote would hide an entry, even one that was
  commented out on purpose. Outside titles and notes, so is one in which a stray tag, but not a
  comment, would swallow the tag of a link, a folder or a list. The message gives the line.
- A file with no `<DL>` is refused as no bookmark file, whatever else is wrong with it.
- An attribute's name may have letters of any alphabet. `NAME=` with white space after it is refused,
  since what follows could be its value or the next attribute.
- In what only looks like a tag, `&amp;` and the like aren't decoded. Line ends become LF there too.
- What looks like an entry inside a link's tag is allowed only within a `javascript:` or `data:`
  address, on that link's own line. The scheme may be in any case, and an icon isn't an address.
- In an attribute, an `&` is just an `&` unless it begins a whole HTML reference with its `;`. In an
  address, that also has to be numeric, or stand for `&`, `<`, `>` or a quote. So `&reg_id=5` and
  `&reg;id=5` stay as they're written, though HTML would read `®` there.
- In the record, a control character, a line separator or a mark of direction becomes a space. In an
  address it's percent-encoded instead.
- The output folder mustn't exist yet, and the one above it must. That's checked at the start. Only
  its owner can read it.
- The exit code is 0 after a write or a quit, 1 if it can't start, 2 for a wrong command line and
  130 after Ctrl-C. Once there are decisions, `q` and Ctrl-C ask first.
