# Notes

## Open questions
None.

## Rules that must always hold
1. I never lose a link unawares. Each one is kept, merged with its duplicate, or discarded by me,
   and the record lists all that weren't kept.
2. Two addresses that differ in a parameter that isn't on the tracking list are never merged.
3. The combined collection has each address once, in the folder that I chose if there was a choice.
4. Two folders are proposed as a pair or marked "best match" only when each is the other's best
   match, and they're joined only when I say so.
5. My original files are never changed, and I never get a collection without its record.
6. A link that I placed with `i` is never discarded by an `x` on a folder that it came from,
   whichever side it's from.
7. Enter on a row of Overlaps settles exactly the disputes that the row counts. No other link
   changes its fate or its folder.
8. A move changes nothing in an address but its host, and only a host that I named.
9. A file is either refused, or read with every link in its own folder and its address whole, within
   the limits that README.md gives. What a browser exports, or this program writes, is read.
10. `s` changes only the name of the pair that's selected.

## Other rules
Duplicates
- Only http, https, ftp and file addresses lose trailing slashes, empty parameters and tracking
  parameters. Others, such as bookmarklets, are compared exactly.
- Case, `www.`, the scheme, the fragment and the order of parameters all count. So does a tracking
  parameter that has a `;`, since it may hide another.
- Duplicates within one collection are merged too. A blank address has none.
- Of copies in one folder, the one that was picked is kept, as with `k`, or else the first. It has
  its address as written, and gains its duplicates' tags and any attribute that it lacks.
- The note of a duplicate or of a paired folder is left out only if the kept note already has it, as
  whole lines.

Moved sites
- An http or https link moves once at most, by the host that it has in its file. The whole host has
  to match, in any case, so `www.old.test` needs an option of its own.
- The host follows the last `@` before the path, the query or the fragment. An address that has a
  `\` before those isn't moved, since browsers and other programs disagree about its host.
- Addresses are compared as they'll be written, for duplicates, pairs and Overlaps alike. So with
  `old.test=New.test`, links to `old.test` and `OLD.test` can be duplicates of each other and of one
  to `New.test`, but not of one to `new.test`.
- The screens and the record's "Address" have an address as it is in its file, and "Kept as" has it
  as in the collection. The record lists the moves, with OLD and NEW as they were typed.
- An OLD that starts with a hyphen may have to be joined to the option: `--moved=-a.test=b.test`.

Pairs
- A match is scored by the addresses in both folders, over those in either, counting subfolders. A
  tie goes to the same score without subfolders. If that ties too, there's no best match, even
  between a folder and its parent. Scores go by the original collections, whatever is decided.
- The two tops are always joined. Folders that merely have the same name aren't, but `p` pairs any
  two by hand.
- A pair sits where its left folder is, and has that name until it's swapped. `s` on a proposal that
  isn't accepted changes nothing, and says so.

Carrying and discarding
- A carried branch keeps its path unless it's placed. What was discarded inside it stays so, unless
  that's all of it. `a` carries only what's waiting.
- Carrying a paired folder carries its partner too, but carrying a folder above it doesn't.
  Discarding affects only the selected branch, so a duplicate elsewhere stays.
- A folder that ends up with nothing is left out and listed in the record, unless it was carried as
  an empty one. Separator lines are dropped.

Placing and sparing
- A branch counts as placed from an `i` on it until a `b` on that very branch or on a folder that it
  came from, whatever is done to its partner. Both folders of a pair count while either one does.
- `x` on a folder or a top spares each link or subfolder below it that counts as placed, with all
  that it holds. It says how many links that is, leaving out those already discarded, and discards
  the rest, even if they were carried. `x` on the placed branch itself, or on its dispute, discards
  it.
- `i` on either folder of a pair places the pair. If it's where its right folder was placed, it
  stays until that one is put back, and then goes where the left one's own `i` put it, or else to
  its original place. If it's anywhere else, it goes to its original place when the left one is put
  back.
- When a pair is withdrawn, the right folder goes where its own `i` put it, or else to its original
  place. The left one stays where the pair was, and counts as placed if the pair was. If the right
  one took it there, that isn't an `i` of its own. So it also ends if the folder is paired again
  with one that was placed there, and that one is put back.

Disputes
- A dispute opens again if another copy is carried to another folder after the pick. One that's
  carried to the same folder merges into the picked copy. If the picked copy is discarded or put
  back, the others compete again, with each other and with any that come later.
- `l` and `r` settle only the disputes in which that side's copies have a single home.

Overlaps
- A row is two folders of the combined tree as it stands, where the top is a folder and a pair is
  one. They have a row if they're the only homes of an open dispute, counting every copy that
  Disputes offers. A dispute with three or more homes is in no row, and the screen counts those.
- Twins are two unpaired folders, one from each collection, directly inside the same folder of the
  combined tree, with exactly the same name, and no third folder of that name there. A pair counts
  as a third by the name that it keeps. Twins don't stop a write, but the question before it says
  how many rows of them remain.
- A row is marked "best match" if its folders are unpaired, are each other's best match and share at
  least two addresses, even if that's less than half. `a` joins the rows that are marked when it's
  pressed, or none if a folder would be inside itself.
- Folders are ordered as in the files: the top, Left, then Right, and a pair by its left folder. A
  row has the earlier one first. Rows go by most disputes, then the first folder, then the second.
- Under each folder are the titles of the copies that Enter would keep there.
- Left chooses the first folder and Right the second. The choice returns to the first on another
  row, after any step or undo, and on a return to the screen.
- `p` never withdraws a pair here. It's refused for the top, a paired folder, two folders of one
  collection, or a folder inside itself, and gives the first of those reasons that applies.
- Enter, `p` and `a` are one step each. The selection keeps its position, or goes to the last row.

The screens
- On any return to Branches, the tree that had the focus has it again. The first time, it's Left.
- A path that doesn't fit loses its start, and the words before it stay. Where a link's duplicates
  share a line, it lists only as many of the first three as have room for their folders' own names.

Reading files
- A UTF-8 file with no `<DL>` is refused as no bookmark file, whatever else is wrong with it.
- An attribute's name may have letters of any alphabet. `NAME=` with white space after it is
  refused, since what follows could be its value or the next attribute.
- A bookmarklet's `javascript:` or `data:` may be in any case. An icon doesn't count as its address.
- In what only looks like a tag, `&amp;` and the like aren't decoded. Line ends become LF there too.
- In an attribute, an `&` is just an `&` unless it begins a whole HTML reference with its `;`. In an
  address, that also has to be numeric, or stand for `&`, `<`, `>` or a quote. So `&reg_id=5` and
  `&reg;id=5` stay as they're written, though HTML would read `®` there.

Writing and quitting
- In the record, a control character, a line separator or a mark of direction becomes a space. In an
  address it's percent-encoded instead.
- The program checks at the start that the output folder doesn't exist, and that the one above it
  does. Only its owner can read it.
- The exit code is 0 after a write or a quit, 1 if it can't start, 2 for a wrong command line and
  130 after Ctrl-C. Once there are decisions, `q` and Ctrl-C ask first.
