# bookmerge

Combines two bookmark collections into one, on a full terminal screen. It recognizes the same
address despite trailing slashes and tracking parameters, and proposes pairs of folders that hold
mostly the same links, whatever they're called.

Export each collection from its browser as HTML. To try it on the two small ones in demo/:

    stet build
    tmp/main demo/laptop.html demo/office.html tmp/merged

There are three screens. `?` explains every key, and `u` undoes a step.

1. **Pairings.** Enter accepts a proposed pair of folders, and `s` swaps which name it keeps.
2. **Branches.** `c` carries a branch or a link into the combined tree, and `x` discards it. `a`
   carries all that's still waiting.
3. **Disputes.** A link that was carried to different folders needs one home. Left and Right choose
   it, and Enter picks it.

Once every link is decided, `w` creates the folder that you named, with two files in it.
bookmarks.html is the collection, for a browser to import. discarded.txt lists each link that was
discarded or merged. In the demo, typing `a2a3lwy` goes through all of that. Your own files are
never changed, and an unfinished merge isn't saved.

The tracking parameters are `utm_source`, `gclid`, `fbclid` and the like, and the help lists them
all. `--tracking NAME` adds one, and `--not-tracking NAME` takes one off.

## What's proved
- Two addresses that count as the same have all the same parameters, apart from listed ones, and
  links are grouped as duplicates exactly when their addresses count as the same.
- Given those groups and your decisions, a link is discarded only if you marked it so, a merged link
  has a duplicate that's kept, and no address is kept twice. A carried link is merged into another
  folder's copy only after it has yielded to a pick.
- There are no results to write while a link is waiting or disputed.
- Given the counts of shared links, two folders are proposed only if each is a strictly better match
  for the other than any rival.

## What's only tested
- That trailing slashes and tracking parameters are ignored, and that nothing else in an address is.
- Counting shared links, and that each pair that deserves it is proposed. Both are compared with a
  slow model.
- Turning keys into decisions, and those into the tree and the two files. After random decisions,
  and after a run of the built program on 100,000 links, every original link has to be in exactly
  one of the files.
- Reading bookmark files, on samples in the style of Firefox and Safari. No browser has been tried
  on the output.
- That the two files appear together or not at all, on a simulated disk that fails.

At run time, the limits in package.stet let the program only read the two collections and write the
new folder.
