# Notes

## Open questions
- The spec names no file format. The program uses the HTML bookmark file that every browser exports
  and imports.
- The spec speaks of "listed tracking parameters" and gives no list. The program has one built in,
  which the command line can change.
- "Each is the other's best match" leaves ties open. A folder with two equally good matches has no
  best one, so neither is proposed.

## Rules that must always hold
1. I never lose a link unawares. Each one is kept, merged with its duplicate, or discarded by me,
   and the record lists all that weren't kept.
2. Two addresses that differ in a parameter that isn't on the tracking list are never merged.
3. The combined collection has each address once, in the folder that I chose if there was a choice.
4. Two folders are proposed as a pair only when each is the other's best match, and they're joined
   only when I say so.
5. My original files are never changed, and I never get a collection without its record.
