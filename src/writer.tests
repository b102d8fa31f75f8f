import ./reader { read }
import ./samples { firefox }

test "a file is written as browsers write it" {
  expect write(read(firefox)).lines()[4..].join("\n") == """
    <DL><p>
        <DT><H3 ADD_DATE="17">Reefs &amp; kelp</H3>
        <DD>For chapter 2
        <DL><p>
            <DT><A HREF="https://a.test/?x=1&amp;copy=2" TAGS="coral">Atlas</A>
            <DD>Good maps
            <DT><H3>Empty</H3>
            <DL><p>
            </DL><p>
        </DL><p>
        <DT><A HREF="javascript:go(&quot;x&quot;)">Go</A>
    </DL><p>
    """
}

test "what's written reads back" (drawn: List<(u8, Text, Text?, Text, Text)>) {
  var entries = List<Entry>(), deepest = 0
  for (depth, title, address, note, tags) in drawn {
    entry = Entry {
      depth: depth % (deepest + 1),
      title,
      address,
      note: note.trim(),
      attributes: [("tags", tags)],
    }

    deepest = if entry.is_link() { entry.depth } else { entry.depth + 1 }
    entries.push(entry)
  }

  // HTML can't hold a NUL, so no entry that was read from a file has one.
  file = write(entries)
  expect read(file) == entries or file.has(0)
  expect read(write(read(file))) == read(file)
}
