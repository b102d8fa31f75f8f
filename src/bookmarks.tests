test "a duplicate's note, tags and keyword survive" {
  var entry = Entry {
    depth: 0,
    title: "A",
    note: "Mine",
    attributes: [("tags", "x,y"), ("add_date", "1")],
  }

  other = Entry {
    depth: 1,
    title: "B",
    note: "Theirs",
    attributes: [("add_date", "2"), ("shortcuturl", "k"), ("tags", "y, z")],
  }

  entry.absorb(other)
  entry.absorb(other)
  expect entry == Entry {
    depth: 0,
    title: "A",
    note: "Mine\nTheirs",
    attributes: [("tags", "x,y,z"), ("add_date", "1"), ("shortcuturl", "k")],
  }
}
