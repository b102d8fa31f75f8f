import ./choices
import ./moves { Move }
import ./reader
import ./samples { any_decision, both, generated }
import ./sources { Sources }

fn finish(edit merge: Merge) -> Results {
  _ = merge.decide([:carry_rest])
  _ = merge.decide(merge.combined.disputes
    .filter(each_one => each_one.is_open)
    .map(dispute => { choices.Decision.pick(dispute.copies[0]) }))
  Results.of_merge(merge) else panic("nothing is left to decide")
}

test "there are no results while a link is waiting or disputed" {
  var merge = Merge.new(both("A[ a ]", "a"))
  expect Results.of_merge(merge) is none
  expect merge.decide([:carry_rest]) and Results.of_merge(merge) is none
  expect merge.decide([:pick(2)]) and Results.of_merge(merge) is not none
}

test "the record says what went, from where, and what's left of it" {
  left = [
    Entry { depth: 0, title: "Reefs" },
    Entry { depth: 1, title: "Atlas", address: "https://a.test/" },
    Entry { depth: 1, title: "Old\nAddress: x\x1b", address: "https://old.test", note: "Dead?" },
  ]
  right = [
    Entry { depth: 0, title: "Misc" },
    Entry {
      depth: 1,
      title: "Maps",
      address: "https://a.test?gclid=1",
      attributes: [("tags", "sea")],
    },
  ]

  var merge = Merge.new(Sources.new("a.html", left, "b.html", right, ["gclid"]))
  expect merge.decide([:discard(3)])
  results = finish(edit merge)
  expect reader.read(results.collection)
    == [left[0], Entry { ..left[1], attributes: [("tags", "sea")] }]
  expect results.record == """
    What isn't in bookmarks.html

    a.html: 2 links
    b.html: 1 link
    1 kept, 1 merged with a duplicate, 1 discarded
    Tracking parameters: gclid

    DISCARDED LINKS

    Title:   Old Address: x{" "}
    Address: https://old.test
    Was in:  a.html / Reefs
    Note:    Dead?

    LINKS MERGED WITH A DUPLICATE

    Title:   Maps
    Address: https://a.test?gclid=1
    Was in:  b.html / Misc
    Tags:    sea
    Kept as: https://a.test/
    Kept in: Combined / Reefs

    FOLDERS LEFT OUT, WITH NOTHING TO HOLD

    Title:   Misc
    Was in:  b.html

    """
}

test "the record keeps an address whole, and a title on its own line" {
  link = Entry { depth: 0, title: "A\u{2028}Address: x\u{202e}", address: "javascript:// Go\ngo()" }
  var merge = Merge.new(Sources.new("L", [link], "R", [], []))
  expect merge.decide([:discard(1)])
  expect finish(edit merge).record
    .contains("Title:   A Address: x \nAddress: javascript:// Go%0Ago()\n")
}

test "any text is safe to show in the record, and any address can be had back" (drawn: List<u8>) {
  // These are around the controls, and the separators and marks of direction.
  chars = drawn.map(code => Char.of(if code < 192 { u32(code) } else { 0x2000 + u32(code - 192) }))
  text = chars.map(char => "{char else panic("it's in range")}").join("").replace("%", "")
  link = Entry { depth: 0, title: text, address: "data:{text}", note: "({text})" }
  var merge = Merge.new(Sources.new(text, [link, link], "R", [], []))
  lines = finish(edit merge).record.lines().map(line => copy line)
  expect lines.size == 23 and not lines.join("").chars.any(char => char.is_unsafe_to_print())

  // One of the six lines at the top begins with the file's name, whatever that is.
  for name in ["Address: ", "Kept as: "] {
    written = lines[6..].filter_map(line => line.strip_prefix(name))
    expect written.map(address => address.percent_decode()) == [link.address]
  }
}

test "a pair keeps both folders' details under the name that was chosen" {
  toolbar: List<(Text, Text)> = [("personal_toolbar_folder", "true")]
  left = [Entry { depth: 0, title: "Bar", attributes: toolbar }]
  right = [Entry { depth: 0, title: "Favorites", note: "Daily" }]
  var merge = Merge.new(Sources.new("L", left, "R", right, []))
  expect merge.decide([:pair(1, 3), :swap_name(1)])
  expect reader.read(finish(edit merge).collection) == [Entry { ..right[0], attributes: toolbar }]
}

test "a note survives a merge even if it's a part of a longer one" {
  left = [
    Entry { depth: 0, title: "A", note: "Not for sharing" },
    Entry { depth: 1, title: "a", address: "https://a.test", note: "Cite in chapter 12" },
  ]
  right = [Entry { ..left[0], note: "for sharing" }, Entry { ..left[1], note: "Cite in chapter 1" }]
  var merge = Merge.new(Sources.new("L", left, "R", right, []))
  expect merge.decide([:pair(1, 4)])
  expect reader.read(finish(edit merge).collection).map(entry => entry.note)
    == ["Not for sharing\nfor sharing", "Cite in chapter 12\nCite in chapter 1"]
}

test "of two keywords, the kept copy's is in the collection and the other's in the record" {
  one = Entry {
    depth: 0,
    title: "A",
    address: "https://a.test/",
    attributes: [("shortcuturl", "one")],
  }

  two = Entry { ..one, address: "https://a.test", attributes: [("shortcuturl", "two")] }
  var merge = Merge.new(Sources.new("L", [one], "R", [two], []))
  results = finish(edit merge)
  expect reader.read(results.collection) == [one]
  expect results.record.contains("\nKeyword: two\nKept as: https://a.test/\n")
}

const renamed: List<Move> = [Move { from: "old.test", to: "new.test" }]

test "a move leaves a link's title, note and other attributes" {
  text = "https://old.test/a"
  link = Entry {
    depth: 0,
    title: text,
    address: text,
    note: text,
    attributes: [("icon_uri", text)],
  }

  var merge = Merge.new(Sources.new("L", [link], "R", [], [], renamed))
  expect reader.read(finish(edit merge).collection)
    == [Entry { ..link, address: "https://new.test/a" }]
}

test "a link that moves to another's address is merged with it, unless a parameter differs" {
  left = [Entry { depth: 0, title: "Old", address: "https://old.test/a?id=1" }]
  right = [
    Entry { depth: 0, title: "New", address: "https://new.test/a/?id=1", note: "Cite" },
    Entry { depth: 0, title: "Other", address: "https://new.test/a?id=2" },
  ]

  var merge = Merge.new(Sources.new("L", left, "R", right, [], renamed))
  results = finish(edit merge)
  expect reader.read(results.collection)
    == [Entry { ..left[0], address: "https://new.test/a?id=1", note: "Cite" }, right[1]]
  expect results.record.contains("Address: https://new.test/a/?id=1\n")
  expect results.record.contains("Kept as: https://new.test/a?id=1\n")
}

fn addresses_in(entries: [Entry]) -> List<Text> { entries.filter_map(entry => entry.address) }

fn recorded(section: Str) -> List<Text> {
  section.lines().filter_map(line => line.strip_prefix("Address: ")).map(text => copy text)
}

// This looks only at the two texts that come out.
test "whatever is decided, each original link is in the collection or the record" (
  left: [u8; 12],
  right: [u8; 12],
  steps: List<(u8, u8, u8)>,
) {
  var merge = Merge.new(both(generated(left), generated(right))), has_discarded = false
  for (kind, first, second) in steps {
    decision = any_decision(merge, kind, first, second)
    if decision is :discard(_) { has_discarded = true }
    _ = merge.decide([decision]) catch _ { false }
  }

  results = finish(edit merge)
  kept = addresses_in(reader.read(results.collection))
  (before, some(after)) = results.record.cut_text("LINKS MERGED") else panic("it has that section")
  (discarded, merged) = (recorded(before), recorded(after))
  originals = addresses_in(samples.entries(generated(left) + generated(right)))

  expect (kept + discarded + merged).sorted() == originals.sorted()
  expect Set.of(kept).size == kept.size and merged.all(address => kept.has(address))
  expect has_discarded or discarded.is_empty()
}
