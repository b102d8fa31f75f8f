// What comes out of a finished merge: the collection, and the record of what isn't in it.
import ./bookmarks { Entry, has_note }
import ./combined
import ./layout { Row }
import ./merge { Merge }
import ./sources { Id }
import ./writer

pub const collection_name = "bookmarks.html"
pub const record_name = "discarded.txt"

pub type Results { pub readonly collection: Text, pub readonly record: Text }

// There are none while any link is waiting or disputed.
pub fn Results.of_merge(merge: Merge) -> Results? {
  claim (result is not none) == merge.is_finished()
  claim if result is some(files) { files.collection == writer.write(collection(merge)) }

  // Each original link is in the combined tree, or else is described in the record.
  claim if result is some(files) {
    every id in 0..merge.trees.nodes.size {
      if merge.trees.is_link(id) {
        layout.has_row(merge.combined.rows, id) or files.record.contains(describe(merge, id))
      }
    }
  }

  if not merge.is_finished() { return none }
  Results { collection: writer.write(collection(merge)), record: record(merge) }
}

fn collection(merge: Merge) -> List<Entry> {
  // It has the combined tree's rows, apart from the top.
  claim result.size == merge.combined.rows.size - 1
  claim every at, entry in result { stands_for(entry, merge, merge.combined.rows[at + 1]) }

  // Unless she discarded a link, it has the link's new address, or one that counts as the same.
  claim if merge.is_finished() {
    every id, node in merge.trees.nodes {
      if node.new_address(merge.trees.moved) is some(own)
          and merge.chosen.marks[id] is not :discarded {
        any entry in result {
          entry.address is some(kept)
            and (kept == own or sources.are_same(kept, own, merge.trees.tracking))
        }
      }
    }
  }

  // And it has no address twice.
  claim if merge.is_finished() {
    every b in 0..result.size {
      every a in 0..b {
        if result[a].address is some(one) and result[b].address is some(other) {
          not sources.are_same(one, other, merge.trees.tracking)
        }
      }
    }
  }

  proof combined.kept_links_differ(merge.combined.value, merge.trees.value, merge.chosen.value)
  entries = merge.combined.rows[1..].map(row => entry_for(merge, row))
  prove every at in 1..merge.combined.rows.size {
    entries[at - 1].address
      == merge.trees.nodes[merge.combined.rows[at].id].new_address(merge.trees.moved)
  }

  proof combined.carried_links_live_on(merge.combined.value, merge.trees.value, merge.chosen.value)
  entries
}

// A link has its own title, its own address after any move, and the notes of all that were merged
// into it. A pair of folders has the notes of both.
spec fn stands_for(entry: Entry, merge: Merge, row: Row) -> Bool {
  if row.id >= merge.trees.nodes.size { return false }
  own = merge.trees.nodes[row.id].entry
  entry.depth + 1 == row.depth
    and entry.address == merge.trees.nodes[row.id].new_address(merge.trees.moved)
    and has_note(entry.note, own.note)
    and (every id, node in merge.trees.nodes {
      if merge.chosen.partner(row.id) == id { has_note(entry.note, node.entry.note) }
    })
    and if own.address is not none {
      entry.title == own.title
        and entry.note.starts_with(own.note)
        and every id, fate in merge.combined.fates {
          if fate is :merged(kept) and kept == row.id {
            has_note(entry.note, merge.trees.nodes[id].entry.note)
          }
        }
    }
}

fn entry_for(merge: Merge, row: Row) -> Entry {
  claim stands_for(result, merge, row)

  namesake = merge.chosen.namesake(row.id)
  node = merge.trees.nodes[namesake]
  var entry = Entry {
    ..node.entry,
    depth: row.depth - 1,
    address: node.new_address(merge.trees.moved),
  }

  proof bookmarks.has_itself(entry.note)
  if merge.chosen.partner(namesake) is some(partner) {
    entry.absorb(merge.trees.nodes[partner].entry)
  }

  copies = merge.trees.copies(row.id)
  proof combined.merges_stay_in_their_group(
    merge.combined.value, merge.trees.value, merge.chosen.value,
  )
  prove every id, fate in merge.combined.fates {
    if fate is :merged(kept) and kept == row.id { copies.has(id) }
  }

  spec joined = entry
  prove if merge.trees.is_link(row.id) { joined.note == merge.trees.nodes[row.id].entry.note }
  for at, other in copies {
    invariant entry.note.starts_with(joined.note)
    invariant every note: Text {
      if has_note(joined.note, note) { has_note(entry.note, note) }
    }

    invariant every done in copies[..at] {
      if merge.combined.fates[done] == :merged(row.id) {
        has_note(entry.note, merge.trees.nodes[done].entry.note)
      }
    }

    if merge.combined.fates[other] == :merged(row.id) {
      entry.absorb(merge.trees.nodes[other].entry)
    }
  }

  entry
}

// The nodes that each section of the record lists.
data LeftOut { discarded: List<Id> = [], merged: List<Id> = [], folders: List<Id> = [] }

fn list_left_out(merge: Merge) -> LeftOut {
  claim every id, fate in merge.combined.fates {
    result.discarded.has(id) == (merge.trees.is_link(id) and merge.chosen.marks[id] is :discarded)
      and result.merged.has(id) == (merge.trees.is_link(id) and fate is :merged(_))
  }

  trees = merge.trees.value
  shown = Set.of(merge.combined.rows.map(row => row.id))
  var left_out = LeftOut {}
  for id, fate in merge.combined.fates {
    invariant every other, its_fate in merge.combined.fates {
      left_out.discarded.has(other)
          == (other < id and trees.is_link(other) and its_fate is :discarded)
        and left_out.merged.has(other)
          == (other < id and trees.is_link(other) and its_fate is :merged(_))
    }

    if not trees.is_link(id) {
      if not shown.has(merge.chosen.stand_in(trees, id)) { left_out.folders.push(id) }
    } else if fate is :discarded {
      left_out.discarded.push(id)
    } else if fate is :merged(_) {
      left_out.merged.push(id)
    }
  }

  left_out
}

fn record(merge: Merge) -> Text {
  claim every id, fate in merge.combined.fates {
    if merge.trees.is_link(id) and fate is :discarded | :merged(_) {
      result.contains(describe(merge, id))
    }
  }

  trees = merge.trees.value
  tally = merge.combined.tally
  left_out = list_left_out(merge)
  var text = """
    What isn't in {collection_name}

    {census(merge, sources.left_top)}
    {census(merge, trees.right_top)}
    {tally.kept} kept, {tally.merged} merged with a duplicate, {tally.discarded} discarded
    Tracking parameters: {one_line(trees.tracking.join(" "))}

    """

  for move in trees.moved { text.add("Moved: {move.from} to {move.to}\n") }
  add_section(edit text, merge, "DISCARDED LINKS", left_out.discarded)
  add_section(edit text, merge, "LINKS MERGED WITH A DUPLICATE", left_out.merged)
  add_section(edit text, merge, "FOLDERS LEFT OUT, WITH NOTHING TO HOLD", left_out.folders)
  text
}

fn census(merge: Merge, top: Id) -> Text {
  title = merge.trees.nodes[top].entry.title
  "{one_line(title)}: {merge.trees.links_in(top).size.with_noun("link", "links")}"
}

fn add_section(edit text: Text, merge: Merge, heading: Str, ids: [Id]) {
  claim text.starts_with(old text)
  claim every id in ids { text.contains(describe(merge, id)) }

  text.add("\n{heading}\n")
  if ids.is_empty() { text.add("\nNone.\n") }
  for at, id in ids {
    invariant every done in ids[..at] { text.contains(describe(merge, done)) }

    text.add(describe(merge, id))
  }
}

// Says enough for the user to make the bookmark again, and which copy was kept if there's one.
fn describe(merge: Merge, id: Id) -> Text {
  claim if merge.trees.nodes[id].entry.address is some(address) {
    result.contains(address_field("Address", address))
  }

  trees = merge.trees.value
  node = trees.nodes[id]
  var lines = "\n" + field("Title", node.entry.title)
  if node.entry.address is some(address) { lines.add(address_field("Address", address)) }
  lines.add(field("Was in", trees.folder_path(id)))
  if not node.entry.note.is_empty() { lines.add(field("Note", node.entry.note)) }
  for (name, value) in node.entry.attributes {
    if name == "tags" { lines.add(field("Tags", value)) }
    if name == "shortcuturl" { lines.add(field("Keyword", value)) }
  }

  if merge.kept_copy(id) is some(kept)
      and trees.nodes[kept].new_address(trees.moved) is some(address) {
    lines.add(address_field("Kept as", address) + field("Kept in", merge.home_path(kept)))
  }

  lines
}

fn field(name: Str, value: Str) -> Text { "{"{name}:".pad_end(8)} {one_line(value)}\n" }

// A space in place of a character would make it another address.
fn address_field(name: Str, address: Str) -> Text {
  var encoded = ""
  for char in address.chars {
    if char.is_unsafe_to_print() {
      encoded.add("{char}".percent_encode())
    } else {
      encoded.push_char(char)
    }
  }

  field(name, encoded)
}

// Titles come from web pages, so one mustn't add lines to the record or send a terminal commands.
fn one_line(text: Str) -> Text {
  var line = ""
  for char in text.chars {
    line.push_char(if char.is_unsafe_to_print() { ' ' } else { char })
  }

  line
}
