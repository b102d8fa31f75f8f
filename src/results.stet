// What comes out of a finished merge: the collection, and the record of what isn't in it.
import ./bookmarks { Entry }
import ./merge { Merge }
import ./sources { Id }

pub const collection_name = "bookmarks.html"
pub const record_name = "discarded.txt"

pub type Results { pub readonly collection: Text, pub readonly record: Text }

// There are none while any link is waiting or disputed.
pub fn Results.of_merge(merge: Merge) -> Results? {
  claim (result is not none) == merge.is_finished()

  if not merge.is_finished() { return none }
  Results { collection: bookmarks.write(collection(merge)), record: record(merge) }
}

fn collection(merge: Merge) -> List<Entry> {
  merge.combined.rows[1..].map(row => {
    namesake = merge.chosen.namesake(row.id)
    var entry = Entry { ..merge.trees.nodes[namesake].entry, depth: row.depth - 1 }
    if merge.chosen.partner(namesake) is some(partner) {
      entry.absorb(merge.trees.nodes[partner].entry)
    }

    for other in merge.trees.copies(row.id) {
      if merge.combined.fates[other] == :merged(row.id) {
        entry.absorb(merge.trees.nodes[other].entry)
      }
    }

    entry
  })
}

fn record(merge: Merge) -> Text {
  trees = merge.trees.value
  tally = merge.combined.tally
  shown = Set.of(merge.combined.rows.map(row => row.id))
  var discarded = "", merged = "", folders = ""
  for id, fate in merge.combined.fates {
    if not trees.is_link(id) {
      if not shown.has(merge.chosen.stand_in(trees, id)) { folders.add(describe(merge, id)) }
    } else if fate is :discarded {
      discarded.add(describe(merge, id))
    } else if fate is :merged(_) {
      merged.add(describe(merge, id))
    }
  }

  header = """
    What isn't in {collection_name}

    {census(merge, sources.left_top)}
    {census(merge, trees.right_top)}
    {tally.kept} kept, {tally.merged} merged with a duplicate, {tally.discarded} discarded
    Tracking parameters: {one_line(trees.tracking.join(" "))}

    """

  header
    + section("DISCARDED LINKS", discarded)
    + section("LINKS MERGED WITH A DUPLICATE", merged)
    + section("FOLDERS LEFT OUT, WITH NOTHING TO HOLD", folders)
}

fn census(merge: Merge, top: Id) -> Text {
  title = merge.trees.nodes[top].entry.title
  "{one_line(title)}: {merge.trees.links_in(top).size.with_noun("link", "links")}"
}

fn section(heading: Str, items: Str) -> Text {
  "\n{heading}\n{if items.is_empty() { "\nNone.\n" } else { items }}"
}

// Says enough for the user to make the bookmark again, and which copy was kept if there's one.
fn describe(merge: Merge, id: Id) -> Text {
  trees = merge.trees.value
  node = trees.nodes[id]
  var lines = "\n" + field("Title", node.entry.title)
  if node.entry.address is some(address) { lines.add(field("Address", address)) }
  lines.add(field("Was in", trees.folder_path(id)))
  if not node.entry.note.is_empty() { lines.add(field("Note", node.entry.note)) }
  for (name, value) in node.entry.attributes {
    if name == "tags" { lines.add(field("Tags", value)) }
    if name == "shortcuturl" { lines.add(field("Keyword", value)) }
  }

  if merge.kept_copy(id) is some(kept) and trees.nodes[kept].entry.address is some(address) {
    lines.add(field("Kept as", address) + field("Kept in", merge.home_path(kept)))
  }

  lines
}

fn field(name: Str, value: Str) -> Text { "{"{name}:".pad_end(8)} {one_line(value)}\n" }

// Titles come from web pages, so one mustn't add lines to the record or send a terminal commands.
fn one_line(text: Str) -> Text {
  var line = ""
  for char in text.chars {
    line.push_char(if Int(char) is 0..=0x1f | 0x7f..=0x9f { ' ' } else { char })
  }

  line
}
