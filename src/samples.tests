// Collections for tests, written as outlines. In "a Reefs[ b c ] Empty[ ]", a word is a link to
// https://WORD.test, and a word that ends in a bracket opens a folder.
import ./address
import ./bookmarks { Entry }
import ./choices { Decision }
import ./merge { Merge }
import ./sources { Id, Sources }

pub fn entries(outline: Str) -> List<Entry> {
  var found = List<Entry>(), depth = 0
  for word in outline.words() {
    if word == "]" {
      depth -= 1
    } else if word.strip_suffix("[") is some(title) {
      found.push(Entry { depth, title })
      depth += 1
    } else {
      found.push(Entry { depth, title: word, address: "https://{word}.test" })
    }
  }

  found
}

pub fn both(left: Str, right: Str) -> Sources {
  Sources.new("L", entries(left), "R", entries(right), address.usual_tracking)
}

// Finds a node by a path such as "L/Reefs/b".
pub fn find(both: Sources, path: Str) -> Id {
  for id in 0..both.nodes.size {
    if both.path(id).replace(" / ", "/") == path { return id }
  }

  panic("there's no {path}")
}

pub fn id_of(merge: Merge, path: Str) -> Id { find(merge.trees.value, path) }

// Makes a decision, and expects it to change something.
pub fn make(edit merge: Merge, decision: Decision) { expect merge.decide([decision]) }

// Makes an outline from generated numbers. There are few addresses, so that duplicates are common.
pub fn generated(numbers: [u8]) -> Text {
  var outline = "", depth = 0
  for at, number in numbers {
    match number % 10 {
      0 | 1 => {
        outline.add("F{at}[ ")
        depth += 1
      }
      2 | 3 => if depth > 0 {
        outline.add("] ")
        depth -= 1
      }
      else => outline.add("l{number % 10} ")
    }
  }

  outline + "] ".repeat(depth)
}

// Makes any decision that the screen could ask for, from generated numbers.
pub fn any_decision(merge: Merge, kind: u8, first: u8, second: u8) -> Decision {
  trees = merge.trees.value
  (a, b) = (first % trees.nodes.size, second % trees.nodes.size)
  match kind % 10 {
    0 | 1 => :pair(
      first % trees.right_top,
      trees.right_top + second % (trees.nodes.size - trees.right_top),
    )
    2 => :unpair(a)
    3 => :swap_name(a)
    4 => :carry(a)
    5 | 6 => :place(a, b)
    7 => :discard(a)
    8 => :put_back(a)
    else => if trees.is_link(a) { :pick(a) } else { :carry_rest }
  }
}

// Files in the style of two browsers.
pub const firefox = """
  <!DOCTYPE NETSCAPE-Bookmark-file-1>
  <TITLE>Bookmarks</TITLE>
  <H1>Bookmarks Menu</H1>
  <DL><p>
      <DT><H3 ADD_DATE="17">Reefs &amp; kelp</H3>
      <DD>For chapter 2
      <DL><p>
          <DT><A HREF="https://a.test/?x=1&copy=2" TAGS="coral">Atlas</A>
          <DD>Good maps
          <HR>
          <DT><H3>Empty</H3>
          <DL><p>
          </DL><p>
      </DL><p>
      <DT><A HREF="javascript:go(&quot;x&quot;)">Go</A>
  </DL>
  """

pub const safari = """
  <!DOCTYPE NETSCAPE-Bookmark-file-1>
  <HTML>
  <Title>Bookmarks</Title>
  <H1>Bookmarks</H1>
  <DT><H3 FOLDED>Favorites</H3>
  <DL><p>
      <DT><A HREF="https://a.test/">Atlas</A>
  </DL><p>
  <DT><A HREF="https://b.test/">Buoys</A>
  <DT><H3 FOLDED id="com.apple.ReadingList">Reading List</H3>
  <DL><p>
      <DT><A HREF="https://c.test/">Currents</A>
  </DL><p>
  </HTML>
  """
