// Writes a collection as the HTML bookmark file that browsers import.
import ./bookmarks { Entry }

// Browsers' importers go by these exact tags, with one entry to a line.
pub fn write(entries: [Entry]) -> Text {
  var file = """
    <!DOCTYPE NETSCAPE-Bookmark-file-1>
    <META HTTP-EQUIV="Content-Type" CONTENT="text/html; charset=UTF-8">
    <TITLE>Bookmarks</TITLE>
    <H1>Bookmarks</H1>
    <DL><p>

    """

  for at, entry in entries {
    indent = "    ".repeat(entry.depth + 1)
    file.add("{indent}<DT>{element(entry)}\n")
    if not entry.note.is_empty() { file.add("{indent}<DD>{escape(entry.note)}\n") }
    if not entry.is_link() { file.add("{indent}<DL><p>\n") }

    open_depth = if entry.is_link() { entry.depth } else { entry.depth + 1 }
    next_depth = entries.get(at + 1)?.depth else 0
    for depth in reverse next_depth..open_depth { file.add("{"    ".repeat(depth + 1)}</DL><p>\n") }
  }

  file + "</DL><p>\n"
}

fn element(entry: Entry) -> Text {
  attributes =
    entry.attributes.map(((name, value)) => " {name.upper_ascii()}=\"{escape(value)}\"").join("")
  address = entry.address else return "<H3{attributes}>{escape(entry.title)}</H3>"
  "<A HREF=\"{escape(address)}\"{attributes}>{escape(entry.title)}</A>"
}

// An Html value won't do here, since it would replace a bookmarklet's address with a harmless one.
pub fn escape(text: Str) -> Text {
  var escaped = ""
  for char in text.chars {
    match char {
      '&' => escaped.add("&amp;")
      '<' => escaped.add("&lt;")
      '>' => escaped.add("&gt;")
      '"' => escaped.add("&quot;")
      '\n' | '\r' => escaped.add("&#{Int(char)};")
      else => escaped.push_char(char)
    }
  }

  escaped
}
