// Reads the HTML bookmark file that browsers export, known as the Netscape format.
import html
import ./bookmarks { Entry }
import ./damage
import ./tags

// Which part of the latest entry the text between tags belongs to.
type Field = title | note

type Reader {
  entries: List<Entry> = [],
  // For each <DL> that's open, whether it holds a folder's contents. The outermost doesn't, except
  // in Safari's files.
  open_lists: List<Bool> = [],
  depth: Size = 0,
  field: Field? = none,
  awaits_contents: Bool = false,  // The latest entry is a folder whose <DL> hasn't come yet.
  has_seen_list: Bool = false,
  has_unlisted_entry: Bool = false,
  is_in_html: Bool = false,
  end_of_dt: Int? = none,  // where the latest <DT> ends in the file
}

fn Reader.progress(self, text: Str) -> damage.Progress {
  damage.Progress {
    text,
    is_in_title_or_note: @field is not none,
    end_of_dt: @end_of_dt,
    has_seen_list: @has_seen_list,
    has_open_list: not @open_lists.is_empty(),
    has_unlisted_entry: @has_unlisted_entry,
    is_in_html: @is_in_html,
  }
}

// Fails with a damage.Problem, since reading a part of a damaged file would lose links.
pub fn read(file: [u8]) -> List<Entry> {
  source = damage.check_file(file)
  var reader = Reader {}, tokens = html.tokenizer(source), start = 0
  loop {
    start = tokens.position

    // The tokenizer passes over these without a token.
    while source[start..].starts_with("</>") {
      reader.add_text("</>")
      start += 3
    }

    token = tokens.next() else break
    markup = source[start..tokens.position]
    damage.check_token(token, markup, reader.progress(source[..start]))
    match token {
      :start(tag) if tags.is_own(tag) => reader.open(tag, markup, tokens.position)
      :end(name) if tags.own_names.has(name) => reader.close(name)
      _ if reader.field is none or tags.is_comment(token, markup) => {}
      // The token's own text would lack the marks around a CDATA section.
      :text(_) => reader.add_text(html.unescape(as_text(markup)))
      else => reader.add_text(as_text(markup))
    }
  }

  // The tokenizer drops a tag that never ends, which may be the end of the last note.
  dropped = source[start..]
  damage.check_end(dropped, reader.progress(source[..start]))
  reader.add_text(as_text(dropped))

  // A note has no end tag, so it has run on into the next line's indentation.
  for edit entry in reader.entries { entry.note = entry.note.trim() }
  reader.entries
}

// In HTML's text each line ends in LF, and there's no NUL.
fn as_text(markup: Str) -> Text {
  markup.replace("\r\n", "\n").replace("\r", "\n").replace("\x00", "")
}

// HTML lets some references leave out their `;`, but nothing writes them so.
fn is_unended_reference(after_ampersand: [u8]) -> Bool {
  html.parse_reference(after_ampersand, true) is some((_, size))
    and after_ampersand[size - 1] != ';'
}

// In an address, a browser uses a name only for a character that HTML has to escape.
fn is_address_text(after_ampersand: [u8]) -> Bool {
  (text, _) = html.parse_reference(after_ampersand, true) else return false
  is_escape = after_ampersand.starts_with("#") or text is "&" | "<" | ">" | "\"" | "'"
  not is_escape or is_unended_reference(after_ampersand)
}

fn Reader.open(edit self, tag: html.Tag, markup: Str, end: Int) {
  match tag.name {
    "a" => {
      link = tags.reread(markup, is_address_text) else tag
      @begin_entry(tag, markup, copy (link.get("href") else ""))
    }
    "h3" => @begin_entry(tag, markup, none)
    "dd" => @field = :note
    "dt" => (@field, @end_of_dt) = (none, end)
    "hr" => @field = none
    "html" => @is_in_html = true
    "br" => @add_text("\n")
    "dl" => {
      @open_lists.push(@awaits_contents)
      if @awaits_contents { @depth += 1 }
      (@field, @awaits_contents, @has_seen_list) = (none, false, true)
    }
    else => {}
  }
}

fn Reader.close(edit self, name: Str) {
  match name {
    "a" | "h3" => @field = none
    "html" => @is_in_html = false
    "dl" => {
      if @open_lists.pop() == true { @depth -= 1 }
      (@field, @awaits_contents) = (none, false)
    }
    else => {}
  }
}

fn Reader.begin_entry(edit self, tag: html.Tag, markup: Str, take address: Text?) {
  (@field, @awaits_contents) = (:title, address is none)
  if @open_lists.is_empty() { @has_unlisted_entry = true }
  decoded = tags.reread(markup, is_unended_reference) else tag
  attributes = decoded.attributes.filter(((name, _)) => name != "href")
  @entries.push(Entry { depth: @depth, title: "", address, attributes })
}

fn Reader.add_text(edit self, text: Str) {
  field = @field else return
  edit entry = @entries.last() else return
  match field {
    :title => entry.title.add(text)
    :note => entry.note.add(text)
  }
}
