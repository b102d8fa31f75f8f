// Reads the HTML bookmark file that browsers export, known as the Netscape format.
import html
import ./bookmarks { Entry }
import ./tags

pub type Problem =
  | not_utf8
  | not_bookmarks
  | cut_short
  | stray_markup(line: Int)
  | damaged_tag(line: Int)
  | lacks_dt(line: Int)
  | swallowed_tag(line: Int)

pub fn Problem.message(self) -> LogLine {
  match self {
    :not_utf8 => "it isn't UTF-8 text"
    :not_bookmarks => "it isn't a bookmark file in HTML, as a browser exports"
    :cut_short => "it ends in the middle of a list, so links may be missing"
    :stray_markup(line) => "a stray tag, comment or quote on line {line} hides the links after it"
    :damaged_tag(line) =>
      "a tag on line {line} has a stray or missing quote, or something that isn't an attribute"
    :lacks_dt(line) => "a link or a folder on line {line} doesn't follow a <DT>"
    :swallowed_tag(line) => "a stray < or a comment on line {line} would swallow a tag after it"
  }
}

// The format's own tags. In a title or a note, any other is just text.
const own_tags: [Str] = ["a", "h3", "dl", "dt", "dd", "hr", "br", "p", "html"]

// Without one of these, a link would be missing or in the wrong folder.
const tree_tags: [Str] = ["a", "h3", "dl"]

// Which part of the latest entry the text between tags belongs to.
type Field = title | note

type Reader {
  entries: List<Entry> = [],
  // For each <DL> that's open, whether it holds a folder's contents. The outermost doesn't, except
  // in Safari's files.
  open_lists: List<Bool> = [],
  depth: Size = 0,
  field: Field? = none,
  awaits_contents: Bool = false,  // The latest entry is a folder whose <DL> hasn't come yet.
  has_seen_list: Bool = false,
  has_unlisted_entry: Bool = false,
  is_in_html: Bool = false,
  end_of_dt: Int? = none,  // where the latest <DT> ends in the file
}

// Safari has no list around its top level, so only its </HTML> shows that nothing is missing.
fn Reader.is_at_end(self) -> Bool {
  @open_lists.is_empty() and not (@has_unlisted_entry and @is_in_html)
}

// Fails with a Problem. A damaged file is refused, since reading a part of it would lose links.
pub fn read(file: [u8]) -> List<Entry> {
  source = file.utf8() else fail Problem.not_utf8
  if not tags.has_tag(source, ["dl"]) { fail Problem.not_bookmarks }
  var reader = Reader {}, tokens = html.tokenizer(source), start = 0
  loop {
    start = tokens.position

    // The tokenizer passes over these without a token.
    while source[start..].starts_with("</>") {
      reader.add_text("</>")
      start += 3
    }

    token = tokens.next() else break
    markup = source[start..tokens.position]
    reader.check(token, markup, source[..start])
    match token {
      :start(tag) if is_own(tag) => reader.open(tag, markup, tokens.position)
      :end(name) if own_tags.has(name) => reader.close(name)
      _ if reader.field is none or is_comment(token, markup) => {}
      // The token's own text would lack the marks around a CDATA section.
      :text(_) => reader.add_text(html.unescape(as_text(markup)))
      else => reader.add_text(as_text(markup))
    }
  }

  if not reader.has_seen_list { fail Problem.not_bookmarks }

  // The tokenizer drops a tag that never ends, with the rest of the file. If that has a `>`, the
  // file wasn't just cut there.
  dropped = source[start..]
  drops_an_entry = begins_an_entry(dropped) or count_entries(dropped) > 0
  if drops_an_entry and (dropped.has('>') or reader.is_at_end()) {
    fail Problem.stray_markup(line_after(source[..start]))
  }

  if reader.needs_a_tag_in(dropped.trim_prefix("<")) {
    fail Problem.swallowed_tag(line_after(source[..start]))
  }

  if not reader.is_at_end() { fail Problem.cut_short }
  reader.add_text(as_text(dropped))

  // A note has no end tag, so it has run on into the next line's indentation.
  for edit entry in reader.entries { entry.note = entry.note.trim() }
  reader.entries
}

// LF, CRLF and CR each end one line.
fn line_after(text: Str) -> Int { 1 + text.count("\n") + text.count("\r") - text.count("\r\n") }

// Fails with a Problem if the token would lose or misplace something. `before` is the file up to
// it.
fn Reader.check(self, token: html.Token, markup: Str, before: Str) {
  if hides_an_entry(token, markup) { fail Problem.stray_markup(line_after(before)) }
  if token is :start(tag) and tag.name is "a" | "h3" {
    // Without its <DT>, a bookmark can't be told from a link in a note.
    if @end_of_dt != before.trim_end().size { fail Problem.lacks_dt(line_after(before)) }
    if not tags.has_only_attributes(markup) { fail Problem.damaged_tag(line_after(before)) }
  } else if @field is not none or not is_comment(token, markup) {
    // Text has tags in it only as the contents of a <script> or the like.
    inside = if token is :text(_) { markup } else { markup.trim_prefix("<") }
    if @needs_a_tag_in(inside) { fail Problem.swallowed_tag(line_after(before)) }
  }
}

fn Reader.needs_a_tag_in(self, markup: Str) -> Bool {
  tags.has_tag(markup, if @field is none { tree_tags } else { own_tags })
}

// A real <P> has no bare words in it, as `n<p and q>1` has.
fn is_own(tag: html.Tag) -> Bool {
  own_tags.has(tag.name)
    and not (tag.name == "p" and tag.attributes.any(((_, value)) => value.is_empty()))
}

// The tokenizer also calls `<?x>`, `<!x>` and `</ x>` comments.
fn is_comment(token: html.Token, markup: Str) -> Bool {
  token is :comment(_) and markup.starts_with("<!--")
}

// In HTML's text each line ends in LF, and there's no NUL.
fn as_text(markup: Str) -> Text {
  markup.replace("\r\n", "\n").replace("\r", "\n").replace("\x00", "")
}

// An unescaped `<script>` or `<!--`, or a quote that isn't closed, makes one token of the entries
// that follow it.
fn hides_an_entry(token: html.Token, markup: Str) -> Bool {
  count = count_entries(markup)
  if count == 0 { return false }
  :start(tag) = token else return true
  if tag.name != "a" { return true }

  // A bookmarklet's code may have anything in it, but it's written on its link's own line. The
  // address isn't decoded here, so that an escaped entry in it can't excuse one elsewhere.
  link = reread(markup, _ => true) else tag
  address = link.get("href") else ""
  own_line = markup.cut('\n').0.cut('\r').0
  not is_code(address) or count_entries(address) < count or count_entries(own_line) < count
}

// What looks like an entry is a <DT> that's followed by a link's or a folder's tag.
fn count_entries(markup: Str) -> Size {
  lower = markup.lower_ascii()
  (_, some(rest)) = lower.cut_text("<dt>") else return 0
  rest.split_text("<dt>").filter(item => begins_an_entry(item)).size
}

fn begins_an_entry(markup: Str) -> Bool {
  ["<a", "<h3"].any(tag => markup.trim_start().lower_ascii().starts_with(tag))
}

fn is_code(address: Str) -> Bool {
  lower = address.trim_start().lower_ascii()
  lower.starts_with("javascript:") or lower.starts_with("data:")
}

// Browsers export an address with its `&` unescaped, so the tokenizer takes `&reg_id=5` for
// `®_id=5`. This reads a tag again with each `&` escaped that `is_bare` picks by what follows it,
// and returns none if there's none.
fn reread(markup: Str, is_bare: fn([u8]) -> Bool) -> html.Tag? {
  var escaped = "", done = 0
  for at, byte in markup.bytes {
    if byte == '&' and is_bare(markup.bytes[at + 1..]) {
      escaped.add("{markup[done..at]}&amp;")
      done = at + 1
    }
  }

  if done == 0 { return none }
  [:start(tag)] = html.tokens(escaped + markup[done..]) else panic("it's still one tag")
  tag
}

// HTML lets some references leave out their `;`, but nothing writes them so.
fn is_unended_reference(after_ampersand: [u8]) -> Bool {
  html.parse_reference(after_ampersand, true) is some((_, size))
    and after_ampersand[size - 1] != ';'
}

// In an address, a browser uses a name only for a character that HTML has to escape.
fn is_address_text(after_ampersand: [u8]) -> Bool {
  (text, _) = html.parse_reference(after_ampersand, true) else return false
  is_escape = after_ampersand.starts_with("#") or text is "&" | "<" | ">" | "\"" | "'"
  not is_escape or is_unended_reference(after_ampersand)
}

fn Reader.open(edit self, tag: html.Tag, markup: Str, end: Int) {
  match tag.name {
    "a" => {
      link = reread(markup, is_address_text) else tag
      @begin_entry(tag, markup, copy (link.get("href") else ""))
    }
    "h3" => @begin_entry(tag, markup, none)
    "dd" => @field = :note
    "dt" => (@field, @end_of_dt) = (none, end)
    "hr" => @field = none
    "html" => @is_in_html = true
    "br" => @add_text("\n")
    "dl" => {
      @open_lists.push(@awaits_contents)
      if @awaits_contents { @depth += 1 }
      (@field, @awaits_contents, @has_seen_list) = (none, false, true)
    }
    else => {}
  }
}

fn Reader.close(edit self, name: Str) {
  match name {
    "a" | "h3" => @field = none
    "html" => @is_in_html = false
    "dl" => {
      if @open_lists.pop() == true { @depth -= 1 }
      (@field, @awaits_contents) = (none, false)
    }
    else => {}
  }
}

fn Reader.begin_entry(edit self, tag: html.Tag, markup: Str, take address: Text?) {
  (@field, @awaits_contents) = (:title, address is none)
  if @open_lists.is_empty() { @has_unlisted_entry = true }
  attributes =
    (reread(markup, is_unended_reference) else tag).attributes.filter(((name, _)) => name != "href")
  @entries.push(Entry { depth: @depth, title: "", address, attributes })
}

fn Reader.add_text(edit self, text: Str) {
  field = @field else return
  edit entry = @entries.last() else return
  match field {
    :title => entry.title.add(text)
    :note => entry.note.add(text)
  }
}
