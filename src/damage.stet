// Every reason to refuse a bookmark file. The reader calls the three checks, and below them each
// rule of README.md's "Damaged files" has a function, in the same order.
import html
import unicode
import ./tags

pub type Problem =
  | not_utf8
  | not_bookmarks
  | cut_short
  | damaged_tag(line: Int)
  | lacks_dt(line: Int)
  | swallowed_tag(line: Int)  // A single tag, such as a <DL>, would be lost inside other markup.
  | hidden_entry(line: Int)   // A whole link or folder would be lost, along with its <DT>.

pub fn Problem.message(self) -> LogLine {
  match self {
    :not_utf8 => "it isn't UTF-8 text"
    :not_bookmarks => "it isn't a bookmark file in HTML, as a browser exports"
    :cut_short => "it ends in the middle of a list, so links may be missing"
    :damaged_tag(line) =>
      "a tag on line {line} has a stray or missing quote, or something that isn't an attribute"
    :lacks_dt(line) => "a link or a folder on line {line} doesn't follow a <DT>"
    :swallowed_tag(line) => "a stray < or a comment on line {line} would swallow a tag after it"
    :hidden_entry(line) => "a stray tag, comment or quote on line {line} hides the links after it"
  }
}

// How far the reader has got.
pub data Progress {
  text: Str,  // the file up to here
  is_in_title_or_note: Bool,
  end_of_dt: Int?,  // where the latest <DT> ends in the file
  has_seen_list: Bool,
  has_open_list: Bool,
  has_unlisted_entry: Bool,
  is_in_html: Bool,
}

// LF, CRLF and CR each end one line.
fn Progress.line(self) -> Int {
  1 + @text.count("\n") + @text.count("\r") - @text.count("\r\n")
}

// Returns the file's text, unless it's no bookmark file at all. This comes before any other check.
pub fn check_file(file: [u8]) -> Str {
  source = file.utf8() else fail Problem.not_utf8
  if not has_tag(source, ["dl"]) { fail Problem.not_bookmarks }
  source
}

// Fails if the next token, which is written as `markup`, would lose or misplace something. If it
// breaks several rules, the order here decides which message is given.
pub fn check_token(token: html.Token, markup: Str, so_far: Progress) {
  if hides_an_entry(token, markup) { fail Problem.hidden_entry(so_far.line()) }
  if token is :start(tag) and tag.name is "a" | "h3" {
    if not follows_a_dt(so_far) { fail Problem.lacks_dt(so_far.line()) }
    if not has_only_attributes(markup) { fail Problem.damaged_tag(so_far.line()) }
  } else if swallows_a_tag(token, markup, so_far) {
    fail Problem.swallowed_tag(so_far.line())
  }
}

// The tokenizer drops a tag that never ends, with the rest of the file, and that's `dropped`. If it
// has a `>`, the file wasn't just cut there.
pub fn check_end(dropped: Str, so_far: Progress) {
  if not so_far.has_seen_list { fail Problem.not_bookmarks }
  drops_an_entry = opens_an_entry(dropped) or count_entries(dropped) > 0
  if drops_an_entry and (dropped.has('>') or not is_cut_short(so_far)) {
    fail Problem.hidden_entry(so_far.line())
  }

  if runs_over_a_tag(dropped, so_far) { fail Problem.swallowed_tag(so_far.line()) }
  if is_cut_short(so_far) { fail Problem.cut_short }
}

// The rule that a file is complete. Safari has no list around its top level, so only its </HTML>
// shows that nothing is missing.
fn is_cut_short(so_far: Progress) -> Bool {
  so_far.has_open_list or (so_far.has_unlisted_entry and so_far.is_in_html)
}

const spaces = ascii_set(" \t\n\r\x0c")
const after_word = ascii_set(" \t\n\r\x0c>")
const after_tag_name = ascii_set(" \t\n\r\x0c/>")
const quotes = ascii_set("\"'")

// The rule that a link's or a folder's tag has only attributes, each with white space before it.
fn has_only_attributes(tag: Str) -> Bool {
  var rest = tag[tag.find_in(after_tag_name) else tag.size..]
  while rest.trim_start() != ">" {
    if rest.bytes.skip(0, spaces) == 0 { return false }
    rest = after_attribute(rest.trim_start()) else return false
  }

  true
}

// What follows the NAME or NAME=VALUE that the text starts with. It's none if there isn't one.
fn after_attribute(text: Str) -> Str? {
  (name, value) = text[..try text.find_in(after_word)].cut('=')
  if name.is_empty() or not name.chars.all(is_in_names) { return none }
  unquoted = value else return text[name.size..]
  rest = text[name.size + 1..]
  if rest.starts_with("\"") { return rest[1..].cut('"').1 }
  if rest.starts_with("'") { return rest[1..].cut('\'').1 }

  // HTML takes the word after `NAME= ` for its value, though it may be meant as the next attribute.
  if unquoted.find_in(quotes) is not none or rest.bytes.skip(0, spaces) > 0 { return none }
  rest[unquoted.size..]
}

fn is_in_names(char: Char) -> Bool {
  char is '0'..='9' | '_' | '-' | '.' | ':' or unicode.is_letter(char)
}

// The rule that each link and folder follows a <DT>. Without one, a bookmark can't be told from a
// link in a note.
fn follows_a_dt(so_far: Progress) -> Bool { so_far.end_of_dt == so_far.text.trim_end().size }

// The rule that nothing swallows one of the format's own tags. A comment between entries may.
fn swallows_a_tag(token: html.Token, markup: Str, so_far: Progress) -> Bool {
  // Text has tags in it only as the contents of a <script> or the like.
  if token is :text(_) { return has_tag(markup, needed_tags(so_far)) }
  if tags.is_comment(token, markup) and not so_far.is_in_title_or_note { return false }
  runs_over_a_tag(markup, so_far)
}

// Whether a tag or a comment has a needed tag inside it. Its own `<` is left out, or else a sound
// <DL> would be found inside itself.
fn runs_over_a_tag(markup: Str, so_far: Progress) -> Bool {
  has_tag(markup.trim_prefix("<"), needed_tags(so_far))
}

// Without one of these, a link would be missing or in the wrong folder.
const tree_tags: [Str] = ["a", "h3", "dl"]

fn needed_tags(so_far: Progress) -> [Str] {
  if so_far.is_in_title_or_note { tags.own_names } else { tree_tags }
}

// The rule that nothing hides an entry. An unescaped `<script>` or `<!--`, or a quote that isn't
// closed, makes one token of the entries that follow it.
fn hides_an_entry(token: html.Token, markup: Str) -> Bool {
  count = count_entries(markup)
  if count == 0 { return false }
  :start(tag) = token else return true
  if tag.name != "a" { return true }

  // A bookmarklet's code may have anything in it, but it's written on its link's own line. The
  // address isn't decoded here, so that an escaped entry in it can't excuse one elsewhere.
  link = tags.reread(markup, _ => true) else tag
  address = link.get("href") else ""
  own_line = markup.cut('\n').0.cut('\r').0
  not is_code(address) or count_entries(address) < count or count_entries(own_line) < count
}

fn is_code(address: Str) -> Bool {
  lower = address.trim_start().lower_ascii()
  lower.starts_with("javascript:") or lower.starts_with("data:")
}

// The tokenizer makes a token of anything, as a browser does, so the rules look for tags in the raw
// text. These three do that, and one can't stand in for another.

// Finds a single start or end tag anywhere, by its whole name. So `<abbr>` isn't an `<a>`, and
// neither is a `<a` with nothing after it.
fn has_tag(text: Str, names: [Str]) -> Bool {
  (_, some(rest)) = text.cut('<') else return false
  rest.split('<').any(after => {
    tag = after.trim_prefix("/")
    tag.find_in(after_tag_name) is some(end)
      and names.any(name => tag[..end].equals_no_case_ascii(name))
  })
}

// Looks only at the start of the text, and only at how a start tag begins. So it finds a link's or
// a folder's tag even if that's cut off, or runs into its first attribute.
fn opens_an_entry(text: Str) -> Bool {
  ["<a", "<h3"].any(tag => text.trim_start().lower_ascii().starts_with(tag))
}

// Counts whole entries anywhere: each plain `<DT>` that's followed by what opens one.
fn count_entries(text: Str) -> Size {
  lower = text.lower_ascii()
  (_, some(rest)) = lower.cut_text("<dt>") else return 0
  rest.split_text("<dt>").filter(item => opens_an_entry(item)).size
}
