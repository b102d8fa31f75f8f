// What a stretch of HTML looks like as it's written. The tokenizer makes a token of anything, as a
// browser does, so it can't tell a damaged tag from a sound one.
import unicode

const spaces = ascii_set(" \t\n\r\x0c")
const after_word = ascii_set(" \t\n\r\x0c>")
const after_tag_name = ascii_set(" \t\n\r\x0c/>")
const quotes = ascii_set("\"'")

// Whether a start or an end tag with one of these names begins anywhere in the text.
pub fn has_tag(text: Str, names: [Str]) -> Bool {
  (_, some(rest)) = text.cut('<') else return false
  rest.split('<').any(after => {
    tag = after.trim_prefix("/")
    tag.find_in(after_tag_name) is some(end)
      and names.any(name => tag[..end].equals_no_case_ascii(name))
  })
}

// Whether a start tag has only attributes after its name, each with white space before it.
pub fn has_only_attributes(tag: Str) -> Bool {
  var rest = tag[tag.find_in(after_tag_name) else tag.size..]
  while rest.trim_start() != ">" {
    if rest.bytes.skip(0, spaces) == 0 { return false }
    rest = after_attribute(rest.trim_start()) else return false
  }

  true
}

// What follows the NAME or NAME=VALUE that the text starts with. It's none if there isn't one.
fn after_attribute(text: Str) -> Str? {
  (name, value) = text[..try text.find_in(after_word)].cut('=')
  if name.is_empty() or not name.chars.all(is_in_names) { return none }
  unquoted = value else return text[name.size..]
  rest = text[name.size + 1..]
  if rest.starts_with("\"") { return rest[1..].cut('"').1 }
  if rest.starts_with("'") { return rest[1..].cut('\'').1 }

  // HTML takes the word after `NAME= ` for its value, though it may be meant as the next attribute.
  if unquoted.find_in(quotes) is not none or rest.bytes.skip(0, spaces) > 0 { return none }
  rest[unquoted.size..]
}

fn is_in_names(char: Char) -> Bool {
  char is '0'..='9' | '_' | '-' | '.' | ':' or unicode.is_letter(char)
}
