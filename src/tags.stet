// Where the bookmark format sees a tag differently from HTML's tokenizer.
import html

// The format's own tags. In a title or a note, any other is just text.
pub const own_names: [Str] = ["a", "h3", "dl", "dt", "dd", "hr", "br", "p", "html"]

// A real <P> has no bare words in it, as `n<p and q>1` has.
pub fn is_own(tag: html.Tag) -> Bool {
  own_names.has(tag.name)
    and not (tag.name == "p" and tag.attributes.any(((_, value)) => value.is_empty()))
}

// The tokenizer also calls `<?x>`, `<!x>` and `</ x>` comments.
pub fn is_comment(token: html.Token, markup: Str) -> Bool {
  token is :comment(_) and markup.starts_with("<!--")
}

// Browsers export an address with its `&` unescaped, so the tokenizer takes `&reg_id=5` for
// `®_id=5`. This reads a tag again with each `&` escaped that `is_bare` picks by what follows it,
// and returns none if there's none.
pub fn reread(markup: Str, is_bare: fn([u8]) -> Bool) -> html.Tag? {
  var escaped = "", done = 0
  for at, byte in markup.bytes {
    if byte == '&' and is_bare(markup.bytes[at + 1..]) {
      escaped.add("{markup[done..at]}&amp;")
      done = at + 1
    }
  }

  if done == 0 { return none }
  [:start(tag)] = html.tokens(escaped + markup[done..]) else panic("it's still one tag")
  tag
}
