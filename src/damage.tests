// The tests go through the reader, and are in the order of the rules.
import ./bookmarks { Entry }
import ./reader { read }
import ./samples { firefox, safari }
import ./writer { escape, write }

// Why the file is refused. It's none if the file is read.
fn refusal(file: [u8]) -> Problem? {
  _ = read(file) catch problem { return problem }
  none
}

test "each message about a place in the file gives its line" {
  problem = each(Problem.damaged_tag(12), :lacks_dt(12), :swallowed_tag(12), :hidden_entry(12))
  expect problem.message().unquoted().contains(" line 12 ")
}

test "a refusal gives the right line if lines end in CR alone" {
  expect refusal("<DL>\r<DT><A HREF=a>A</A>\r<!-- <DT><A HREF=b>B</A> -->\r</DL>")
    == :hidden_entry(3)
}

test "LF, CRLF and CR each count as one line end, however they're mixed" (drawn: List<u8>) {
  line_ends = ["\n", "\r\n", "\r "]  // The space keeps a CR apart from the next LF.
  gap = drawn.map(choice => line_ends[choice % line_ends.size]).join("")
  expect refusal("<DL>{gap}<!-- <DT><A HREF=b>B</A> -->{gap}</DL>") == :hidden_entry(drawn.size + 1)
}

// A file is a bookmark file, and is complete.

test "other files are refused" {
  expect refusal(each("", `{"roots": {}}`, "<a href=x>x</a>")) == :not_bookmarks
  expect refusal([0xff, 0xfe]) == :not_utf8
}

test "a file that's cut anywhere in its list is refused" {
  start = firefox.find_bytes("<DL><p>") else panic("it has a list")
  for size in start + 4..firefox.size { expect refusal(firefox[..size]) == :cut_short }
}

test "a Safari file that's cut between its folders is refused" {
  expect read(safari).map(entry => entry.depth) == [0, 1, 0, 0, 1]
  expect refusal(safari.cut_text("b.test").0) == :cut_short
}

test "wherever a browser's file is cut, what's accepted has all of its entries" {
  file = each(firefox, safari)
  whole = read(file)
  for size in 0..file.size {
    expect (read(file[..size]) catch _ { whole }) == whole
  }
}

test "a file whose outer list is closed needs no </HTML>" {
  expect read("<HTML><DL><DT><A HREF=a>a</A></DL>").map(entry => entry.depth) == [0]
}

// A link's or a folder's tag has only attributes.

test "a file is refused if a tag has a stray quote, or lacks one" {
  entry = each(
    `<A HREF="https://a.test/s?q="reef"&page=1">Reef</A>`,
    `<A HREF="https://a.test/1>The "best" reef</A>`,
    `<A HREF="https://a.test/1>A 12" reef</A>`,
    `<A HREF=https://a.test/1">One</A>`,
    `<A HREF="javascript:x()>B</A><DT><A HREF="https://a.test/">Lost</A>`,
    `<H3 ADD_DATE="1>The "best" reefs</H3><DL></DL>`,
  )
  expect refusal("<DL><DT>{entry}</DL>") == :damaged_tag(1)
  expect refusal("<DL>\n<DT>\n{entry}\n</DL>") == :damaged_tag(3)
}

test "a tag whose quote is never closed hides its own link" {
  entry = `<A HREF="https://a.test/1>One</A>`
  expect refusal("<DL><DT>{entry}</DL>") == :hidden_entry(1)
  expect refusal("<DL>\n<DT>\n{entry}\n</DL>") == :hidden_entry(3)
}

// Which rule a stray or missing quote breaks depends on where the next quote is.
fn expect_quote_refused(file: Str, line: Int) {
  problem = refusal(file)
  expect problem == :damaged_tag(line) or problem == :hidden_entry(line)
}

const breaks = ascii_set("\r\n")

test "whichever quote is missing, and wherever the lines end, its line is given" (
  drawn: [(u8, u8); 5],
  last_in_list: u8,
) {
  shapes = [
    `<A ID=# HREF="https://a.test/">A</A>`,
    `<A ID=# HREF="https://a.test/" ADD_DATE="1" ICON="data:,x">A</A>`,
    `<A ID=# HREF="javascript:code()">A</A>`,
    `<A ID=# HREF="data:,code()" ADD_DATE="1">A</A>`,
    `<H3 ID=# ADD_DATE="1">F</H3><DL></DL>`,
  ]
  line_ends = ["", "", "\n", "\r\n", "\r"]
  var file = "<DL>"
  for number, (shape, line_end) in drawn {
    file.add("<DT>" + shapes[shape % shapes.size].replace("#", "{number}"))
    file.add(line_ends[line_end % line_ends.size])
    if number == last_in_list % drawn.size { file.add("</DL>") }
  }

  expect read(file).size == drawn.size
  for at, byte in file.bytes {
    if byte != '"' { continue }
    (before, after) = (file[..at], file[at + 1..])
    expect_quote_refused(before + after, before.replace("\r\n", "\n").split_in(breaks).size)
  }
}

test "an address with any quotes in it is read whole, or else refused" (drawn: List<u8>) {
  pieces = ["\"", "'", "x", "=", "&", "/", "<", "é"]
  address = "https://a.test/?" + drawn.map(piece => pieces[piece % pieces.size]).join("")
  quote = each("\"", "'", "")
  file = "<DL>\n<DT><A HREF={quote}{address}{quote}>The \"best\" reef</A>\n</DL>"
  if address.contains(quote) and quote != ""
      or quote == "" and (address.has('"') or address.has('\'')) {
    expect_quote_refused(file, 2)
  } else {
    expect read(file) == [Entry { depth: 0, title: `The "best" reef`, address }]
  }
}

test "a tag is read exactly if it has only attributes" (drawn: List<(u8, u8)>, flaw_at: u8) {
  spaces = [" ", "\t", "\n", "\r\n", "\x0c", "  "]
  forms = [
    ("", ""),
    ("=1", "1"),
    ("=a=/b?", "a=/b?"),
    (`=""`, ""),
    (`="it's > x"`, "it's > x"),
    (`='a "b"'`, `a "b"`),
  ]
  var written = List<Text>(), attributes = List<(Text, Text)>()
  for number, (space, choice) in drawn {
    (form, value) = forms[choice % forms.size]
    written.push("{spaces[space % spaces.size]}Né_-.:{number}{form}")
    attributes.push(("né_-.:{number}", value))
  }

  name = each("A", "H3")
  expect read("<DL><DT><{name}{written.join("")}>T</DL>")[0].attributes == attributes

  flaw = each(
    ` a"`,
    ` a'=1`,
    ` a&b=1`,
    ` a<`,
    ` /`,
    ` =1`,
    ` "1"`,
    ` a=1"`,
    ` a=it's`,
    ` a="1"b=2`,
    ` a='1'"`,
    ` a="1"/`,
    ` a = "1"`,
    ` a= b="1"`,
  )
  written.insert(flaw_at % (drawn.size + 1), flaw)
  expect refusal("<DL>\n<DT><{name}{written.join("")}>T</DL>") == :damaged_tag(2)
}

// Each link and folder follows a <DT>.

test "a file is refused if a link has no <DT>" {
  expect refusal(`<DL><A HREF="1">a <!-- b</A><A HREF="2">c --> d</A></DL>`) == :lacks_dt(1)
  expect refusal(`<DL><DT><A HREF="https://a.test/1">The <a> element</A></DL>`) == :lacks_dt(1)

  file = """
    <DL>
    <A HREF="https://a.test/{each("", "\"")}>A</A>
    <A HREF="https://b.test/">B</A>
    <A HREF="https://c.test/">C</A>
    </DL>
    """

  expect refusal(file) == :lacks_dt(2)
}

test "a link or a folder is read exactly if only white space parts it from a <DT>" (
  drawn: List<u8>,
) {
  pieces = [
    "<DT>",
    "<dt class=x>",
    " ",
    "\t",
    "\n",
    "x",
    "&#32;",
    "<p>",
    "<b>",
    "</>",
    "</DT>",
    "<DD>",
    "<!-- -->",
    "<DT><A HREF=b>B</A>",
    "<DL></DL>",
  ]
  lead = drawn.map(choice => pieces[choice % pieces.size]).join("")
  file = "<DL>{lead}{each("<A HREF=a>Last</A>", "<h3>Last</h3>")}</DL>"
  if pieces[..2].any(tag => lead.trim_end().ends_with(tag)) {
    expect read(file).last()?.title == "Last"
  } else {
    expect refusal(file) == :lacks_dt(1 + lead.count("\n"))
  }
}

// Nothing swallows one of the format's own tags.

fn thesis_with_note(note: Str) -> Text {
  """
    <DL>
    <DT><H3>Thesis</H3>
    <DL>
    <DT><H3>Proofs</H3>
    <DD>{note}
    <DL><DT><A HREF="https://a.test/1">One</A></DL>
    <DT><A HREF="https://a.test/2">Two</A>
    </DL>
    </DL>
    """
}

test "a file is refused if a note would swallow its folder's list" {
  (note, problem) = each(
    ("for n<k", Problem.swallowed_tag(5)),
    ("for n<p", :swallowed_tag(5)),
    ("for n<k'='", :swallowed_tag(5)),
    ("<!-- later", :hidden_entry(5)),
    (`See <a href="https://b.test/">the erratum</a> before citing`, :lacks_dt(5)),
  )
  line_end = each("\n", "\r\n", "\r")
  expect refusal(thesis_with_note(note).replace("\n", line_end)) == problem
  expect read(thesis_with_note("for n&lt;k").replace("\n", line_end))
      .map(entry => (entry.title, entry.depth))
    == [("Thesis", 0), ("Proofs", 1), ("One", 2), ("Two", 1)]
}

test "a file is refused if a stray tag between entries would swallow a list or a link" {
  middle = each("<DT><H3>F</H3> <b\n<DL></DL>", "<DT <A HREF=a>A</A>", "<DL><p\n</DL><DL>")
  expect refusal("<DL>\n{middle}\n</DL></DL>") == :swallowed_tag(2)
}

test "nothing in a title or a note may swallow one of the format's own tags" {
  (opening, closing) = each(
    ("<k", ">"),
    ("<k x='", "'>"),
    ("</k ", ">"),
    ("<BR ", ">"),
    ("<?", ">"),
    ("<!--", "-->"),
    ("<style>", "</style>"),
  )
  own = each("<A x>", "</a>", "</H3>", "<DT>", "<dd>", "</DL>", "<HR>", "<BR/>", "<p>", "</HTML>")
  lead = each("<DT><A HREF=a>", "<DT><H3>F</H3><DD>")
  expect refusal("<DL>\n{lead}x{opening}{own}{closing}\n</DL>") == :swallowed_tag(2)
}

// Each text is on its own line, from line 2 on, as a title or a note of a folder or a link.
fn file_with_texts(texts: [Text]) -> Text {
  """
    <DL>
    <DT><H3>{texts[0]}</H3>
    <DD>{texts[1]}<DL><p>
    <DT><A HREF="a">{texts[2]}</A>
    <DD>{texts[3]}</DL><p>
    <DT><A HREF="b">B</A><DD>{texts[4]}<DT><A HREF="c">C</A>
    </DL>
    """
}

test "a file with any < in its texts is read as if they were escaped, or else refused" (
  drawn: [List<u8>; 5],
) {
  pieces = [
    "<", "<k", ">", ">", " ", "K", "/", "=", "\"", "'", "?", "!", "<svg>", "<![CDATA[", "]]>",
    "<script>", "</script>", "<title>", "</title>", "<plaintext>",
  ]
  texts = drawn.map(choices => choices.map(choice => pieces[choice % pieces.size]).join(""))
  file = file_with_texts(texts)
  if refusal(file) is some(:swallowed_tag(line) | :hidden_entry(line)) {
    expect texts[line - 2].has('<')
  } else {
    expect read(file) == read(file_with_texts(texts.map(escape)))
  }
}

test "what looks like a tag and swallows nothing is never refused" (drawn: [List<u8>; 5]) {
  pieces = [
    "x",
    " ",
    "< ",
    "<3",
    "<B>",
    "</b>",
    "<abbr>",
    "<pre>",
    "<H1>",
    "<dlx>",
    "<br2>",
    "<k and p>",
    "<p and q>",
    `<img alt="a>b &amp;">`,
    "<T<U>>",
    "</>",
    "</ 3>",
    "<?php ?>",
    "<!DOCTYPE html>",
    "<svg>",
    "<![CDATA[x]]>",
    "<script>a<b</script>",
    "<title></title>",
  ]
  texts = drawn.map(choices => choices.map(choice => pieces[choice % pieces.size]).join(""))
  expect read(file_with_texts(texts)) == read(file_with_texts(texts.map(escape)))
}

// Nothing hides an entry.

test "a file is refused if stray markup would hide a link" {
  (first, last) = each(
    (`HREF="a">The <script> element`, "Why </script> ends it"),
    (`HREF="a">What <!-- does`, "From A --> B"),
    (`HREF="a>A quote is missing`, "C"),
  )
  file = """
    <DL>
    <DT><A {first}</A>
    <DT><A HREF="b">B</A>
    <DT><A HREF="c">{last}</A>
    </DL>
    """

  expect refusal(file) == :hidden_entry(2)
}

test "a file on one line is refused if a missing quote would hide a link" {
  first = each(
    `HREF="https://a.test/`,
    `HREF="https://a.test/" ADD_DATE="1`,
    `HREF="javascript:go()" ICON="data:image/png;base64,AA`,
  )
  rest = `<DT><A HREF="https://b.test/">B</A><DT><A HREF="https://c.test/">C</A>`
  expect refusal("<DL><DT><A {first}>A</A>{rest}</DL>") == :hidden_entry(1)
}

test "a file is refused if a missing quote would hide the links after its last list" {
  rest = each("", "<DT><A HREF=c>C</A>")
  expect refusal("<DL><DT><A HREF=a>A</A></DL>\n<DT><A HREF=\"b>B</A>{rest}") == :hidden_entry(2)
}

test "markup that hides no link is let through" {
  code = "javascript:write('<DT><A HREF=x>')"
  file = """
    <!-- This file is <b>generated</b>. -->
    <DL>
    <DT><A HREF="{code}">Export</A>
    <DD>For x < y
    <DT><A HREF="b">&lt;DT&gt;&lt;A&gt;</A>
    </DL>
    """

  expect read(file).filter_map(entry => entry.address) == [code, "b"]
}

// Each drawn entry has a number, and a piece of markup in its address, its title or its note.
test "no entry is missing from a file that's accepted" (drawn: List<(u8, u8)>, is_escaped: Bool) {
  strays = [
    "", "<script>", "</script>", "<title>", "</title>", "<textarea>", "</textarea>", "<plaintext>",
    "<!--", "-->", "<svg><![CDATA[", "]]>", "<?", "<b", "<b c='", "'", "\"", "\" c=\"x\" d=", ">",
  ]

  var file = "<DL>\n"
  for number, (place, choice) in drawn {
    stray = strays[choice % strays.size]
    text = if is_escaped { escape(stray) } else { stray }
    file.add(match place % 4 {
      0 => "<DT><A ID={number} HREF=\"a{text}\">A</A>\n"
      1 => "<DT><A ID={number} HREF=\"a\">{text}</A>\n"
      2 => "<DT><A ID={number} HREF=\"a\">A</A>\n<DD>{text}\n"
      else => "<DT><H3 ID={number}>{text}</H3>\n<DL>\n</DL>\n"
    })
  }

  entries = read(file + "</DL>") catch _ {
    expect not is_escaped
    return
  }

  expect entries.map(entry => entry.attributes[0].1)
    == List.filled_by(drawn.size, number => "{number}")
}

test "a bookmarklet's code may look like an entry, even in a file on one line" {
  code = "javascript:w('<DT><A HREF=x>t</A>')"
  entries = read("<DL><DT><A HREF=\"{code}\">A</A><DT><A HREF=\"https://b.test/\">B</A></DL>")
  expect entries.map(entry => entry.address) == [code, "https://b.test/"]
  expect read(write(entries)) == entries
}

test "a link's tag may hold what looks like an entry only as code, on its own line" {
  (scheme, is_code) = each(
    ("javascript:", true),
    ("JavaScript:", true),
    ("data:", true),
    ("https://a.test/?javascript:", false),
    ("database:", false),
    ("", false),
  )
  inner = each("<DT><A HREF=x>", "<dt> <h3>")
  (attributes, is_in_place) = each(
    (`HREF="{S}{E}"`, true),
    (`ADD_DATE="1" HREF='{S}{E}&amp;{E}'`, true),
    (`HREF="{S}{E}{N}more"`, true),
    (`HREF="{S}{E}{N}{E}"`, false),
    (`HREF="{S}<DT>{N}<A HREF=x>"`, false),
    (`{N}HREF="{S}{E}"`, false),
    (`HREF="{S}{E}" ICON="{S}{E}"`, false),
    (`HREF="{S}" HREF="{S}{E}"`, false),
    (`HREF="{S}&lt;DT&gt;&lt;A&gt;" TAGS="{E}"`, false),
  )
  tag = attributes.replace(`{S}`, scheme).replace(`{E}`, inner).replace(`{N}`, "\n")
  file = "<DL>\n<DT><A {tag}>A</A><DT><A HREF=b>B</A></DL>"
  if is_code and is_in_place {
    expect read(file).map(entry => entry.title) == ["A", "B"]
  } else {
    expect refusal(file) == :hidden_entry(2)
  }
}
