import ./samples { firefox, safari }
import ./writer { escape, write }

test "folders, links, notes and attributes are read" {
  expect read(firefox) == [
    Entry {
      depth: 0,
      title: "Reefs & kelp",
      note: "For chapter 2",
      attributes: [("add_date", "17")],
    },
    Entry {
      depth: 1,
      title: "Atlas",
      address: "https://a.test/?x=1&copy=2",
      note: "Good maps",
      attributes: [("tags", "coral")],
    },
    Entry { depth: 1, title: "Empty" },
    Entry { depth: 0, title: "Go", address: `javascript:go("x")` },
  ]
}

fn depths(file: Str) -> List<Size> { read(file).map(entry => entry.depth) }

test "Safari's folders have no list around them" {
  expect depths("<DT><H3>A</H3><DL><DT><A HREF=a>a</A></DL><DT><H3>B</H3><DL></DL>") == [0, 1, 0]
}

test "a folder with no list is empty, and a list with no folder adds no depth" {
  expect depths("<DL><DT><H3>A</H3><DT><A HREF=a>a</A><DL><DT><A HREF=b>b</A></DL></DL>")
    == [0, 0, 0]
}

test "a link with no address is still a link" {
  expect read("<DL><DT><A>Lost</A></DL>") == [Entry { depth: 0, title: "Lost", address: "" }]
}

// Files from elsewhere have an address as it is, or with only some of its characters escaped.
fn address_read_from(written: Str) -> Text? {
  read("<DL><DT><A HREF=\"{written}\">A &amp; B</A></DL>")[0].address
}

test "a bare & in an address isn't taken for the start of a character" {
  rest = each("reg_id=5", "amp_js_v=1", "copy", "not[]=1", "times.max=2", "para-1", "lt&gt", "#12")
  address = "https://a.test/?utm_source=x&{rest}"
  expect address_read_from(address) == address
}

test "an escape that has its semicolon is decoded, even beside a bare &" {
  expect address_read_from("?a=&quot;&#233;&#39;&amp;reg_id=1&reg_id=2&amp;amp;")
    == `?a="é'&reg_id=1&reg_id=2&amp;`
}

test "a character's name is decoded everywhere but in an address" {
  expect read(`<DL><DT><A HREF="&eacute;" TAGS="&eacute;">&eacute;</A></DL>`)
    == [Entry { depth: 0, title: "é", address: "&eacute;", attributes: [("tags", "é")] }]
}

test "an address keeps what only looks like a character's name" {
  address = each("https://a.test/?gclid=1&reg;id=5", "javascript:s.replace(/&nbsp;/g,'')")
  expect address_read_from(address) == address
}

test "a bare & stays in any attribute, however it's quoted" {
  expect read("\u{feff}<DL>é<DT><A HREF=?a&reg TAGS='é&copy'>&copy 2020</A></DL>")
    == [Entry { depth: 0, title: "© 2020", address: "?a&reg", attributes: [("tags", "é&copy")] }]
}

test "a bare & stays whatever markup comes before its tag" {
  before =
    each("</>", "<svg><![CDATA[]]>", "<!-- &reg -->", "<title a=&reg></title>", "<p&reg>", "<")
  expect read("<DL>{before}<DT><A HREF=?a&reg>x</A></DL>").map(entry => entry.address) == ["?a&reg"]
}

test "an address is read the same whichever of its & are escaped" (drawn: List<(u8, u8, Bool)>) {
  names = [
    "id", "amp", "AMP", "lt", "quot", "copy", "reg", "not", "sect", "eacute", "#38", "#x26", "",
  ]
  endings = ["", "=1", "_id=1", "ion=1", "[]=1", "-1", ".x", "%20", "/", "é", "#top"]
  var address = "https://a.test/?utm_source=x", written = copy address
  for (name, ending, is_escaped) in drawn {
    parameter = "{names[name % names.size]}{endings[ending % endings.size]}"
    address.add("&{parameter}")
    written.add("{if is_escaped { "&amp;" } else { "&" }}{parameter}")
  }

  expect address_read_from(written) == address
}

// Some browsers escape only an address's quotes, and others all that HTML needs.
test "an address is read as it was before a browser exported it" (drawn: List<u8>) {
  pieces = [
    "&", "&", ";", ";", "=", "\"", "<", "é", "x", "&reg", "&nbsp", "&times", "&eacute", "&semi",
    "&num", "&equals", "&sol", "&period", "&Tab", "&ltimes", "&notin",
  ]
  address = "https://a.test/?" + drawn.map(piece => pieces[piece % pieces.size]).join("")
  expect address_read_from(each(address.replace("\"", "&quot;"), escape(address))) == address
}

test "other files are refused" {
  expect read(each("", `{"roots": {}}`, "<a href=x>x</a>")) fails :not_bookmarks
  expect read([0xff, 0xfe]) fails :not_utf8
}

test "a file that's cut anywhere in its list is refused" {
  start = firefox.find_bytes("<DL><p>") else panic("it has a list")
  for size in start + 4..firefox.size { expect read(firefox[..size]) fails :cut_short }
}

test "a Safari file that's cut between its folders is refused" {
  expect depths(safari) == [0, 1, 0, 0, 1]
  expect read(safari.cut_text("b.test").0) fails :cut_short
}

test "wherever a browser's file is cut, what's accepted has all of its entries" {
  file = each(firefox, safari)
  whole = read(file)
  for size in 0..file.size {
    expect (read(file[..size]) catch _ { whole }) == whole
  }
}

test "a file whose outer list is closed needs no </HTML>" {
  expect depths("<HTML><DL><DT><A HREF=a>a</A></DL>") == [0]
}

test "a file is refused if stray markup would hide a link" {
  (first, last) = each(
    (`HREF="a">The <script> element`, "Why </script> ends it"),
    (`HREF="a">What <!-- does`, "From A --> B"),
    (`HREF="a>A quote is missing`, "C"),
  )
  file = """
    <DL>
    <DT><A {first}</A>
    <DT><A HREF="b">B</A>
    <DT><A HREF="c">{last}</A>
    </DL>
    """

  expect read(file) fails :hidden_entry(2)
}

// The line that the message gives. It's none if the file is read, or the message has no line.
fn line_of_refusal(file: Str) -> Int? {
  _ = read(file) catch problem {
    message = problem.message().unquoted()
    return (try message.cut_text(" line ").1).cut(' ').0.to_int()
  }

  none
}

test "a refusal gives the right line if lines end in CR alone" {
  expect line_of_refusal("<DL>\r<DT><A HREF=a>A</A>\r<!-- <DT><A HREF=b>B</A> -->\r</DL>") == 3
}

test "LF, CRLF and CR each count as one line end, however they're mixed" (drawn: List<u8>) {
  line_ends = ["\n", "\r\n", "\r "]  // The space keeps a CR apart from the next LF.
  gap = drawn.map(choice => line_ends[choice % line_ends.size]).join("")
  expect line_of_refusal("<DL>{gap}<!-- <DT><A HREF=b>B</A> -->{gap}</DL>") == drawn.size + 1
}

test "a file on one line is refused if a missing quote would hide a link" {
  first = each(
    `HREF="https://a.test/`,
    `HREF="https://a.test/" ADD_DATE="1`,
    `HREF="javascript:go()" ICON="data:image/png;base64,AA`,
  )
  rest = `<DT><A HREF="https://b.test/">B</A><DT><A HREF="https://c.test/">C</A>`
  expect read("<DL><DT><A {first}>A</A>{rest}</DL>") fails :hidden_entry(1)
}

test "a file is refused if a missing quote would hide the links after its last list" {
  rest = each("", "<DT><A HREF=c>C</A>")
  expect read("<DL><DT><A HREF=a>A</A></DL>\n<DT><A HREF=\"b>B</A>{rest}") fails :hidden_entry(2)
}

test "a file is refused if a tag has a stray quote, or lacks one" {
  entry = each(
    `<A HREF="https://a.test/s?q="reef"&page=1">Reef</A>`,
    `<A HREF="https://a.test/1>The "best" reef</A>`,
    `<A HREF="https://a.test/1>A 12" reef</A>`,
    `<A HREF=https://a.test/1">One</A>`,
    `<A HREF="javascript:x()>B</A><DT><A HREF="https://a.test/">Lost</A>`,
    `<A HREF="https://a.test/1>One</A>`,
    `<H3 ADD_DATE="1>The "best" reefs</H3><DL></DL>`,
  )
  expect line_of_refusal("<DL><DT>{entry}</DL>") == 1
  expect line_of_refusal("<DL>\n<DT>\n{entry}\n</DL>") == 3
}

test "a file is refused if a link has no <DT>" {
  expect line_of_refusal(`<DL><A HREF="1">a <!-- b</A><A HREF="2">c --> d</A></DL>`) == 1
  expect line_of_refusal(`<DL><DT><A HREF="https://a.test/1">The <a> element</A></DL>`) == 1

  file = """
    <DL>
    <A HREF="https://a.test/{each("", "\"")}>A</A>
    <A HREF="https://b.test/">B</A>
    <A HREF="https://c.test/">C</A>
    </DL>
    """

  expect line_of_refusal(file) == 2
}

test "a link or a folder is read exactly if only white space parts it from a <DT>" (
  drawn: List<u8>,
) {
  pieces = [
    "<DT>",
    "<dt class=x>",
    " ",
    "\t",
    "\n",
    "x",
    "&#32;",
    "<p>",
    "<b>",
    "</>",
    "</DT>",
    "<DD>",
    "<!-- -->",
    "<DT><A HREF=b>B</A>",
    "<DL></DL>",
  ]
  lead = drawn.map(choice => pieces[choice % pieces.size]).join("")
  file = "<DL>{lead}{each("<A HREF=a>Last</A>", "<h3>Last</h3>")}</DL>"
  if pieces[..2].any(tag => lead.trim_end().ends_with(tag)) {
    expect read(file).last()?.title == "Last"
  } else {
    expect line_of_refusal(file) == 1 + lead.count("\n")
  }
}

test "a bookmarklet's code may look like an entry, even in a file on one line" {
  code = "javascript:w('<DT><A HREF=x>t</A>')"
  entries = read("<DL><DT><A HREF=\"{code}\">A</A><DT><A HREF=\"https://b.test/\">B</A></DL>")
  expect entries.map(entry => entry.address) == [code, "https://b.test/"]
  expect read(write(entries)) == entries
}

test "markup that hides no link is let through" {
  code = "javascript:write('<DT><A HREF=x>')"
  file = """
    <!-- This file is <b>generated</b>. -->
    <DL>
    <DT><A HREF="{code}">Export</A>
    <DD>For x < y
    <DT><A HREF="b">&lt;DT&gt;&lt;A&gt;</A>
    </DL>
    """

  expect read(file).filter_map(entry => entry.address) == [code, "b"]
}

// Each drawn entry has a number, and a piece of markup in its address, its title or its note.
test "no entry is missing from a file that's accepted" (drawn: List<(u8, u8)>, is_escaped: Bool) {
  strays = [
    "", "<script>", "</script>", "<title>", "</title>", "<textarea>", "</textarea>", "<plaintext>",
    "<!--", "-->", "<svg><![CDATA[", "]]>", "<?", "<b", "<b c='", "'", "\"", "\" c=\"x\" d=", ">",
  ]

  var file = "<DL>\n"
  for number, (place, choice) in drawn {
    stray = strays[choice % strays.size]
    text = if is_escaped { escape(stray) } else { stray }
    file.add(match place % 4 {
      0 => "<DT><A ID={number} HREF=\"a{text}\">A</A>\n"
      1 => "<DT><A ID={number} HREF=\"a\">{text}</A>\n"
      2 => "<DT><A ID={number} HREF=\"a\">A</A>\n<DD>{text}\n"
      else => "<DT><H3 ID={number}>{text}</H3>\n<DL>\n</DL>\n"
    })
  }

  entries = read(file + "</DL>") catch _ {
    expect not is_escaped
    return
  }

  expect entries.map(entry => entry.attributes[0].1)
    == List.filled_by(drawn.size, number => "{number}")
}

test "whichever quote is missing, and wherever the lines end, its line is given" (
  drawn: [(u8, u8); 5],
  last_in_list: u8,
) {
  shapes = [
    `<A ID=# HREF="https://a.test/">A</A>`,
    `<A ID=# HREF="https://a.test/" ADD_DATE="1" ICON="data:,x">A</A>`,
    `<A ID=# HREF="javascript:code()">A</A>`,
    `<A ID=# HREF="data:,code()" ADD_DATE="1">A</A>`,
    `<H3 ID=# ADD_DATE="1">F</H3><DL></DL>`,
  ]
  line_ends = ["", "", "\n", "\r\n", "\r"]
  var file = "<DL>"
  for number, (shape, line_end) in drawn {
    file.add("<DT>" + shapes[shape % shapes.size].replace("#", "{number}"))
    file.add(line_ends[line_end % line_ends.size])
    if number == last_in_list % drawn.size { file.add("</DL>") }
  }

  expect read(file).size == drawn.size
  for at, byte in file.bytes {
    if byte != '"' { continue }
    (before, after) = (file[..at], file[at + 1..])
    expect line_of_refusal(before + after) == before.replace("\r\n", "\n").split_in(breaks).size
  }
}

const breaks = ascii_set("\r\n")

test "an address with any quotes in it is read whole, or else refused" (drawn: List<u8>) {
  pieces = ["\"", "'", "x", "=", "&", "/", "<", "é"]
  address = "https://a.test/?" + drawn.map(piece => pieces[piece % pieces.size]).join("")
  quote = each("\"", "'", "")
  file = "<DL>\n<DT><A HREF={quote}{address}{quote}>The \"best\" reef</A>\n</DL>"
  if address.contains(quote) and quote != ""
      or quote == "" and (address.has('"') or address.has('\'')) {
    expect line_of_refusal(file) == 2
  } else {
    expect read(file) == [Entry { depth: 0, title: `The "best" reef`, address }]
  }
}

test "a tag is read exactly if it has only attributes" (drawn: List<(u8, u8)>, flaw_at: u8) {
  spaces = [" ", "\t", "\n", "\r\n", "\x0c", "  "]
  forms = [
    ("", ""),
    ("=1", "1"),
    ("=a=/b?", "a=/b?"),
    (`=""`, ""),
    (`="it's > x"`, "it's > x"),
    (`='a "b"'`, `a "b"`),
  ]
  var written = List<Text>(), attributes = List<(Text, Text)>()
  for number, (space, choice) in drawn {
    (form, value) = forms[choice % forms.size]
    written.push("{spaces[space % spaces.size]}Né_-.:{number}{form}")
    attributes.push(("né_-.:{number}", value))
  }

  name = each("A", "H3")
  expect read("<DL><DT><{name}{written.join("")}>T</DL>")[0].attributes == attributes

  flaw = each(
    ` a"`,
    ` a'=1`,
    ` a&b=1`,
    ` a<`,
    ` /`,
    ` =1`,
    ` "1"`,
    ` a=1"`,
    ` a=it's`,
    ` a="1"b=2`,
    ` a='1'"`,
    ` a="1"/`,
    ` a = "1"`,
    ` a= b="1"`,
  )
  written.insert(flaw_at % (drawn.size + 1), flaw)
  expect line_of_refusal("<DL>\n<DT><{name}{written.join("")}>T</DL>") == 2
}

test "damage that leaves only attributes, own tags and comments isn't noticed" {
  file = `<DL><DT><A HREF=a b>One</A><DT><A HREF="c" HREF="d">The <p> tag</A><!-- <A HREF="e">Gone</A> --></DL>`
  expect read(file).map(entry => (entry.address, entry.title)) == [("a", "One"), ("c", "The  tag")]
}

test "what only looks like a tag stays in a title or a note" {
  file = """
    <DL>
    <DT><H3 FOLDED>F</H3>
    <DL><p>
    <DT><A HREF='https://a.test/s?q="reef"' ADD_DATE=1>The "best" reef</A>
    <DT><A HREF="https://a.test/it's">Why vector<bool> is odd</A>
    <DD>if n<k and p>0.5<BR>n < k</DD>
    </DL><p>
    </DL>
    """

  entries = [
    Entry { depth: 0, title: "F", attributes: [("folded", "")] },
    Entry {
      depth: 1,
      title: `The "best" reef`,
      address: `https://a.test/s?q="reef"`,
      attributes: [("add_date", "1")],
    },
    Entry {
      depth: 1,
      title: "Why vector<bool> is odd",
      address: "https://a.test/it's",
      note: "if n<k and p>0.5\nn < k",
    },
  ]

  expect read(file) == entries and read(write(entries)) == entries
}

fn thesis_with_note(note: Str) -> Text {
  """
    <DL>
    <DT><H3>Thesis</H3>
    <DL>
    <DT><H3>Proofs</H3>
    <DD>{note}
    <DL><DT><A HREF="https://a.test/1">One</A></DL>
    <DT><A HREF="https://a.test/2">Two</A>
    </DL>
    </DL>
    """
}

test "a file is refused if a note would swallow its folder's list" {
  note = each(
    "for n<k",
    "for n<p",
    "for n<k'='",
    "<!-- later",
    `See <a href="https://b.test/">the erratum</a> before citing`,
  )
  line_end = each("\n", "\r\n", "\r")
  expect line_of_refusal(thesis_with_note(note).replace("\n", line_end)) == 5
  expect read(thesis_with_note("for n&lt;k").replace("\n", line_end))
      .map(entry => (entry.title, entry.depth))
    == [("Thesis", 0), ("Proofs", 1), ("One", 2), ("Two", 1)]
}

test "a file is refused if a stray tag between entries would swallow a list or a link" {
  middle = each("<DT><H3>F</H3> <b\n<DL></DL>", "<DT <A HREF=a>A</A>", "<DL><p\n</DL><DL>")
  expect line_of_refusal("<DL>\n{middle}\n</DL></DL>") == 2
}

// Each text is on its own line, from line 2 on, as a title or a note of a folder or a link.
fn file_with_texts(texts: [Text]) -> Text {
  """
    <DL>
    <DT><H3>{texts[0]}</H3>
    <DD>{texts[1]}<DL><p>
    <DT><A HREF="a">{texts[2]}</A>
    <DD>{texts[3]}</DL><p>
    <DT><A HREF="b">B</A><DD>{texts[4]}<DT><A HREF="c">C</A>
    </DL>
    """
}

test "a file with any < in its texts is read as if they were escaped, or else refused" (
  drawn: [List<u8>; 5],
) {
  pieces = [
    "<", "<k", ">", ">", " ", "K", "/", "=", "\"", "'", "?", "!", "<svg>", "<![CDATA[", "]]>",
    "<script>", "</script>", "<title>", "</title>", "<plaintext>",
  ]
  texts = drawn.map(choices => choices.map(choice => pieces[choice % pieces.size]).join(""))
  file = file_with_texts(texts)
  if line_of_refusal(file) is some(line) {
    expect texts[line - 2].has('<')
  } else {
    expect read(file) == read(file_with_texts(texts.map(escape)))
  }
}

test "what looks like a tag and swallows nothing is never refused" (drawn: [List<u8>; 5]) {
  pieces = [
    "x",
    " ",
    "< ",
    "<3",
    "<B>",
    "</b>",
    "<abbr>",
    "<pre>",
    "<H1>",
    "<dlx>",
    "<br2>",
    "<k and p>",
    "<p and q>",
    `<img alt="a>b &amp;">`,
    "<T<U>>",
    "</>",
    "</ 3>",
    "<?php ?>",
    "<!DOCTYPE html>",
    "<svg>",
    "<![CDATA[x]]>",
    "<script>a<b</script>",
    "<title></title>",
  ]
  texts = drawn.map(choices => choices.map(choice => pieces[choice % pieces.size]).join(""))
  expect read(file_with_texts(texts)) == read(file_with_texts(texts.map(escape)))
}

test "nothing in a title or a note may swallow one of the format's own tags" {
  (opening, closing) = each(
    ("<k", ">"),
    ("<k x='", "'>"),
    ("</k ", ">"),
    ("<BR ", ">"),
    ("<?", ">"),
    ("<!--", "-->"),
    ("<style>", "</style>"),
  )
  own = each("<A x>", "</a>", "</H3>", "<DT>", "<dd>", "</DL>", "<HR>", "<BR/>", "<p>", "</HTML>")
  lead = each("<DT><A HREF=a>", "<DT><H3>F</H3><DD>")
  expect line_of_refusal("<DL>\n{lead}x{opening}{own}{closing}\n</DL>") == 2
}

test "the format's own tags, and comments, aren't kept in a note" {
  note = "<P ALIGN=left>a</P><!-- <b> --> &lt; b<br/>c<k\r\nd\x00></DD></DT><HR NOSHADE>e"
  expect read("<DL><!-- <DL><p> --><DT><A>A</A><b><DD>{note}</DL>")
    == [Entry { depth: 0, title: "A", address: "", note: "a < b\nc<k\nd>" }]
}

test "a last note may end in what looks like the start of a tag" {
  expect read("<DL></DL><DT><A>A</A><DD>for n{each("<k", "<k x='>", "</>")}")[0].note
    .starts_with("for n<")
}

test "a link's tag may hold what looks like an entry only as code, on its own line" {
  (scheme, is_code) = each(
    ("javascript:", true),
    ("JavaScript:", true),
    ("data:", true),
    ("https://a.test/?javascript:", false),
    ("database:", false),
    ("", false),
  )
  inner = each("<DT><A HREF=x>", "<dt> <h3>")
  (attributes, is_in_place) = each(
    (`HREF="{S}{E}"`, true),
    (`ADD_DATE="1" HREF='{S}{E}&amp;{E}'`, true),
    (`HREF="{S}{E}{N}more"`, true),
    (`HREF="{S}{E}{N}{E}"`, false),
    (`HREF="{S}<DT>{N}<A HREF=x>"`, false),
    (`{N}HREF="{S}{E}"`, false),
    (`HREF="{S}{E}" ICON="{S}{E}"`, false),
    (`HREF="{S}" HREF="{S}{E}"`, false),
    (`HREF="{S}&lt;DT&gt;&lt;A&gt;" TAGS="{E}"`, false),
  )
  tag = attributes.replace(`{S}`, scheme).replace(`{E}`, inner).replace(`{N}`, "\n")
  file = "<DL>\n<DT><A {tag}>A</A><DT><A HREF=b>B</A></DL>"
  if is_code and is_in_place {
    expect read(file).map(entry => entry.title) == ["A", "B"]
  } else {
    expect read(file) fails :hidden_entry(2)
  }
}

test "no entry is more than one level below a folder" (pieces: List<u8>) {
  tags = ["<DL>", "</DL>", "<DT>", "<DT><H3>", "</H3>", "<DT><A HREF=a>", "</A>", "<DD>", "x"]
  file =
    pieces.map(piece => tags[piece % tags.size]).join("") + "<DL>" + "</DL>".repeat(pieces.size + 1)
  var deepest = 0
  for entry in read(file) {
    expect entry.depth <= deepest
    deepest = if entry.is_link() { entry.depth } else { entry.depth + 1 }
  }
}

test "a NUL doesn't get past the reader" {
  expect read("<DL><DT><A HREF=\"a\x00\">b\x00&#0;</A></DL>")
    == [Entry { depth: 0, title: "b\u{fffd}", address: "a\u{fffd}" }]
}
