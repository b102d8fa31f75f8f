import ./samples { firefox }
import ./writer { escape, write }

test "folders, links, notes and attributes are read" {
  expect read(firefox) == [
    Entry {
      depth: 0,
      title: "Reefs & kelp",
      note: "For chapter 2",
      attributes: [("add_date", "17")],
    },
    Entry {
      depth: 1,
      title: "Atlas",
      address: "https://a.test/?x=1&copy=2",
      note: "Good maps",
      attributes: [("tags", "coral")],
    },
    Entry { depth: 1, title: "Empty" },
    Entry { depth: 0, title: "Go", address: `javascript:go("x")` },
  ]
}

fn depths(file: Str) -> List<Size> { read(file).map(entry => entry.depth) }

test "Safari's folders have no list around them" {
  expect depths("<DT><H3>A</H3><DL><DT><A HREF=a>a</A></DL><DT><H3>B</H3><DL></DL>") == [0, 1, 0]
}

test "a folder with no list is empty, and a list with no folder adds no depth" {
  expect depths("<DL><DT><H3>A</H3><DT><A HREF=a>a</A><DL><DT><A HREF=b>b</A></DL></DL>")
    == [0, 0, 0]
}

test "a link with no address is still a link" {
  expect read("<DL><DT><A>Lost</A></DL>") == [Entry { depth: 0, title: "Lost", address: "" }]
}

// Files from elsewhere have an address as it is, or with only some of its characters escaped.
fn address_read_from(written: Str) -> Text? {
  read("<DL><DT><A HREF=\"{written}\">A &amp; B</A></DL>")[0].address
}

test "a bare & in an address isn't taken for the start of a character" {
  rest = each("reg_id=5", "amp_js_v=1", "copy", "not[]=1", "times.max=2", "para-1", "lt&gt", "#12")
  address = "https://a.test/?utm_source=x&{rest}"
  expect address_read_from(address) == address
}

test "an escape that has its semicolon is decoded, even beside a bare &" {
  expect address_read_from("?a=&quot;&#233;&#39;&amp;reg_id=1&reg_id=2&amp;amp;")
    == `?a="é'&reg_id=1&reg_id=2&amp;`
}

test "a character's name is decoded everywhere but in an address" {
  expect read(`<DL><DT><A HREF="&eacute;" TAGS="&eacute;">&eacute;</A></DL>`)
    == [Entry { depth: 0, title: "é", address: "&eacute;", attributes: [("tags", "é")] }]
}

test "an address keeps what only looks like a character's name" {
  address = each("https://a.test/?gclid=1&reg;id=5", "javascript:s.replace(/&nbsp;/g,'')")
  expect address_read_from(address) == address
}

test "a bare & stays in any attribute, however it's quoted" {
  expect read("\u{feff}<DL>é<DT><A HREF=?a&reg TAGS='é&copy'>&copy 2020</A></DL>")
    == [Entry { depth: 0, title: "© 2020", address: "?a&reg", attributes: [("tags", "é&copy")] }]
}

test "a bare & stays whatever markup comes before its tag" {
  before =
    each("</>", "<svg><![CDATA[]]>", "<!-- &reg -->", "<title a=&reg></title>", "<p&reg>", "<")
  expect read("<DL>{before}<DT><A HREF=?a&reg>x</A></DL>").map(entry => entry.address) == ["?a&reg"]
}

test "an address is read the same whichever of its & are escaped" (drawn: List<(u8, u8, Bool)>) {
  names = [
    "id", "amp", "AMP", "lt", "quot", "copy", "reg", "not", "sect", "eacute", "#38", "#x26", "",
  ]
  endings = ["", "=1", "_id=1", "ion=1", "[]=1", "-1", ".x", "%20", "/", "é", "#top"]
  var address = "https://a.test/?utm_source=x", written = copy address
  for (name, ending, is_escaped) in drawn {
    parameter = "{names[name % names.size]}{endings[ending % endings.size]}"
    address.add("&{parameter}")
    written.add("{if is_escaped { "&amp;" } else { "&" }}{parameter}")
  }

  expect address_read_from(written) == address
}

// Some browsers escape only an address's quotes, and others all that HTML needs.
test "an address is read as it was before a browser exported it" (drawn: List<u8>) {
  pieces = [
    "&", "&", ";", ";", "=", "\"", "<", "é", "x", "&reg", "&nbsp", "&times", "&eacute", "&semi",
    "&num", "&equals", "&sol", "&period", "&Tab", "&ltimes", "&notin",
  ]
  address = "https://a.test/?" + drawn.map(piece => pieces[piece % pieces.size]).join("")
  expect address_read_from(each(address.replace("\"", "&quot;"), escape(address))) == address
}

test "damage that leaves only attributes, own tags and comments isn't noticed" {
  file = `<DL><DT><A HREF=a b>One</A><DT><A HREF="c" HREF="d">The <p> tag</A><!-- <A HREF="e">Gone</A> --></DL>`
  expect read(file).map(entry => (entry.address, entry.title)) == [("a", "One"), ("c", "The  tag")]
}

test "what only looks like a tag stays in a title or a note" {
  file = """
    <DL>
    <DT><H3 FOLDED>F</H3>
    <DL><p>
    <DT><A HREF='https://a.test/s?q="reef"' ADD_DATE=1>The "best" reef</A>
    <DT><A HREF="https://a.test/it's">Why vector<bool> is odd</A>
    <DD>if n<k and p>0.5<BR>n < k</DD>
    </DL><p>
    </DL>
    """

  entries = [
    Entry { depth: 0, title: "F", attributes: [("folded", "")] },
    Entry {
      depth: 1,
      title: `The "best" reef`,
      address: `https://a.test/s?q="reef"`,
      attributes: [("add_date", "1")],
    },
    Entry {
      depth: 1,
      title: "Why vector<bool> is odd",
      address: "https://a.test/it's",
      note: "if n<k and p>0.5\nn < k",
    },
  ]

  expect read(file) == entries and read(write(entries)) == entries
}

test "the format's own tags, and comments, aren't kept in a note" {
  note = "<P ALIGN=left>a</P><!-- <b> --> &lt; b<br/>c<k\r\nd\x00></DD></DT><HR NOSHADE>e"
  expect read("<DL><!-- <DL><p> --><DT><A>A</A><b><DD>{note}</DL>")
    == [Entry { depth: 0, title: "A", address: "", note: "a < b\nc<k\nd>" }]
}

test "a last note may end in what looks like the start of a tag" {
  expect read("<DL></DL><DT><A>A</A><DD>for n{each("<k", "<k x='>", "</>")}")[0].note
    .starts_with("for n<")
}

test "no entry is more than one level below a folder" (pieces: List<u8>) {
  tags = ["<DL>", "</DL>", "<DT>", "<DT><H3>", "</H3>", "<DT><A HREF=a>", "</A>", "<DD>", "x"]
  file =
    pieces.map(piece => tags[piece % tags.size]).join("") + "<DL>" + "</DL>".repeat(pieces.size + 1)
  var deepest = 0
  for entry in read(file) {
    expect entry.depth <= deepest
    deepest = if entry.is_link() { entry.depth } else { entry.depth + 1 }
  }
}

test "a NUL doesn't get past the reader" {
  expect read("<DL><DT><A HREF=\"a\x00\">b\x00&#0;</A></DL>")
    == [Entry { depth: 0, title: "b\u{fffd}", address: "a\u{fffd}" }]
}
