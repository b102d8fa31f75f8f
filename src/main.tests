// These tests run the real main on a simulated machine.
import extra/tui
import server/scenarios {
  HostProcess, becomes_true, run_command, start_command, write_file, read_file, remove_file,
}
import ./samples
import ./writer

const left_file = """
  <DL><DT><H3>Reefs</H3><DL>
    <DT><A HREF="https://a.test/">Atlas</A>
  </DL></DL>
  """

const right_file = """
  <DL><DT><H3>Coral</H3><DL>
    <DT><A HREF="https://a.test?utm_source=mail">Reef atlas</A>
  </DL></DL>
  """

fn with_files(story: fn()) {
  scenarios.run(
    main,
    autostart: false,
    files: [("a.html", left_file), ("b.html", right_file)],
    story,
  )
}

fn screen(app: HostProcess) -> Text {
  var pane = tui.Pane.new(80, 24, 0)
  _ = pane.push(app.terminal_output().bytes)
  pane.frame(0).text()
}

// Types the keys, and waits for the screen to show the text.
fn press(app: HostProcess, keys: Str, expected: Str) {
  app.type_text(keys)
  expect becomes_true(1s, () => screen(app).contains(expected))
}

fn start_and_decide() -> HostProcess {
  app = start_command("a.html b.html out", has_terminal: true)
  press(app, "", "Proposed pairs")
  press(app, "a2aw", "and finish?")
  app
}

fn has_results() -> Bool {
  read_file("out/bookmarks.html") is some(collection)
    and collection.ends_with("Atlas</A>\n    </DL><p>\n</DL><p>\n")
    and read_file("out/discarded.txt") is some(record)
    and record.contains("Address: https://a.test?utm_source=mail")
}

fn expect_refusal(arguments: Str, message: Str) {
  outcome = run_command(arguments)
  expect outcome.exit_code == 1 and outcome.stderr.contains(message)
}

// A merge of the usual two files can still be written, so even an empty folder wasn't left there.
fn expect_no_folder() {
  write_file("a.html", left_file)
  write_file("b.html", right_file)
  app = start_and_decide()
  app.type_text("y")
  expect app.wait_for_exit(5s) == 0 and has_results()
}

test "both collections are shown" with scenarios {
  with_files(() => {
    app = start_command("a.html b.html out", has_terminal: true)
    press(app, "", "Reefs")
    expect screen(app).contains("Coral")
    app.type_text("q")
    expect app.wait_for_exit(1s) == 0 and read_file("out/bookmarks.html") is none
  })
}

const laptop: [u8] = embed "../demo/laptop.html"
const office: [u8] = embed "../demo/office.html"

test "the example in README.md runs as it's shown" with scenarios {
  with_files(() => {
    write_file("laptop.html", laptop)
    write_file("office.html", office)
    app = start_command("laptop.html office.html merged", has_terminal: true)
    press(app, "", "[ ] Coral papers                     To cite                           3 of 5")
    press(app, "", "[ ] Statistics                       R help                            2 of 3")
    app.type_text("a2a3lwy")
    expect app.wait_for_exit(5s) == 0
    expect screen(app).contains("15 kept in merged/bookmarks.html")
    expect screen(app).contains("7 merged and 0 discarded, as listed in merged/discarded.txt")
  })
}

test "it says why it can't start" with scenarios {
  with_files(() => {
    write_file("cut.html", "<DL><DT><A HREF=a>")
    write_file("stray.html", "<DL>\n<DT><A HREF=a><!--</A>\n<DT><A HREF=b>--></A></DL>")
    expect_refusal("a.html stray.html out", "stray.html: a stray tag, comment or quote on line 2")
    expect_refusal("a.html gone.html out", "gone.html")
    expect_refusal("cut.html b.html out", "cut.html: it ends in the middle of a list")
    expect_refusal("a.html b.html a.html", "can't create the folder a.html")
    expect_refusal("a.html b.html no/out", "can't create the folder no/out")
    expect_refusal("a.html b.html out", "can't use the terminal")
  })
}

test "a file on one line that lacks a quote is refused, and no folder is made" with scenarios {
  first = each(`HREF="https://a.test/`, `HREF="https://a.test/" ADD_DATE="1`)
  rest = `<DT><A HREF="https://b.test/">B</A><DT><A HREF="https://c.test/">C</A>`
  with_files(() => {
    write_file("a.html", "<DL><DT><A {first}>A</A>{rest}</DL>")
    expect_refusal("a.html b.html out", "a.html: a stray tag, comment or quote on line 1 ")
    expect_no_folder()
  })
}

test "a damaged file's refusal says what's wrong and where, and makes no folder" with scenarios {
  (entry, message) = each(
    (`<DT><A HREF="?q="reef"">A</A>`, "a tag on line 2 has a stray or missing quote"),
    (`<A HREF="a">A</A>`, "a link or a folder on line 2 doesn't follow a <DT>"),
    (`<DT><A HREF="a">n<k</A>`, "a stray < or a comment on line 2 would swallow a tag"),
  )
  with_files(() => {
    write_file("bad.html", ["<DL>", entry, "</DL>"].join(each("\n", "\r\n", "\r")))
    expect_refusal(each("bad.html b.html out", "a.html bad.html out"), "bad.html: {message}")
    expect_no_folder()
  })
}

test "a file that breaks two rules is refused by the one that's checked first" with scenarios {
  (file, message) = each(
    (`<DL><A HREF="a"b">x</A></DL>`, "a link or a folder on line 1 doesn't follow a <DT>"),
    (
      `<DL><DT><A HREF="a">x<!-- <DT><A HREF="b">y</A> --></A></DL>`,
      "a stray tag, comment or quote on line 1 hides the links after it",
    ),
    (
      `<DL><DT><A HREF="a">x<!-- <BR> --></A></DL>`,
      "a stray < or a comment on line 1 would swallow a tag after it",
    ),
  )
  with_files(() => {
    write_file("bad.html", file)
    expect_refusal("bad.html b.html out", "bad.html: {message}\n")
  })
}

test "a merge is written, and isn't replaced by the next" with scenarios {
  with_files(() => {
    app = start_and_decide()
    app.type_text("y")
    expect app.wait_for_exit(5s) == 0 and has_results()
    expect screen(app).contains("1 kept in out/bookmarks.html")
    expect read_file("a.html") == left_file and read_file("b.html") == right_file
    expect_refusal("a.html b.html out", "can't create the folder out")
  })
}

test "Ctrl-C asks first, and a second one ends the program" with scenarios {
  with_files(() => {
    app = start_and_decide()
    press(app, "\x03", "Quit without writing?")
    app.type_text("\x03")
    expect app.wait_for_exit(1s) == 130 and read_file("out/bookmarks.html") is none
  })
}

test "q doesn't ask once every step is undone" with scenarios {
  with_files(() => {
    write_file("a.html", writer.write(samples.entries("[ One Two ]")))
    write_file("b.html", writer.write(samples.entries("Misc[ One Three ]")))
    app = start_command("a.html b.html out", has_terminal: true)
    press(app, "", "4 waiting")
    press(app, "u", "There's nothing to undo.")
    press(app, "a", "0 waiting")
    press(app, "u", "Undone.")
    app.type_text("q")
    expect app.wait_for_exit(1s) == 0
    expect screen(app).contains("bookmerge: the merge wasn't finished")
    expect_no_folder()
  })
}

test "a write that fails can be tried again" with scenarios {
  with_files(() => {
    app = start_and_decide()
    write_file("out", "someone else's")
    press(app, "y", "Couldn't write")
    expect read_file("out") == "someone else's"
    remove_file("out")
    app.type_text("wy")
    expect app.wait_for_exit(5s) == 0 and has_results()
  })
}

test "of two merges into one folder, only one is written" with scenarios {
  with_files(() => {
    apps = [start_and_decide(), start_and_decide()]
    for app in apps { app.type_text("y") }
    expect becomes_true(5s, () => {
      apps.count(app => screen(app).contains("1 kept in out")) == 1
        and apps.count(app => screen(app).contains("Couldn't write")) == 1
    })

    expect has_results()
  })
}

test "whatever fails during the write, both files are there or neither is" with scenarios {
  with_files(() => {
    app = start_and_decide()
    simulate(() => {
      app.type_text("y")
      scenarios.wait(1m)
    })

    is_absent = read_file("out/bookmarks.html") is none and read_file("out/discarded.txt") is none
    expect has_results() or (is_absent and not screen(app).contains("1 kept in out"))
  })
}

// The tally after everything is carried.
fn expect_tally(options: Str, tally: Str) {
  app = start_command("a.html b.html out {options}", has_terminal: true)
  press(app, "", "waiting")
  press(app, "a2a", tally)
  app.type_text("qy")
  expect app.wait_for_exit(1s) == 0
}

test "addresses that differ after a bare & are both written as they were" with scenarios {
  with_files(() => {
    write_file("a.html", `<DL><DT><A HREF="https://a.test/?gclid=1&reg_id=5">Five</A></DL>`)
    write_file("b.html", `<DL><DT><A HREF="https://a.test/?gclid=1&reg_id=6">Six</A></DL>`)
    app = start_command("a.html b.html out", has_terminal: true)
    press(app, "", "2 waiting")
    press(app, "awy", "2 kept in out")
    collection = read_file("out/bookmarks.html") else ""
    expect collection.contains(`"https://a.test/?gclid=1&amp;reg_id=5">Five<`)
    expect collection.contains(`"https://a.test/?gclid=1&amp;reg_id=6">Six<`)
  })
}

test "the command line changes which parameters are tracking" with scenarios {
  with_files(() => {
    expect_tally("", "1 kept, 1 merged")
    expect_tally("--not-tracking utm_source", "2 kept, 0 merged")
    write_file("b.html", right_file.replace("utm_source", "ref"))
    expect_tally("", "2 kept, 0 merged")
    expect_tally("--tracking from --tracking ref", "1 kept, 1 merged")
    expect run_command("a.html b.html out --tracking ref,from").exit_code == 2
  })
}

// Writes a collection that has these links at its top.
fn write_links(name: Str, addresses: [Str]) {
  links = addresses.map(text => Entry { depth: 0, title: "Link", address: copy text })
  write_file(name, writer.write(links))
}

// Writes the results, and returns the collection and the record.
fn finish(app: HostProcess) -> (List<Entry>, Text) {
  app.type_text("wy")
  expect app.wait_for_exit(5s) == 0
  collection = read_file("out/bookmarks.html") else panic("it was written")
  (reader.read(collection), read_file("out/discarded.txt") else panic("it was written"))
}

// Carries everything, and returns the collection's addresses and the record.
fn merge_links(left: [Str], right: [Str], options: Str) -> (List<Text>, Text) {
  write_links("a.html", left)
  write_links("b.html", right)
  app = start_command("a.html b.html out {options}", has_terminal: true)
  press(app, "", "waiting")
  press(app, "a", "\n0 waiting")
  (entries, record) = finish(app)
  (entries.filter_map(entry => entry.address), record)
}

test "a moved site has its new name in the collection, and its old one on screen" with scenarios {
  is_moved = each(true, false)
  original = "https://phys.old.test/people/?id=7&utm_source=x#top"
  lab = Entry { depth: 0, title: "Lab" }
  people = Entry { depth: 1, title: "People at phys.old.test", address: original }
  with_files(() => {
    write_file("a.html", writer.write([lab, people]))
    write_links("b.html", ["https://news.test/"])
    options = if is_moved { "--moved phys.old.test=physics.new.test" } else { "" }
    app = start_command("a.html b.html out {options}", has_terminal: true)
    press(app, "", "2 waiting")
    press(app, "n", original)
    press(app, "a", "2 kept")
    expect screen(app).contains(original)

    (entries, record) = finish(app)
    written = if is_moved {
      "https://physics.new.test/people/?id=7&utm_source=x#top"
    } else {
      original
    }

    news = Entry { depth: 0, title: "Link", address: "https://news.test/" }
    expect entries == [lab, Entry { ..people, address: written }, news]
    expect record.contains("\n2 kept, ")
    expect record.lines().filter(line => line.starts_with("Moved"))
      == if is_moved { ["Moved: phys.old.test to physics.new.test"] } else { [] }
  })
}

test "a host is moved in any case, whatever is around it" with scenarios {
  with_files(() => {
    (addresses, _) = merge_links(
      ["HTTP://Old.Test:8080/a", "https://ann:pw@old.test?q=a@b"],
      ["https://old.test#x", "http://old.test"],
      "--moved old.test=New.test",
    )
    expect addresses == [
      "HTTP://New.test:8080/a", "https://ann:pw@New.test?q=a@b", "https://New.test#x",
      "http://New.test",
    ]
  })
}

test "a move that no link needs is still in the record" with scenarios {
  others = [
    "https://www.old.test/a",
    "https://old.test.example/b",
    "https://old.test@other.test/c",
    "https://other.test/old.test?u=https://old.test/d",
    "https://other.test/@old.test/e",
    "ftp://old.test/f",
    "javascript:open('https://old.test/g')",
  ]

  with_files(() => {
    (addresses, record) = merge_links(others, [], "--moved old.test=new.test")
    expect addresses == others.map(text => copy text)
    expect record.contains("\nMoved: old.test to new.test\n")
  })
}

test "the record has each address as it was, and the kept one as it's written" with scenarios {
  with_files(() => {
    write_links("a.html", ["https://old.test/a"])
    write_links("b.html", ["https://old.test/a/?gclid=1", "https://old.test/b"])
    app = start_command("a.html b.html out --moved old.test=new.test", has_terminal: true)
    press(app, "", "3 waiting")
    press(app, "\tnn", "https://old.test/b")
    press(app, "xa", "0 waiting, 0 disputed, 1 kept, 1 merged, 1 discarded")

    (entries, record) = finish(app)
    expect entries.map(entry => entry.address) == ["https://new.test/a"]
    expect record.contains("DISCARDED LINKS\n\nTitle:   Link\nAddress: https://old.test/b\n")
    expect record.contains(
      "DUPLICATE\n\nTitle:   Link\nAddress: https://old.test/a/?gclid=1\nWas in:  b.html\nKept as: https://new.test/a\n"
    )
  })
}

test "each link moves once, and the record has the moves in order" with scenarios {
  with_files(() => {
    (addresses, record) = merge_links(
      ["https://a.test/1"],
      ["https://b.test/2"],
      "--moved a.test=b.test --moved b.test=c.test",
    )
    expect addresses == ["https://b.test/1", "https://c.test/2"]
    expect record.contains(
      " mkt_tok\nMoved: a.test to b.test\nMoved: b.test to c.test\n\nDISCARDED"
    )
  })
}

test "a link that moves to the address of one in another folder is disputed" with scenarios {
  with_files(() => {
    write_links("b.html", ["https://Old-2.test"])
    app = start_command("a.html b.html out --moved old-2.test=a.test", has_terminal: true)
    press(app, "", "2 waiting")
    press(app, "aw", "First pick a home")
    expect screen(app).contains("https://a.test/") and screen(app).contains("https://Old-2.test")
    press(app, "r", "1 kept, 1 merged")
    expect finish(app).0 == [Entry { depth: 0, title: "Link", address: "https://a.test" }]
  })
}

test "a wrong --moved is refused, and nothing is written" with scenarios {
  value = each(
    "old.test",
    "=new.test",
    "old.test=",
    "https://old.test=new.test",
    "old.test=new.test/x",
    "a.test=b.test --moved A.test=c.test",
    "a.test=b.test --moved a.test=b.test",
    "a.test=b.test=c.test",
    "a.test:80=b.test",
    "a_b.test=b.test",
    "a.test=é.test",
  )
  with_files(() => {
    outcome = run_command("a.html b.html out --moved {value}")
    expect outcome.exit_code == 2 and outcome.stderr.contains("--moved")
    expect_no_folder()
  })
}

test "--help explains --moved" with scenarios {
  with_files(() => {
    expect run_command("--help").stdout.contains("--moved OLD=NEW")
  })
}
