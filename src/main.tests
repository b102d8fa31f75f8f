// These tests run the real main on a simulated machine.
import extra/tui
import server/scenarios {
  HostProcess, becomes_true, run_command, start_command, write_file, read_file, remove_file,
}

const left_file = """
  <DL><DT><H3>Reefs</H3><DL>
    <DT><A HREF="https://a.test/">Atlas</A>
  </DL></DL>
  """

const right_file = """
  <DL><DT><H3>Coral</H3><DL>
    <DT><A HREF="https://a.test?utm_source=mail">Reef atlas</A>
  </DL></DL>
  """

fn with_files(story: fn()) {
  scenarios.run(
    main,
    autostart: false,
    files: [("a.html", left_file), ("b.html", right_file)],
    story,
  )
}

fn screen(app: HostProcess) -> Text {
  var pane = tui.Pane.new(80, 24, 0)
  _ = pane.push(app.terminal_output().bytes)
  pane.frame(0).text()
}

// Types the keys, and waits for the screen to show the text.
fn press(app: HostProcess, keys: Str, expected: Str) {
  app.type_text(keys)
  expect becomes_true(1s, () => screen(app).contains(expected))
}

test "both collections are shown" with scenarios {
  with_files(() => {
    app = start_command("a.html b.html out", has_terminal: true)
    press(app, "", "Reefs")
    expect screen(app).contains("Coral")
    app.type_text("q")
    expect app.wait_for_exit(1s) == 0 and read_file("out/bookmarks.html") is none
  })
}

fn expect_refusal(arguments: Str, message: Str) {
  outcome = run_command(arguments)
  expect outcome.exit_code == 1 and outcome.stderr.contains(message)
}

test "it says why it can't start" with scenarios {
  with_files(() => {
    write_file("cut.html", "<DL><DT><A HREF=a>")
    write_file("stray.html", "<DL>\n<DT><A HREF=a><!--</A>\n<DT><A HREF=b>--></A></DL>")
    expect_refusal("a.html stray.html out", "stray.html: a stray tag, comment or quote on line 2")
    expect_refusal("a.html gone.html out", "gone.html")
    expect_refusal("cut.html b.html out", "cut.html: it ends in the middle of a list")
    expect_refusal("a.html b.html a.html", "can't create the folder a.html")
    expect_refusal("a.html b.html no/out", "can't create the folder no/out")
    expect_refusal("a.html b.html out", "can't use the terminal")
  })
}

test "a file on one line that lacks a quote is refused, and no folder is made" with scenarios {
  first = each(`HREF="https://a.test/`, `HREF="https://a.test/" ADD_DATE="1`)
  rest = `<DT><A HREF="https://b.test/">B</A><DT><A HREF="https://c.test/">C</A>`
  with_files(() => {
    write_file("a.html", "<DL><DT><A {first}>A</A>{rest}</DL>")
    expect_refusal("a.html b.html out", "a.html: a stray tag, comment or quote on line 1 ")

    // The folder's name is still free.
    write_file("a.html", left_file)
    app = start_and_decide()
    app.type_text("y")
    expect app.wait_for_exit(5s) == 0 and has_results()
  })
}

fn start_and_decide() -> HostProcess {
  app = start_command("a.html b.html out", has_terminal: true)
  press(app, "", "Proposed pairs")
  press(app, "a2aw", "and finish?")
  app
}

fn has_results() -> Bool {
  read_file("out/bookmarks.html") is some(collection)
    and collection.ends_with("Atlas</A>\n    </DL><p>\n</DL><p>\n")
    and read_file("out/discarded.txt") is some(record)
    and record.contains("Address: https://a.test?utm_source=mail")
}

test "a merge is written, and isn't replaced by the next" with scenarios {
  with_files(() => {
    app = start_and_decide()
    app.type_text("y")
    expect app.wait_for_exit(5s) == 0 and has_results()
    expect screen(app).contains("1 kept in out/bookmarks.html")
    expect read_file("a.html") == left_file and read_file("b.html") == right_file
    expect_refusal("a.html b.html out", "can't create the folder out")
  })
}

test "Ctrl-C asks first, and a second one ends the program" with scenarios {
  with_files(() => {
    app = start_and_decide()
    press(app, "\x03", "Quit without writing?")
    app.type_text("\x03")
    expect app.wait_for_exit(1s) == 130 and read_file("out/bookmarks.html") is none
  })
}

test "a write that fails can be tried again" with scenarios {
  with_files(() => {
    app = start_and_decide()
    write_file("out", "someone else's")
    press(app, "y", "Couldn't write")
    expect read_file("out") == "someone else's"
    remove_file("out")
    app.type_text("wy")
    expect app.wait_for_exit(5s) == 0 and has_results()
  })
}

test "of two merges into one folder, only one is written" with scenarios {
  with_files(() => {
    apps = [start_and_decide(), start_and_decide()]
    for app in apps { app.type_text("y") }
    expect becomes_true(5s, () => {
      apps.count(app => screen(app).contains("1 kept in out")) == 1
        and apps.count(app => screen(app).contains("Couldn't write")) == 1
    })

    expect has_results()
  })
}

test "whatever fails during the write, both files are there or neither is" with scenarios {
  with_files(() => {
    app = start_and_decide()
    simulate(() => {
      app.type_text("y")
      scenarios.wait(1m)
    })

    is_absent = read_file("out/bookmarks.html") is none and read_file("out/discarded.txt") is none
    expect has_results() or (is_absent and not screen(app).contains("1 kept in out"))
  })
}

// The tally after everything is carried.
fn expect_tally(options: Str, tally: Str) {
  app = start_command("a.html b.html out {options}", has_terminal: true)
  press(app, "", "waiting")
  press(app, "a2a", tally)
  app.type_text("qy")
  expect app.wait_for_exit(1s) == 0
}

test "addresses that differ after a bare & are both written as they were" with scenarios {
  with_files(() => {
    write_file("a.html", `<DL><DT><A HREF="https://a.test/?gclid=1&reg_id=5">Five</A></DL>`)
    write_file("b.html", `<DL><DT><A HREF="https://a.test/?gclid=1&reg_id=6">Six</A></DL>`)
    app = start_command("a.html b.html out", has_terminal: true)
    press(app, "", "2 waiting")
    press(app, "awy", "2 kept in out")
    collection = read_file("out/bookmarks.html") else ""
    expect collection.contains(`"https://a.test/?gclid=1&amp;reg_id=5">Five<`)
    expect collection.contains(`"https://a.test/?gclid=1&amp;reg_id=6">Six<`)
  })
}

test "the command line changes which parameters are tracking" with scenarios {
  with_files(() => {
    expect_tally("", "1 kept, 1 merged")
    expect_tally("--not-tracking utm_source", "2 kept, 0 merged")
    write_file("b.html", right_file.replace("utm_source", "ref"))
    expect_tally("", "2 kept, 0 merged")
    expect_tally("--tracking from --tracking ref", "1 kept, 1 merged")
    expect run_command("a.html b.html out --tracking ref,from").exit_code == 2
  })
}
