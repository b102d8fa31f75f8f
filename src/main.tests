// These tests run the real main on a simulated machine.
import extra/tui
import server/scenarios { HostProcess, becomes_true, run_command, start_command, write_file }

const left_file = """
  <DL><DT><H3>Reefs</H3><DL>
    <DT><A HREF="https://a.test/">Atlas</A>
  </DL></DL>
  """

const right_file = """
  <DL><DT><H3>Coral</H3><DL>
    <DT><A HREF="https://a.test?utm_source=mail">Reef atlas</A>
  </DL></DL>
  """

fn with_files(story: fn()) {
  scenarios.run(
    main,
    autostart: false,
    files: [("a.html", left_file), ("b.html", right_file)],
    story,
  )
}

fn screen(app: HostProcess) -> Text {
  var pane = tui.Pane.new(80, 24, 0)
  _ = pane.push(app.terminal_output().bytes)
  pane.frame(0).text()
}

// Types the keys, and waits for the screen to show the text.
fn press(app: HostProcess, keys: Str, expected: Str) {
  app.type_text(keys)
  expect becomes_true(1s, () => screen(app).contains(expected))
}

test "both collections are shown" with scenarios {
  with_files(() => {
    app = start_command("a.html b.html", has_terminal: true)
    press(app, "", "Reefs")
    expect screen(app).contains("Coral")
    app.type_text("q")
    expect app.wait_for_exit(1s) == 0
  })
}

fn expect_refusal(arguments: Str, message: Str) {
  outcome = run_command(arguments)
  expect outcome.exit_code == 1 and outcome.stderr.contains(message)
}

test "it says why it can't start" with scenarios {
  with_files(() => {
    write_file("cut.html", "<DL><DT><A HREF=a>")
    expect_refusal("a.html gone.html", "gone.html")
    expect_refusal("cut.html b.html", "cut.html: it ends in the middle of a list")
    expect_refusal("a.html b.html", "can't use the terminal")
  })
}
