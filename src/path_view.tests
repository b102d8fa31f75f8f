import ./driver { Driver }

expect fit(["Top / Middle / Name"], 19) == "Top / Middle / Name"
expect fit(["Top / Middle / Name"], 18) == "…p / Middle / Name"
expect fit(["Top / Name"], 3) == "…me"
expect fit(["Top / Name"], each(0, -5)) == ""
expect fit(["上の階 / 名前"], 10) == "…階 / 名前"
expect fit(["Top / a\tb\nc"], 6) == "…a b?c"

test "paths that share a line give up their starts before any gives up its name" {
  paths: List<Text> = ["Top / A long name", "Top / Middle / B", "Top / C"]
  expect fit(paths, 44) == paths.join(", ")
  expect fit(paths, 29) == "… / A long name, … / B, … / C"
  expect fit(paths, 20) == "…A long name, …B, …C"
  expect fit(paths, 19) == "… A long name, …/ B"
}

test "any paths fit, and are whole if there's room" (names: [Text; 3], columns: u8) {
  paths = names.map(name => "Top / {name}")
  whole = as_drawn(paths.join(", "))
  line = fit(paths, columns)
  expect tui.display_width(line) <= columns
  expect line == whole or paths.sum(path => tui.display_width(as_drawn(path)) + 2) - 2 > columns
}

// Each side has these folders, below one whose name is wider than the screen.
fn with_long_paths(left: Str, right: Str) -> Driver {
  Driver.new("{"l".repeat(90)}[ {left} ]", "{"r".repeat(90)}[ {right} ]")
}

fn has_cut_path(screen: Str, lead: Str, end: Str) -> Bool {
  screen.lines().any(line => line.cut_text("{lead}…").1?.contains(end) else false)
}

test "on each screen, a path that doesn't fit loses its start" {
  var user = with_long_paths("Up[ Reefs[ a b ] c ]", "Over[ Coral[ a b ] d e f ] Misc[ a ]")
  (up, over) = ("L/{"l".repeat(90)}/Up", "R/{"r".repeat(90)}/Over")
  var screen = user.press("\x1b[F")
  expect has_cut_path(screen, "in ", "l / Up│") and has_cut_path(screen, "in ", "r / Over│")

  screen = user.press("2a3")
  expect has_cut_path(screen, "│", "l / Up / Reefs│")
  expect has_cut_path(screen, "from ", "r / Over / Coral│")

  _ = user.press("2")
  _ = user.press_on("{up}/Reefs", "")
  screen = user.press_on("{over}/Coral", "p")
  expect has_cut_path(screen, " ", "r / Over / Coral")
  expect has_cut_path(screen, "Paired with ", "l / Up / Reefs")
  expect has_cut_path(user.press_on("{up}/Reefs/b", ""), "Kept in ", "l / Up / Reefs")
  expect has_cut_path(user.press_on("{over}/Coral/b", ""), "duplicate in ", "l / Up / Reefs")

  screen = user.press_on("{up}/Reefs/a", "")
  expect has_cut_path(screen, "2 duplicates: ", "r / Over / Coral, …")
  expect has_cut_path(screen, ", ", "r / Misc")
}

test "a long path on Overlaps loses its start" {
  var user = with_long_paths("Reefs[ a ]", "Coral[ a ]")
  screen = user.press("2a4")
  expect has_cut_path(screen, "│", "l / Reefs│") and has_cut_path(screen, "│", "r / Coral│")
}
