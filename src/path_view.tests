expect fit(["Top / Middle / Name"], 19) == "Top / Middle / Name"
expect fit(["Top / Middle / Name"], 18) == "…p / Middle / Name"
expect fit(["Top / Name"], 3) == "…me"
expect fit(["Top / Name"], each(0, -5)) == ""
expect fit(["上の階 / 名前"], 10) == "…階 / 名前"
expect fit(["Top / a\tb\nc"], 6) == "…a b?c"

test "paths that share a line give up their starts before any gives up its name" {
  paths: List<Text> = ["Top / A long name", "Top / Middle / B", "Top / C"]
  expect fit(paths, 44) == paths.join(", ")
  expect fit(paths, 29) == "… / A long name, … / B, … / C"
  expect fit(paths, 20) == "…A long name, …B, …C"
  expect fit(paths, 19) == "… A long name, …/ B"
}

test "any paths fit, and are whole if there's room" (names: [Text; 3], columns: u8) {
  paths = names.map(name => "Top / {name}")
  whole = as_drawn(paths.join(", "))
  line = fit(paths, columns)
  expect tui.display_width(line) <= columns
  expect line == whole or paths.sum(path => tui.display_width(as_drawn(path)) + 2) - 2 > columns
}
