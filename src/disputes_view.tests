import ./driver { Driver, down, right_arrow }

test "each dispute is given a home in turn, which can be changed" {
  var user = Driver.new("A[ a b c d ] B[ a e f ]", "X[ a x y ] Y[ b z w ]")
  expect user.press("3").contains("None.")
  expect user.press("2a3").contains("Home 1 of 3")
  expect user.press("{right_arrow}{right_arrow}").contains("▶ X")
  expect user.press("\r").contains("Home 2 of 2") and user.home_of("L/A/a") == "Combined / X"
  expect user.press("\r").contains("0 disputed") and user.home_of("L/A/b") == "Combined / A"
  expect user.press("{right_arrow}\r").contains("▶ Y") and user.home_of("L/A/b") == "Combined / Y"
  expect user.press("x").contains("2 discarded") and user.home_of("L/A/b") is none
}

test "the rest go to one side only where it has a single home" {
  var user = Driver.new("A[ a b c d ] B[ a e f ]", "X[ a x y ] Y[ b z w ]")
  expect user.press("a3l").contains("1 still disputed")
  expect user.home_of("L/A/a") is none and user.home_of("L/A/b") == "Combined / A"
  expect user.press("r").contains("0 disputed")
  expect user.home_of("L/A/a") == "Combined / X" and user.home_of("L/A/b") == "Combined / A"
}

test "settling the rest keeps the copy that k had picked in that home" {
  var user = Driver.new("a a", "X[ a ]")
  expect user.press("{down}c{down}ka").contains("3 disputed")
  expect user.press("3l").contains("0 disputed") and user.app.merge.kept_copy(1) == 2
}
