import ./driver { Driver }
import ./moves { Move }
import ./sources

test "the help lists the keys and the tracking parameters" {
  var user = Driver.new("a", "b")
  expect user.press("?").contains("put it back")
  expect user.press("\x1b[F").contains("utm_source")
  expect user.press("").contains("join the two folders")
  expect not user.press("\x1b").contains("utm_source")
}

test "the help mentions moved sites only if there are some" {
  var user = Driver.new("a", "b")
  _ = user.press("?")
  expect not user.press("\x1b[F").contains("--moved")

  user.app = App.new(sources.Sources.new("L", [], "R", [], [], [Move { from: "a", to: "b" }]))
  _ = user.press("?")
  expect user.press("\x1b[F").contains("--moved")
}
