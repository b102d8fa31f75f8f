const renamed: List<Move> = [Move { from: "old.test", to: "New.test" }]

test "only the host changes, and it's spelled as it was typed" {
  (before, after) = each(
    ("HTTP://Old.Test:8080/a", "HTTP://New.test:8080/a"),
    ("https://ann:pw@old.test?q=a@b", "https://ann:pw@New.test?q=a@b"),
    ("https://old.test#x", "https://New.test#x"),
    ("http://old.test", "http://New.test"),
    ("https://a@b.test@old.test/", "https://a@b.test@New.test/"),
    ("https://old.test@old.test/old.test", "https://old.test@New.test/old.test"),
    ("https://é@old.test/é\\//?&", "https://é@New.test/é\\//?&"),
  )
  expect apply(before, renamed) == after
}

test "any other host, and any other kind of address, stays" {
  address = each(
    "https://www.old.test/a",
    "https://old.test.example/b",
    "https://old.test@other.test/c",
    "https://other.test/old.test?u=https://old.test/d",
    "https://other.test/@old.test/e",
    "ftp://old.test/f",
    "javascript:open('https://old.test/g')",
    "https://old.test:pw@other.test/",
    "https://other.test#@old.test",
    "https://old.test./",
    "https://old.tes/",
    "https://old.testé/",
    "https:///old.test",
    "https:old.test",
    "view-source:https://old.test/",
    "https://",
    "old.test",
    "",
  )
  expect apply(address, renamed) == address
}

test "an address stays if a backslash puts its host in doubt" {
  address = each(`https://other.test\@old.test/`, `https://old.test\@other.test/`)
  expect apply(address, renamed) == address
}

test "an address moves once at most, whatever the order of the moves" {
  (first, second) = (Move { from: "A.test", to: "b.test" }, Move { from: "b.test", to: "a.test" })
  moves: List<Move> = if each(true, false) { [first, second] } else { [second, first] }
  expect apply("https://a.test/1", moves) == "https://b.test/1"
  expect apply("https://b.test/2", moves) == "https://a.test/2"
}

test "whatever is around the host stays, even if it looks like one" (
  user: List<u8>,
  tail: List<u8>,
  kind: u8,
) {
  pieces = ["old.test", "@", ":", "é", "/", "?", "#", "\\", "https://"]
  before = ["http://", "HTTPS://"][kind % 2] + user.map(at => "{pieces[at % 4]}@").join("")
  after = ["", ":80"][kind / 2 % 2]
    + tail.map(at => "{pieces[4 + at % 3]}{pieces[at / 3 % pieces.size]}").join("")
  expect apply("{before}OLD.test{after}", renamed) == "{before}New.test{after}"
  expect apply("{before}a.test{after}", renamed) == "{before}a.test{after}"
}
