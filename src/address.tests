fn are_same(a: Str, b: Str) -> Bool { key(a, usual_tracking) == key(b, usual_tracking) }

test "trailing slashes and listed parameters don't count" {
  expect are_same(
    "https://a.test/p",
    "https://a.test/p" + each("/", "//", "?", "/?gclid=1", "?fbclid"),
  )
  expect are_same("https://a.test/", "https://a.test")
  expect are_same("HTTP://a.test/p/#top", "HTTP://a.test/p?utm_id=3#top")
  expect are_same("https://a.test/p/?utm_source=x&id=1&gclid=2&q=", "https://a.test/p?id=1&q=")
}

test "any other parameter counts" {
  query = each(
    "id=2",
    "id=1/",
    "id=01",
    "ID=1",
    "id",
    "id=1&id=1",
    "id=1&page=2",
    "id=1&ref=mail",
    "id=1&utm_sources=x",
    "id=1&xgclid=1",
    "id=1&GCLID=1",
    "id=1&utm_source=x;page=2",
    "id=1&q=gclid",
  )
  expect not are_same("https://a.test/?id=1", "https://a.test/?{query}")
  expect not are_same("https://a.test/?a=1&b=2", "https://a.test/?b=2&a=1")
}

test "the rest of an address counts" {
  other = each(
    "http://a.test/p",
    "https://www.a.test/p",
    "https://a.test/P",
    "https://a.test//p",
    "https://a.test/p#top",
    "https://a.test/p#?gclid=1",
    "https://a.test/p&gclid=1",
  )
  expect not are_same("https://a.test/p", other)
  expect not are_same("https://a.test/#/x", "https://a.test/#/x/")
}

test "a bookmarklet is compared exactly" {
  expect not are_same("javascript:x=/a/", "javascript:x=/a")
  expect not are_same("javascript:a?gclid=1", "javascript:a?gclid=2")
}

test "only the list that's given is used" {
  expect key("https://a.test/?ref=1&gclid=2", ["ref"]).parameters == ["gclid=2"]
}

test "tracking can be added anywhere" (values: List<u8>, places: List<(u8, u8)>, slashes: u8) {
  plain = values.map(value => "p{value % 3}={value}")
  var tracked = copy plain
  for (place, name) in places {
    tracked.insert(
      place % (tracked.size + 1),
      "{usual_tracking[name % usual_tracking.size]}={place}",
    )
  }

  expect are_same(
    "https://a.test/p?{plain.join("&")}",
    "https://a.test/p{"/".repeat(slashes % 3)}?{tracked.join("&")}",
  )
}
