import ./samples { both, find }

test "each node knows its parent and its branch" {
  trees = both("a A[ B[ b ] C[ ] ] c", "d")
  expect trees.nodes.map(node => node.parent) == [none, 0, 0, 2, 3, 2, 0, none, 7]
  expect trees.nodes.map(node => node.end) == [7, 2, 6, 5, 5, 6, 7, 9, 9]
  expect trees.path(4) == "L / A / B / b"
  expect trees.links_in(trees.top(:left)) == [1, 4, 6] and trees.side(7) == :right
}

test "duplicates are found within a collection and across both" {
  trees = both("a A[ a b ]", "b c")
  expect trees.groups[find(trees, "L/A/a")] == find(trees, "L/a")
  expect trees.groups[find(trees, "R/b")] == find(trees, "L/A/b")
  expect trees.groups[find(trees, "R/c")] == find(trees, "R/c")
  expect trees.copies(3) == [1, 3] and trees.copies(7) == [7]
}

fn groups_of(addresses: [Str]) -> List<Id> {
  links = addresses.map(text => Entry { depth: 0, title: "", address: copy text })
  Sources.new("L", links, "R", [], ["from"]).groups[1..=addresses.size].map(id => id)
}

test "duplicates go by the tracking list" {
  expect groups_of(["http://a.test", "http://a.test/?from=x", "http://a.test/?to=x"]) == [1, 1, 3]
}

test "duplicates go by the address that's written, in which case counts" {
  hosts = ["old.test", "OLD.test", "New.test", "new.test", "a.test"]
  links = hosts.map(host => Entry { depth: 0, title: "", address: "https://{host}" })
  moved = [Move { from: "a.test", to: "old.test" }, Move { from: "old.test", to: "New.test" }]
  expect Sources.new("L", links, "R", [], [], moved).groups[1..=5] == [1, 1, 1, 4, 5]
}

test "links with no address aren't duplicates" { expect groups_of(["", ""]) == [1, 2] }
