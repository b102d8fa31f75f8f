// The top holds a folder 11 and a link 14. Folder 11 holds a folder 12, which holds a link 13.
const sample: List<Row> = [
  Row { id: 10, depth: 0, end: 5 },
  Row { id: 11, depth: 1, end: 4 },
  Row { id: 12, depth: 2, end: 4 },
  Row { id: 13, depth: 3, end: 4 },
  Row { id: 14, depth: 1, end: 5 },
]

fn Outline.ids(self) -> List<Id> { List.filled_by(@size(), line => @row(line).id) }

test "folders start closed, and open one at a time" {
  var tree = Outline.new(sample)
  expect tree.ids() == [10, 11, 14]
  tree.select(1)
  tree.open()
  expect tree.ids() == [10, 11, 12, 14]
}

test "closing climbs out of a branch" {
  var tree = Outline.new(sample)
  tree.go_to(13)
  expect tree.selected_id() == 13 and tree.size() == 5
  tree.close()
  expect tree.selected_id() == 12 and tree.size() == 5
  tree.close()
  expect tree.selected_id() == 12 and tree.size() == 4
  for _ in 0..9 { tree.close() }
  expect tree.selected_id() == 10 and tree.ids() == [10, 11, 14]
}

test "the selection follows its node, and stays in a tree that shrinks" {
  var tree = Outline.new(sample)
  tree.go_to(14)
  tree.replace_rows([Row { id: 10, depth: 0, end: 2 }, Row { id: 14, depth: 1, end: 2 }])
  expect tree.selected_id() == 14
  tree.replace_rows([Row { id: 10, depth: 0, end: 1 }])
  expect tree.selected_id() == 10
}
