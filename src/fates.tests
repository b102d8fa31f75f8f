// The fates of copies of one address, each given as its mark and its home.
fn of_copies(copies: [(Mark, Id)]) -> List<Fate> {
  decide(copies.map(((mark, home)) => Standing { group: 0, mark, home }))
}

test "copies that meet in one folder merge into the first" {
  expect of_copies([(:waiting, 1), (:carried, 1), (:carried, 1)]) == [:waiting, :kept, :merged(1)]
}

test "copies in different folders are disputed until one is picked" {
  expect of_copies([(:carried, 1), (:carried, 2), (:yields, 3)])
    == [:disputed, :disputed, :disputed]
  expect of_copies([(:yields, 1), (:picked, 2)]) == [:merged(1), :kept]
  expect of_copies([(:carried, 1), (:picked, 2)]) == [:disputed, :disputed]
}

test "a copy that isn't carried disputes nothing" {
  expect of_copies([(:discarded, 1), (:carried, 2), (:waiting, 3)]) == [:discarded, :kept, :waiting]
}

test "discarding the picked copy doesn't lose those that yielded to it" {
  expect of_copies([(:yields, 1), (:discarded, 2)]) == [:kept, :discarded]
  expect of_copies([(:yields, 1), (:discarded, 2), (:yields, 3)])
    == [:disputed, :discarded, :disputed]
}

test "different addresses don't affect each other" {
  expect decide([
    Standing { group: 0, mark: :carried, home: 1 },
    Standing { group: 1, mark: :carried, home: 2 },
  ]) == [:kept, :kept]
}
