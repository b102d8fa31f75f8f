import ./samples { both, generated }

fn pairs(left: Str, right: Str) -> List<Text> {
  trees = both(left, right)
  compare(trees).proposals
    .map(pair => "{trees.nodes[pair.left].entry.title}={trees.nodes[pair.right].entry.title}")
}

test "folders pair by their links and not their names" {
  expect pairs("A[ a b c ] B[ x y ]", "B[ c b d ] C[ x y ]") == ["A=B", "B=C"]
  expect compare(both("A[ a b c a ]", "B[ c b d ]")).proposals
    == [Proposal { left: 1, right: 7, shared: 2, total: 4 }]
}

test "more than half of each folder has to be shared" {
  expect pairs("A[ a b c d ]", "B[ a b ]").is_empty()
  expect pairs("A[ a b ]", "B[ a b c d ]").is_empty()
  expect pairs("A[ a b c ]", "B[ a b ]") == ["A=B"]
  expect pairs("A[ ]", "A[ ]").is_empty()
}

test "a folder whose best match prefers another isn't paired, even with its second best" {
  expect pairs("A[ a b c d ] B[ a b c d e ]", "X[ a b c d e ] Y[ a b c z ]") == ["B=X"]
}

test "a tie proposes nothing" {
  expect pairs("A[ a b ]", "X[ a b ] Y[ a b ]").is_empty()
  expect pairs("A[ a b ] B[ a b ]", "X[ a b ]").is_empty()
}

test "subfolders count, and a folder beats a parent that holds nothing else" {
  expect pairs("P[ A[ a b ] B[ c d ] ]", "Q[ X[ c d ] Y[ a b ] ]") == ["P=Q", "A=Y", "B=X"]
  expect pairs("P[ A[ a b ] ]", "X[ a b ]") == ["A=X"]
}

fn best_matches(left: Str, right: Str) -> List<Text> {
  trees = both(left, right)
  compare(trees).best_matches.map((a, b) => [a, b].map(id => trees.nodes[id].entry.title).join("="))
}

test "best matches share two addresses, but needn't share half" {
  expect best_matches("A[ a b c d e ]", "X[ a b x y z ]") == ["A=X"]
  expect best_matches("A[ a a ]", "X[ a a ]").is_empty() and pairs("A[ a ]", "X[ a ]") == ["A=X"]
  expect best_matches("A[ a b c d e ]", "X[ a b x ] Y[ c d y ]").is_empty()
}

test "a rival that shares just one address can still be the better match" {
  expect best_matches("A[ a b c ]", "X[ a b v w x y z ] Y[ c ]").is_empty()
}

// A slow model, which compares every two folders by their addresses as they're written.
fn addresses(trees: Sources, folder: Id, is_own_only: Bool) -> Set<Text> {
  var found = Set<Text>()
  for node in trees.nodes {
    address = node.entry.address else continue
    var above = node.parent
    while not is_own_only and above is some(at) and at != folder { above = trees.nodes[at].parent }
    if above == folder { found.add(address) }
  }

  found
}

fn likeness(trees: Sources, a: Id, b: Id) -> List<F64> {
  [false, true].map(is_own_only => {
    (mine, theirs) = (addresses(trees, a, is_own_only), addresses(trees, b, is_own_only))
    F64(mine.intersection(theirs).size) / F64(max(mine.union(theirs).size, 1))
  })
}

fn folders(trees: Sources, side: Side) -> List<Id> {
  List.filled_by(trees.nodes.size, id => Size(id)).filter(id => {
    trees.side(id) == side and not trees.is_link(id) and not trees.is_top(id)
  })
}

fn likes_best(trees: Sources, folder: Id, choice: Id) -> Bool {
  best = likeness(trees, folder, choice)
  folders(trees, trees.side(choice)).all(rival => {
    score = likeness(trees, folder, rival)
    rival == choice or score[0] < best[0] or (score[0] == best[0] and score[1] < best[1])
  })
}

fn prefers(trees: Sources, folder: Id, choice: Id) -> Bool {
  (mine, theirs) = (addresses(trees, folder, false), addresses(trees, choice, false))
  mine.intersection(theirs).size > mine.difference(theirs).size
    and likes_best(trees, folder, choice)
}

test "it proposes what the model does" (left: [u8; 16], right: [u8; 16]) {
  trees = both(generated(left), generated(right))
  var expected = List<(Id, Id)>()
  for a in folders(trees, :left) {
    for b in folders(trees, :right) {
      if prefers(trees, a, b) and prefers(trees, b, a) { expected.push((a, b)) }
    }
  }

  expect compare(trees).proposals.map(pair => (pair.left, pair.right)) == expected
}

test "it finds the best matches that the model does" (left: [u8; 16], right: [u8; 16]) {
  trees = both(generated(left), generated(right))
  var expected = Map<Id, Id>()
  for a in folders(trees, :left) {
    for b in folders(trees, :right) {
      shared = addresses(trees, a, false).intersection(addresses(trees, b, false))
      if shared.size >= 2 and likes_best(trees, a, b) and likes_best(trees, b, a) {
        expected[a] = b
      }
    }
  }

  expect compare(trees).best_matches == expected
}
