import ./combined { Dispute, Tally }
import ./samples { any_decision, both, generated, id_of, make }

// The combined tree as an outline, with a question mark on each disputed link.
fn Merge.outline(self) -> Text {
  var words = List<Text>()
  rows = @combined.rows[1..]
  for at, row in rows {
    title = @trees.nodes[@chosen.namesake(row.id)].entry.title
    is_link = @trees.is_link(row.id)
    words.push(
      title
        + if not is_link { "[" } else if @combined.fates[row.id] is :disputed { "?" } else { "" }
    )
    next_depth = rows.get(at + 1)?.depth else 1
    for _ in next_depth..row.depth + if is_link { 0 } else { 1 } { words.push("]") }
  }

  words.join(" ")
}

test "a branch comes with the folders above it" {
  var merge = Merge.new(both("a A[ b B[ c ] E[ ] ]", "d"))
  expect merge.outline() == ""
  make(edit merge, :carry(id_of(merge, "L/A/B")))
  expect merge.outline() == "A[ B[ c ] ]"
  make(edit merge, :carry_rest)
  expect merge.outline() == "a A[ b B[ c ] E[ ] ] d"
}

test "pairing two folders ends the disputes between them" {
  var merge = Merge.new(both("A[ a b ]", "P[ X[ b c Y[ d ] ] ]"))
  make(edit merge, :carry_rest)
  expect merge.outline() == "A[ a b? ] P[ X[ b? c Y[ d ] ] ]"
  make(edit merge, :pair(id_of(merge, "L/A"), id_of(merge, "R/P/X")))
  expect merge.outline() == "A[ a b c Y[ d ] ]"
  expect merge.combined.tally == Tally { kept: 4, merged: 1 } and merge.combined.disputes.is_empty()
  make(edit merge, :swap_name(id_of(merge, "L/A")))
  expect merge.outline() == "X[ a b c Y[ d ] ]"
}

test "a pick settles a dispute, until another copy arrives" {
  var merge = Merge.new(both("A[ a ] B[ a ]", "X[ a ]"))
  make(edit merge, :carry(id_of(merge, "L")))
  expect merge.combined.disputes == [Dispute { copies: [2, 4], is_open: true }]
  make(edit merge, :pick(id_of(merge, "L/B/a")))
  expect merge.outline() == "B[ a ]" and not merge.combined.disputes[0].is_open
  make(edit merge, :carry(id_of(merge, "R")))
  expect merge.combined.disputes == [Dispute { copies: [2, 4, 7], is_open: true }]
}

test "a copy that yielded to a pick that's withdrawn doesn't yield to a later arrival" {
  var merge = Merge.new(both("A[ a ] B[ a ]", "X[ a ]"))
  picked = id_of(merge, "L/B/a")
  make(edit merge, :carry(id_of(merge, "L")))
  make(edit merge, :pick(picked))
  make(edit merge, each(Decision.discard(picked), :put_back(picked)))
  expect merge.outline() == "A[ a ]"
  make(edit merge, :carry(id_of(merge, "R")))
  expect merge.outline() == "A[ a? ] X[ a? ]"
}

test "a picked copy stays the kept one when an earlier copy joins it in its folder" {
  var merge = Merge.new(both("a", "a"))
  make(edit merge, :pick(id_of(merge, "R/a")))
  make(edit merge, :carry_rest)
  expect merge.kept_copy(id_of(merge, "L/a")) == id_of(merge, "R/a")
}

test "a pair that was placed by its right folder returns when that's put back" {
  var merge = Merge.new(both("A[ a ] F[ ]", "X[ x ]"))
  x = id_of(merge, "R/X")
  expect merge.decide([:pair(id_of(merge, "L/A"), x), :place(x, id_of(merge, "L/F"))])
  expect merge.decide([:put_back(x), :carry(x)])
  expect merge.outline() == "A[ a x ]"
}

test "a pair that both its folders placed in one folder stays when either is put back" {
  var merge = Merge.new(both("P[ A[ a ] ]", "X[ x ]"))
  (a, x) = (id_of(merge, "L/P/A"), id_of(merge, "R/X"))
  expect merge.decide([:pair(a, x), :place(a, 0), :place(x, 0)])
  expect merge.decide([:put_back(each(a, x)), :carry_rest])
  expect merge.outline() == "A[ a x ]"
}

test "a right folder stays where it was placed when its pair is withdrawn" {
  var merge = Merge.new(both("A[ a ] F[ ]", "X[ x ]"))
  x = id_of(merge, "R/X")
  expect merge.decide([:pair(id_of(merge, "L/A"), x), :place(x, id_of(merge, "L/F"))])
  make(edit merge, :unpair(x))
  expect merge.outline() == "F[ A[ a ] X[ x ] ]"
}

test "no step can put a folder inside itself" {
  var merge = Merge.new(both("A[ a B[ b ] ]", "X[ x Y[ y ] ]"))
  (a, b, x, y) =
    (id_of(merge, "L/A"), id_of(merge, "L/A/B"), id_of(merge, "R/X"), id_of(merge, "R/X/Y"))
  expect merge.decide([:place(a, each(a, b))]) fails :inside_itself
  make(edit merge, :place(a, y))
  expect merge.decide([:pair(b, x)]) fails :inside_itself
  make(edit merge, :place(b, x))
  make(edit merge, :place(a, b))
  expect merge.decide([:put_back(b)]) fails :inside_itself
  expect merge.outline() == "X[ B[ A[ a ] b ] ]"
}

test "folders that nest in opposite orders can both be paired" {
  var merge = Merge.new(both("A[ a B[ b ] ]", "Y[ b X[ a c ] ]"))
  make(edit merge, :pair(id_of(merge, "L/A"), id_of(merge, "R/Y/X")))
  make(edit merge, :pair(id_of(merge, "L/A/B"), id_of(merge, "R/Y")))
  make(edit merge, :carry_rest)
  expect merge.outline() == "A[ a B[ b ] c ]"
}

test "a branch that was just placed is in that folder, even if its pair is withdrawn" (
  left: [u8; 10],
  right: [u8; 10],
  steps: List<(u8, u8, u8)>,
) {
  var merge = Merge.new(both(generated(left), generated(right)))
  trees = copy merge.trees.value
  for (kind, first, second) in steps {
    decision = any_decision(merge, kind, first, second)
    _ = merge.decide([decision]) catch _ { continue }
    :place(branch, folder) = decision else continue

    var alone = copy merge.chosen.value
    if alone.partner(branch) is not none { alone.apply(trees, :unpair(branch)) }
    expect alone.home(trees, branch) == alone.stand_in(trees, folder)
  }
}

// The folder that a placed branch, or its pair, belongs in once the branch is put back. `placed`
// has each `i` that stood until then.
fn folder_after_put_back(trees: Sources, branch: Id, partner: Id?, placed: Map<Id, Id>) -> Id? {
  other = partner else return trees.nodes[branch].parent
  match trees.side(branch) {
    // The pair stays only if its right folder was placed there too.
    :left => if placed.get(other) == placed[branch] {
      placed[branch]
    } else {
      trees.nodes[branch].parent
    }
    // The left folder's own `i` takes over, if it has one.
    :right => placed.get(other) else trees.nodes[other].parent
  }
}

test "a branch that's placed and then put back returns, unless its partner's own i holds it" (
  left: [u8; 10],
  right: [u8; 10],
  steps: List<(u8, u8, u8)>,
) {
  var merge = Merge.new(both(generated(left), generated(right))), placed = Map<Id, Id>()
  trees = copy merge.trees.value
  for (kind, first, second) in steps {
    decision = any_decision(merge, kind, first, second)
    _ = merge.decide([decision]) catch _ { continue }
    if decision is :put_back(top) {
      placed.retain((id, _) => not top <= id < trees.nodes[top].end)
    }

    :place(branch, folder) = decision else continue
    placed[branch] = folder

    var returned = copy merge.chosen.value
    returned.apply(trees, :put_back(branch))
    expected = folder_after_put_back(trees, branch, returned.partner(branch), placed)
    expect returned.home(trees, returned.stand_in(trees, branch))
      == expected.map(home => returned.stand_in(trees, home))
  }
}

test "the tree has each kept link once, and undo retraces each step" (
  left: [u8; 10],
  right: [u8; 10],
  steps: List<(u8, u8, u8)>,
) {
  var merge = Merge.new(both(generated(left), generated(right))), earlier = List<Choices>()
  for (kind, first, second) in steps {
    before = copy merge.chosen.value
    has_changed = merge.decide([any_decision(merge, kind, first, second)]) catch _ { false }
    if has_changed { earlier.push(before) } else { expect merge.chosen.value == before }

    for id, fate in merge.combined.fates {
      if not merge.trees.is_link(id) { continue }
      times = merge.combined.rows.count(row => row.id == id)
      expect times == if fate is :kept | :disputed { 1 } else { 0 }
      if fate is :disputed {
        expect merge.combined.disputes.any(dispute => dispute.is_open and dispute.copies.has(id))
      }
    }
  }

  for before in earlier.reversed() { expect merge.undo() and merge.chosen.value == before }
  expect not merge.undo() and merge.outline() == ""
}
