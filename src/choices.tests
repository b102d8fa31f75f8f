import ./samples { both }

// 0 L, 1 A, 2 a, 3 b, 4 B, 5 c, and 6 R, 7 X, 8 a, 9 Y, 10 d
fn trees() -> Sources { both("A[ a b ] B[ c ]", "X[ a ] Y[ d ]") }

fn after(decisions: [Decision]) -> Choices {
  var choices = Choices.new(trees())
  for decision in decisions { choices.apply(trees(), decision) }
  choices
}

// The first letter of each link's mark.
fn marks_after(decisions: [Decision]) -> Text {
  choices = after(decisions)
  [2, 3, 5, 8, 10].map(id => choices.marks[id].name[..1]).join("")
}

test "a branch is carried with its partner, but discarded alone" {
  expect marks_after([:carry(1)]) == "ccwww"
  expect marks_after([:pair(1, 7), :carry(7)]) == "ccwcw"
  expect marks_after([:pair(1, 7), :discard(1)]) == "ddwww"
}

test "carrying spares what was discarded inside the branch, unless that's all of it" {
  expect marks_after([:discard(3), :carry(1), :carry(1)]) == "cdwww"
  expect marks_after([:discard(1), :carry(1)]) == "ccwww"
  expect marks_after([:discard(7), :pair(1, 7), :carry(1)]) == "ccwdw"
  expect marks_after([:discard(6), :carry_rest]) == "cccdd"
}

test "a pick makes the other carried copies yield" {
  expect marks_after([:carry_rest, :pick(8)]) == "yccpc"
  expect marks_after([:carry_rest, :pick(8), :carry(1)]) == "yccpc"
  expect marks_after([:carry_rest, :pick(8), :carry(8), :carry(2)]) == "cccpc"
  expect marks_after([:carry_rest, :pick(8), :pick(2)]) == "pccyc"
  expect marks_after([:discard(2), :pick(8)]) == "dwwpw"
}

test "a pair's links share a home, under either name" {
  expect after([]).home(trees(), 8) == 7 and after([]).home(trees(), 7) == 0
  expect after([:pair(1, 7)]).home(trees(), 8) == 1
  expect after([:pair(1, 7), :swap_name(7)]).namesake(1) == 7
  expect after([:pair(1, 7), :swap_name(1), :unpair(7)]) == after([])
}

test "a branch that's placed in a folder can be put back" {
  expect after([:place(9, 4)]).home(trees(), 9) == 4
  expect after([:pair(1, 7), :place(7, 4)]).home(trees(), 1) == 4
  expect after([:place(10, 4), :put_back(9)]) == after([])
}

test "decisions that make no sense are refused" {
  expect after([each(Decision.pair(1, 4), :pair(2, 7), :pair(0, 7))]) fails :not_two_folders
  expect after([:pair(1, 7), :pair(4, 7)]) fails :already_paired
  expect after([each(Decision.unpair(1), :swap_name(1))]) fails :not_paired
  expect after([:place(6, 1)]) fails :top_stays
  expect after([:place(7, 2)]) fails :not_a_folder
}

// This keeps its own list of what she pressed `i` on, and asks only what an `x` would discard.
test "whatever is paired or put back, x spares each folder whose i stands, and its partner" (
  steps: List<(u8, u8, u8)>,
) {
  // 0 L, 1 A, 2 B, 3 b, 4 C, 5 c, and 6 R, 7 X, 8 Y, 9 y, 10 Z, 11 z
  nested = both("A[ B[ b ] C[ c ] ]", "X[ Y[ y ] Z[ z ] ]")
  (folders, above) = ([2, 4, 8, 10], [0, 1, 6, 7])
  var choices = Choices.new(nested), placed = Set<Id>()
  for (kind, first, second) in steps {
    (folder, other) = (folders[first % 4], above[second % 4])
    decision: Decision = match kind % 8 {
      0 | 1 => :pair(folders[first % 2], folders[2 + second % 2])
      2 => :unpair(folder)
      3 | 4 => :place(folder, other)
      5 | 6 => :put_back(folder)
      else => :put_back(other)
    }

    choices.apply(nested, decision) catch _ { continue }
    if decision is :place(_, _) { placed.add(folder) }
    if decision is :put_back(branch) {
      placed.retain(id => not branch <= id < nested.nodes[branch].end)
    }

    var swept = copy choices
    for branch in above { swept.apply(nested, :discard(branch)) }
    for id in placed {
      for half in [id, choices.partner(id) else id] {
        expect swept.marks[half + 1] is not :discarded
      }
    }
  }
}
