import ./samples { both, id_of, make }

fn carried(left: Str, right: Str) -> Merge {
  var merge = Merge.new(both(left, right))
  make(edit merge, :carry_rest)
  merge
}

fn Merge.rows(self) -> List<Text> {
  Overlaps.new(self).rows.map(row => {
    "{@title(row.first)} {@title(row.second)} {row.disputes.size}{if row.are_twins { " twins" } else { "" }}"
  })
}

test "rows go by their disputes, and then by the order of their folders" {
  merge = carried("Z[ a b c ] A[ c d e f ] g", "Y[ b g d ] B[ a e f ]")
  expect merge.rows() == ["A B 2", "Combined Y 1", "Z A 1", "Z Y 1", "Z B 1", "A Y 1"]
}

test "a pair is one home, and goes by its left folder" {
  var merge = carried("A[ a ] B[ a b ]", "X[ b ] Y[ a a b ]")
  expect merge.rows().is_empty() and Overlaps.new(merge).scattered == 2
  make(edit merge, :pair(id_of(merge, "L/A"), id_of(merge, "R/Y")))
  make(edit merge, :swap_name(id_of(merge, "L/A")))
  expect merge.rows() == ["Y B 1"] and Overlaps.new(merge).scattered == 1
}

test "a copy that lost to a pick is a home again when its dispute reopens" {
  var merge = Merge.new(both("A[ a ] B[ a ]", "X[ a ]"))
  make(edit merge, :carry(id_of(merge, "L")))
  expect merge.rows() == ["A B 1"]
  make(edit merge, :pick(id_of(merge, "L/A/a")))
  expect Overlaps.new(merge) == Overlaps { rows: [], scattered: 0 }
  make(edit merge, :carry_rest)
  expect Overlaps.new(merge) == Overlaps { rows: [], scattered: 1 }
}

test "twins are the only two folders of their name, one from each collection" {
  expect carried("A[ a ] A", "A[ a b ]").rows() == ["A A 1 twins"]
  expect carried("A[ ]", "A[ ]").rows() == ["A A 0 twins"]
  expect carried("A[ a ]", "a[ b ]").rows().is_empty()
  expect carried("A[ a ] A[ b ]", each("", "A[ c ]")).rows().is_empty()
  expect carried("P[ A[ a ] ]", "Q[ A[ b ] ]").rows().is_empty()
}

test "twins go by the combined tree" {
  var merge = carried("P[ A[ a ] B[ b ] ]", "Q[ A[ x ] C[ y ] ] A[ z ]")
  make(edit merge, :pair(id_of(merge, "L/P"), id_of(merge, "R/Q")))
  expect merge.rows() == ["A A 0 twins"]

  // A pair is a third of the name only while it keeps that name, and is never a twin itself.
  make(edit merge, :pair(id_of(merge, "L/P/B"), id_of(merge, "R/A")))
  expect merge.rows() == ["A A 0 twins"]
  make(edit merge, :swap_name(id_of(merge, "L/P/B")))
  expect merge.rows().is_empty()
  make(edit merge, :discard(id_of(merge, "L/P/A")))
  expect merge.rows().is_empty()
}

test "a folder that's left out is neither a twin nor a third" {
  var merge = carried("A[ a ] A[ b ]", "A[ c ]")
  make(edit merge, :discard(id_of(merge, "L/A")))
  expect merge.rows() == ["A A 0 twins"]
  make(edit merge, :put_back(id_of(merge, "R/A")))
  expect merge.rows().is_empty()
}

test "of several copies in the chosen folder, the picked one is kept, or else the first" {
  var merge = Merge.new(both("A[ a a b b ]", "X[ a b ]"))
  make(edit merge, :carry(id_of(merge, "L")))
  make(edit merge, :pick(3))
  make(edit merge, :carry_rest)
  expect settle(edit merge, id_of(merge, "L/A"), id_of(merge, "R/X"))
  expect merge.kept_copy(2) == 3 and merge.kept_copy(5) == 4
}
