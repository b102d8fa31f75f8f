// Arranges nodes as a tree, given the home of each: the folder that it's to be in.
import ./choices { Refusal }
import ./sources { Id, is_rising, left_top }

part proofs/layout

// A node in a tree. Its branch is the rows from its own up to `end`.
pub data Row { id: Id, depth: Size, end: Size }

pub spec fn has_row(rows: [Row], id: Id) -> Bool {
  any row in rows { row.id == id }
}

// Going by depths, as the bookmark file does, the row at `at` is directly inside the one at
// `above`.
pub spec fn is_under(rows: [Row], above: Int, at: Int) -> Bool {
  0 <= above < at < rows.size
    and rows[at].depth == rows[above].depth + 1
    and every between in above + 1..at { rows[between].depth > rows[above].depth }
}

// The top comes first, and each other row is directly inside its home.
pub spec fn are_at_home(rows: [Row], homes: [Id]) -> Bool {
  rows.size >= 1 and rows[0].id == left_top and rows[0].depth == 0 and every at in 1..rows.size {
    left_top < rows[at].id < homes.size and any above in 0..at {
      is_under(rows, above, at) and rows[above].id == homes[rows[at].id]
    }
  }
}

pub spec fn are_distinct(rows: [Row]) -> Bool {
  every b in 0..rows.size {
    every a in 0..b { rows[a].id != rows[b].id }
  }
}

spec data Steps { count: Int }

spec fn climb(homes: [Id], id: Id, steps: Int) -> Id {
  if steps <= 0 or id >= homes.size { id } else { climb(homes, homes[id], steps - 1) }
}

// It's that folder, or is somewhere below it.
spec fn is_inside(homes: [Id], id: Id, folder: Id) -> Bool {
  opaque
  any steps: Steps { steps.count >= 0 and climb(homes, id, steps.count) == folder }
}

pub spec fn has_ring(homes: [Id]) -> Bool {
  any id in 1..homes.size { is_inside(homes, homes[id], id) }
}

// The wanted nodes and the folders above them, in reading order from the top. Fails with a Refusal
// if any folder is inside itself.
pub fn lay_out(homes: [Id], wanted: [Id]) -> List<Row> {
  claim if succeeds { are_at_home(result, homes) and are_distinct(result) }
  claim if succeeds {
    every id in wanted { has_row(result, id) }
  }

  claim if succeeds {
    every row in result {
      row.id == left_top or wanted.has(row.id) or homes.has(row.id)
    }
  }

  claim if fails { has_ring(homes) }

  check_for_rings(homes)
  is_shown = find_shown(homes, wanted)
  children = list_children(homes, is_shown)
  var rows = List<Row>()
  add_rows(edit rows, children, left_top, 0)

  proof no_row_repeats(rows, homes)
  prove every id in 0..homes.size {
    if is_shown[id] { has_row(rows, id) }
  } by {
    shown_has_a_row(rows, homes, is_shown, id)
  }

  rows
}

// Placing or pairing folders can close a ring of them, which would cut their links off from the
// top.
fn check_for_rings(homes: [Id]) {
  claim if fails { has_ring(homes) }
  claim if succeeds {
    every id in 0..homes.size { is_inside(homes, id, left_top) }
  }

  // For each folder, the first node from which a climb came through it. None starts at the top.
  var climbed_from = List.filled(homes.size, left_top)
  for start in left_top + 1..homes.size {
    // Each earlier climb got to the top, so a later one may stop where it meets one.
    invariant every id, from in climbed_from {
      if from != left_top { from < start and is_inside(homes, id, left_top) }
    }

    var above = homes[start]
    proof is_inside_its_home(homes, start)
    while above != left_top and climbed_from[above] == left_top {
      invariant every id, from in climbed_from {
        if from != left_top {
          from <= start
            and id != left_top
            and is_inside(homes, id, if from == start { above } else { left_top })
        }
      }

      invariant every id, from in climbed_from {
        if from == start { is_inside(homes, homes[id], above) }
      }

      proof is_inside_its_home(homes, above)
      proof inside_is_transitive(homes, above, homes[above])
      climbed_from[above] = start
      above = homes[above]
    }

    if climbed_from[above] == start { fail Refusal.inside_itself }
    proof inside_is_transitive(homes, above, left_top)
  }
}

fn find_shown(homes: [Id], wanted: [Id]) -> List<Bool> {
  claim homes.size >= 1 and shows_each_home(result, homes)
  claim every id in wanted { id < homes.size and result[id] }
  claim every id in 0..homes.size {
    if result[id] { id == left_top or wanted.has(id) or homes.has(id) }
  }

  var is_shown = List.filled(homes.size, false)
  is_shown[left_top] = true
  for id in wanted {
    var above = id
    while not is_shown[above] {
      invariant every other in 1..homes.size {
        if is_shown[other] { homes[other] == above or is_shown.get(homes[other]) == true }
      }

      invariant above == id or (is_shown.get(id) == true and homes.has(above))

      is_shown[above] = true
      above = homes[above]
    }
  }

  is_shown
}

fn list_children(homes: [Id], is_shown: [Bool]) -> Map<Id, List<Id>> {
  proved require is_shown.size == homes.size

  claim every folder, inside in result {
    is_rising(inside) and every id in inside {
      left_top < id < homes.size and is_shown[id] and homes[id] == folder
    }
  }

  claim every id in 1..homes.size {
    if is_shown[id] { is_child(result, homes[id], id) }
  }

  var children = Map<Id, List<Id>>()
  for id in left_top + 1..homes.size {
    invariant every folder, inside in children {
      is_rising(inside) and every done in inside {
        left_top < done < id and is_shown[done] and homes[done] == folder
      }
    }

    if is_shown[id] { children.get_or_insert(homes[id], []).push(id) }
  }

  children
}

fn add_rows(edit rows: List<Row>, children: Map<Id, List<Id>>, id: Id, depth: Size) {
  proved require every _, inside in children { is_rising(inside) }

  claim rows.size > (old rows).size and every at, row in old rows { rows[at] == row }
  claim rows[(old rows).size].id == id and rows[(old rows).size].depth == depth
  claim every at in (old rows).size + 1..rows.size { rows[at].depth > depth }
  claim come_from(rows, children, (old rows).size)
  claim have_all_children(rows, children, (old rows).size)
  claim siblings_rise(rows, (old rows).size)

  at = rows.size
  rows.push(Row { id, depth, end: at + 1 })
  if children.get(id) is some(inside) {
    for done, child in inside {
      invariant rows[at].id == id and rows[at].depth == depth
      invariant every below in at + 1..rows.size {
        if rows[below].depth == depth + 1 { done > 0 and rows[below].id <= inside[done - 1] }
      }

      invariant every other in inside[..done] { has_row(rows, other) }
      invariant have_all_children(rows, children, at + 1)

      add_rows(edit rows, children, child, depth + 1)
    }
  }

  rows[at].end = rows.size
}
