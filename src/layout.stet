// Arranges nodes as a tree, given the home of each: the folder that it's to be in.
import ./choices { Refusal }
import ./sources { Id, left_top }

// A node in a tree. Its branch is the rows from its own up to `end`.
pub data Row { id: Id, depth: Size, end: Size }

// The wanted nodes and the folders above them, in reading order from the top. Fails with a Refusal
// if any folder is inside itself.
pub fn lay_out(homes: [Id], wanted: [Id]) -> List<Row> {
  check_for_rings(homes)
  var rows = List<Row>()
  add_rows(edit rows, list_children(homes, find_shown(homes, wanted)), left_top, 0)
  rows
}

// Moving or pairing folders can close a ring of them, which would cut their links off from the top.
fn check_for_rings(homes: [Id]) {
  // For each node, the first one from which a climb came through it.
  var climbed_from: List<Id?> = List.filled(homes.size, none)
  for start in 0..homes.size {
    var above: Id = start
    while above != left_top and climbed_from[above] is none {
      climbed_from[above] = start
      above = homes[above]
    }

    if climbed_from[above] == start { fail Refusal.inside_itself }
  }
}

fn find_shown(homes: [Id], wanted: [Id]) -> List<Bool> {
  var is_shown = List.filled(homes.size, false)
  is_shown[left_top] = true
  for id in wanted {
    var above = id
    while not is_shown[above] {
      is_shown[above] = true
      above = homes[above]
    }
  }

  is_shown
}

fn list_children(homes: [Id], is_shown: [Bool]) -> Map<Id, List<Id>> {
  var children = Map<Id, List<Id>>()
  for id in left_top + 1..homes.size {
    if is_shown[id] { children.get_or_insert(homes[id], []).push(id) }
  }

  children
}

fn add_rows(edit rows: List<Row>, children: Map<Id, List<Id>>, id: Id, depth: Size) {
  at = rows.size
  rows.push(Row { id, depth, end: at + 1 })
  if children.get(id) is some(inside) {
    for child in inside { add_rows(edit rows, children, child, depth + 1) }
  }

  rows[at].end = rows.size
}
