// Why each shown node gets exactly one row. With no rings, it's reached from the top, and since it
// has one home, it's reached only once.
part of layout

proof fn climbing_stays_inside(homes: [Id], id: Id, steps: Steps) {
  require steps.count >= 0

  claim is_inside(homes, id, climb(homes, id, steps.count))
}

proof fn is_inside_its_home(homes: [Id], id: Id) {
  claim if id < homes.size { is_inside(homes, id, homes[id]) }

  climbing_stays_inside(homes, id, Steps { count: 1 })
}

proof fn climbs_add_up(homes: [Id], id: Id, first: Int, second: Int) {
  require first >= 0, second >= 0

  claim climb(homes, climb(homes, id, first), second) == climb(homes, id, first + second)

  if first > 0 and id < homes.size { climbs_add_up(homes, homes[id], first - 1, second) }
}

proof fn inside_is_transitive(homes: [Id], inner: Id, outer: Id) {
  claim every id: Id {
    if is_inside(homes, id, inner) and is_inside(homes, inner, outer) {
      is_inside(homes, id, outer)
    }
  }

  prove every id: Id {
    every first: Steps {
      every second: Steps {
        if first.count >= 0
            and second.count >= 0
            and climb(homes, id, first.count) == inner
            and climb(homes, inner, second.count) == outer {
          is_inside(homes, id, outer)
        }
      }
    }
  } by {
    climbs_add_up(homes, id, first.count, second.count)
  }
}

spec fn shows_each_home(is_shown: [Bool], homes: [Id]) -> Bool {
  is_shown.size == homes.size and is_shown.get(left_top) == true and every id in 1..homes.size {
    if is_shown[id] { is_shown.get(homes[id]) == true }
  }
}

spec fn is_child(children: Map<Id, List<Id>>, folder: Id, id: Id) -> Bool {
  children.get(folder) is some(inside) and inside.has(id)
}

// Each row after `first` is under a row that it's a child of.
spec fn come_from(rows: [Row], children: Map<Id, List<Id>>, first: Size) -> Bool {
  every at in first + 1..rows.size {
    any above in first..at {
      is_under(rows, above, at) and is_child(children, rows[above].id, rows[at].id)
    }
  }
}

spec fn have_all_children(rows: [Row], children: Map<Id, List<Id>>, first: Int) -> Bool {
  every at in max(first, 0)..rows.size {
    if children.get(rows[at].id) is some(inside) {
      every child in inside { has_row(rows, child) }
    }
  }
}

spec fn siblings_rise(rows: [Row], first: Size) -> Bool {
  every b in first..rows.size {
    every a in first..b {
      if rows[a].depth == rows[b].depth
          and every between in a..b { rows[between].depth >= rows[a].depth } {
        rows[a].id < rows[b].id
      }
    }
  }
}

proof fn no_row_repeats(rows: [Row], homes: [Id]) {
  require are_at_home(rows, homes), siblings_rise(rows, 0)

  claim are_distinct(rows)

  prove every b in 0..rows.size {
    every a in 0..b { rows[a].id != rows[b].id }
  } by {
    rows_differ(rows, homes, a, b)
  }
}

// Two rows of one node would be siblings, or else be under two rows of its home.
proof fn rows_differ(rows: [Row], homes: [Id], a: Int, b: Int) {
  require are_at_home(rows, homes), siblings_rise(rows, 0), 0 <= a < b < rows.size
  decreases b

  claim rows[a].id != rows[b].id

  prove every over_a in 0..a {
    every over_b in 0..b {
      if is_under(rows, over_a, a)
          and is_under(rows, over_b, b)
          and rows[over_a].id == rows[over_b].id {
        over_a == over_b
      }
    }
  } by {
    if over_a != over_b {
      rows_differ(rows, homes, min(over_a, over_b), max(over_a, over_b))
    }
  }
}

// The rows have the top, and each shown node whose home they have.
spec fn go_all_the_way_down(rows: [Row], homes: [Id], is_shown: [Bool]) -> Bool {
  shows_each_home(is_shown, homes) and has_row(rows, left_top) and every id in 1..homes.size {
    if is_shown[id] and has_row(rows, homes[id]) { has_row(rows, id) }
  }
}

proof fn shown_has_a_row(rows: [Row], homes: [Id], is_shown: [Bool], id: Id) {
  require go_all_the_way_down(rows, homes, is_shown), is_inside(homes, id, left_top)

  claim if is_shown.get(id) == true { has_row(rows, id) }

  prove every steps: Steps {
    if climb(homes, id, steps.count) == left_top and is_shown.get(id) == true { has_row(rows, id) }
  } by {
    has_a_row_after(rows, homes, is_shown, id, steps.count)
  }
}

proof fn has_a_row_after(rows: [Row], homes: [Id], is_shown: [Bool], id: Id, steps: Int) {
  require go_all_the_way_down(rows, homes, is_shown)

  claim if climb(homes, id, steps) == left_top and is_shown.get(id) == true { has_row(rows, id) }

  if steps > 0 and id < homes.size { has_a_row_after(rows, homes, is_shown, homes[id], steps - 1) }
}
