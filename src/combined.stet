// The combined tree, which follows from the sources and the user's choices.
import ./choices { Choices, Refusal }
import ./fates { Fate, Standing }
import ./sources { Id, Sources, left_top }

// A node in the combined tree. Its branch is the rows from its own up to `end`.
pub data Row { id: Id, depth: Size, end: Size }

// How many links have each fate.
pub data Tally {
  waiting: Size = 0,
  disputed: Size = 0,
  kept: Size = 0,
  merged: Size = 0,
  discarded: Size = 0,
}

pub Tally is Shown {
  fn text(self) -> Text {
    "{@waiting} waiting, {@disputed} disputed, {@kept} kept, {@merged} merged, {@discarded} discarded"
  }
}

// An address whose copies were carried to more than one folder. It's listed even after a pick.
pub data Dispute { copies: List<Id>, is_open: Bool }

pub type Combined {
  pub readonly fates: List<Fate>,  // by node
  // In reading order from the top. A disputed link is in each folder that it was carried to.
  pub readonly rows: List<Row>,
  pub readonly disputes: List<Dispute>,
  pub readonly tally: Tally,
}

pub fn Combined.new(trees: Sources, chosen: Choices) -> Combined {
  standings = List.filled_by(trees.nodes.size, id => Standing {
    group: trees.groups[id],
    mark: chosen.marks[id],
    home: chosen.home(trees, id),
  })

  decided = fates.decide(standings)
  Combined {
    rows: lay_out(trees, chosen, standings, decided),
    disputes: list_disputes(trees, standings, decided),
    tally: count(trees, decided, 0, trees.nodes.size),
    fates: decided,
  }
}

pub fn Combined.tally_of(self, trees: Sources, branch: Id) -> Tally {
  count(trees, @fates, branch, trees.nodes[branch].end)
}

fn count(trees: Sources, decided: [Fate], first: Id, end: Id) -> Tally {
  var tally = Tally {}
  for id in first..end {
    if not trees.is_link(id) { continue }
    match decided[id] {
      :waiting => tally.waiting += 1
      :disputed => tally.disputed += 1
      :kept => tally.kept += 1
      :merged(_) => tally.merged += 1
      :discarded => tally.discarded += 1
    }
  }

  tally
}

// A folder appears if there's something in it, or if it was carried as an empty one.
fn lay_out(trees: Sources, chosen: Choices, standings: [Standing], decided: [Fate]) -> List<Row> {
  var is_shown = List.filled(trees.nodes.size, false)
  is_shown[left_top] = true
  for id, fate in decided {
    if fate is not :kept | :disputed { continue }
    var above = chosen.stand_in(trees, id)
    while not is_shown[above] {
      is_shown[above] = true
      above = standings[above].home
    }
  }

  var children = Map<Id, List<Id>>()
  for id in left_top + 1..trees.nodes.size {
    if is_shown[id] { children.get_or_insert(standings[id].home, []).push(id) }
  }

  var rows = List<Row>()
  add_rows(edit rows, children, left_top, 0)
  rows
}

fn add_rows(edit rows: List<Row>, children: Map<Id, List<Id>>, id: Id, depth: Size) {
  at = rows.size
  rows.push(Row { id, depth, end: at + 1 })
  if children.get(id) is some(inside) {
    for child in inside { add_rows(edit rows, children, child, depth + 1) }
  }

  rows[at].end = rows.size
}

// Moving or pairing folders can close a ring of them, which would cut their links off from the top.
pub fn check_for_rings(trees: Sources, chosen: Choices) {
  // For each folder, the first one from which a climb came through it.
  var climbed_from: List<Id?> = List.filled(trees.nodes.size, none)
  for start in 0..trees.nodes.size {
    if trees.is_link(start) { continue }
    var above = chosen.stand_in(trees, start)
    while above != left_top and climbed_from[above] is none {
      climbed_from[above] = start
      above = chosen.home(trees, above)
    }

    if climbed_from[above] == start { fail Refusal.inside_itself }
  }
}

fn list_disputes(trees: Sources, standings: [Standing], decided: [Fate]) -> List<Dispute> {
  var disputes = List<Dispute>()
  for _, links in trees.duplicates {
    copies = links.filter(id => standings[id].mark.is_carried())
    if copies.any(id => standings[id].home != standings[copies[0]].home) {
      disputes.push(Dispute { is_open: decided[copies[0]] is :disputed, copies })
    }
  }

  disputes
}
