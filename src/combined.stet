// The combined tree, which follows from the sources and the user's choices.
import ./choices { Choices }
import ./fates { Fate, Standing }
import ./layout { Row }
import ./sources { Id, Sources }

part proofs/combined

// How many links have each fate.
pub data Tally {
  waiting: Size = 0,
  disputed: Size = 0,
  kept: Size = 0,
  merged: Size = 0,
  discarded: Size = 0,
}

pub Tally is Shown {
  fn text(self) -> Text {
    "{@waiting} waiting, {@disputed} disputed, {@kept} kept, {@merged} merged, {@discarded} discarded"
  }
}

// An address whose copies were carried to more than one folder. It's listed even after a pick.
pub data Dispute { copies: List<Id>, is_open: Bool }

pub type Combined {
  pub readonly fates: List<Fate>,  // by node
  // In reading order from the top. A disputed link is in each folder that it was carried to.
  pub readonly rows: List<Row>,
  pub readonly disputes: List<Dispute>,
  pub readonly tally: Tally,
}

// This is the tree that these choices give.
pub spec fn Combined.follows(self, trees: Sources, chosen: Choices) -> Bool {
  chosen.fits(trees)
    and fates.follow_from(@fates, standings_of(trees, chosen))
    and shows_each_link(@rows, trees, chosen, @fates)
    and lists_each_dispute(@disputes, trees, @fates)
    and is_tally(@tally, trees, @fates, 0, trees.nodes.size)
}

pub spec fn standings_of(trees: Sources, chosen: Choices) -> List<Standing> {
  claim result.size == trees.nodes.size

  range_list(0, trees.nodes.size).map(id => Standing {
    group: trees.groups[id],
    mark: chosen.marks.get(id) else :waiting,
    home: chosen.home(trees, id),
  })
}

// A link has a row just if it's kept or disputed. No node has two, and each is in its home.
pub spec fn shows_each_link(rows: [Row], trees: Sources, chosen: Choices, decided: [Fate]) -> Bool {
  decided.size == trees.nodes.size
    and layout.are_at_home(rows, standings_of(trees, chosen).map(standing => standing.home))
    and layout.are_distinct(rows)
    and every id, fate in decided {
      trees.is_folder(id) or layout.has_row(rows, id) == (fate is :kept | :disputed)
    }
}

// Fails with a Refusal if the choices put a folder inside itself.
pub fn Combined.new(trees: Sources, chosen: Choices) -> Combined {
  proved require chosen.fits(trees)

  claim if succeeds { result.follows(trees, chosen) }
  claim if fails {
    layout.has_ring(standings_of(trees, chosen).map(standing => standing.home))
  }

  standings = List.filled_by(trees.nodes.size, id => Standing {
    group: trees.groups[id],
    mark: chosen.marks[id],
    home: chosen.home(trees, id),
  })

  prove standings == standings_of(trees, chosen)
  decided = fates.decide(standings)
  homes = standings.map(standing => standing.home)
  rows = layout.lay_out(homes, list_wanted(trees, chosen, decided))
  prove every home in homes { trees.is_folder(home) }
  prove shows_each_link(rows, trees, chosen, decided)
  Combined {
    rows,
    disputes: list_disputes(trees, standings, decided),
    tally: count(trees, decided, 0, trees.nodes.size),
    fates: decided,
  }
}

// A folder is wanted for itself only if it was carried as an empty one.
fn list_wanted(trees: Sources, chosen: Choices, decided: [Fate]) -> List<Id> {
  proved require chosen.fits(trees) and decided.size == trees.nodes.size

  claim every id, fate in decided {
    trees.is_folder(id) or result.has(id) == (fate is :kept | :disputed)
  }

  var wanted = List<Id>()
  wanted.reserve(decided.size)
  for id, fate in decided {
    if fate is :kept | :disputed { wanted.push(chosen.stand_in(trees, id)) }
  }

  wanted
}

pub fn Combined.tally_of(self, trees: Sources, branch: Id) -> Tally {
  count(trees, @fates, branch, trees.nodes[branch].end)
}

spec fn is_tally(tally: Tally, trees: Sources, decided: [Fate], first: Id, end: Id) -> Bool {
  if decided.size != trees.nodes.size or not first <= end <= decided.size { return false }
  ids = range_list(first, end)
  tally.waiting == ids.count(id => trees.is_link(id) and decided[id] is :waiting)
    and tally.disputed == ids.count(id => trees.is_link(id) and decided[id] is :disputed)
    and tally.kept == ids.count(id => trees.is_link(id) and decided[id] is :kept)
    and tally.merged == ids.count(id => trees.is_link(id) and decided[id] is :merged(_))
    and tally.discarded == ids.count(id => trees.is_link(id) and decided[id] is :discarded)
}

fn count(trees: Sources, decided: [Fate], first: Id, end: Id) -> Tally {
  claim if first <= end <= decided.size == trees.nodes.size {
    is_tally(result, trees, decided, first, end)
  }

  var tally = Tally {}
  for id in first..end {
    invariant if first <= end <= decided.size == trees.nodes.size {
      is_tally(tally, trees, decided, first, id)
    }

    if not trees.is_link(id) { continue }
    match decided[id] {
      :waiting => tally.waiting += 1
      :disputed => tally.disputed += 1
      :kept => tally.kept += 1
      :merged(_) => tally.merged += 1
      :discarded => tally.discarded += 1
    }
  }

  tally
}

// A dispute has the carried copies of one address, and is open just if they're disputed. No
// disputed link is left off the list.
spec fn lists_each_dispute(disputes: [Dispute], trees: Sources, decided: [Fate]) -> Bool {
  decided.size == trees.nodes.size
    and (every dispute in disputes { is_one_address(dispute, trees, decided) })
    and every id, fate in decided {
      if fate is :disputed {
        any dispute in disputes { dispute.is_open and dispute.copies.has(id) }
      }
    }
}

spec fn is_one_address(dispute: Dispute, trees: Sources, decided: [Fate]) -> Bool {
  decided.size == trees.nodes.size and dispute.copies.size >= 2 and every link in dispute.copies {
    link < decided.size
      and (decided[link] is :disputed) == dispute.is_open
      and every id, fate in decided {
        dispute.copies.has(id)
          == (trees.groups[id] == trees.groups[link] and fate is not :waiting | :discarded)
      }
  }
}

fn list_disputes(trees: Sources, standings: [Standing], decided: [Fate]) -> List<Dispute> {
  proved require standings.size == trees.nodes.size and fates.follow_from(decided, standings)
  proved require every id, standing in standings { standing.group == trees.groups[id] }

  claim lists_each_dispute(result, trees, decided)

  var disputes = List<Dispute>()
  for group, links in trees.duplicates {
    invariant every dispute in disputes { is_one_address(dispute, trees, decided) }
    invariant every id, fate in decided {
      if fate is :disputed and not _rest.has(trees.groups[id]) {
        any dispute in disputes { dispute.is_open and dispute.copies.has(id) }
      }
    }

    proof sources.has_the_whole_group(trees, group)
    copies = links.filter(id => standings[id].mark.is_carried())
    prove every id in copies { id < decided.size }
    prove every id, standing in standings {
      copies.has(id) == (standing.group == group and standing.mark is :carried | :picked | :yields)
    }

    prove every id, fate in decided {
      copies.has(id) == (trees.groups[id] == group and fate is not :waiting | :discarded)
    }

    if copies.any(id => standings[id].home != standings[copies[0]].home) {
      dispute = Dispute { is_open: decided[copies[0]] is :disputed, copies }
      prove is_one_address(dispute, trees, decided)
      disputes.push(dispute)
    } else {
      prove every id in copies { decided[id] is not :disputed }
    }
  }

  disputes
}
