// A merge in progress: the sources, the decisions that were made, and the tree that they give.
import ./bookmarks { Entry }
import ./choices { Choices, Decision }
import ./combined { Combined }
import ./sources { Id, Side, Sources }

// The screen copies this at each key, so its large parts are shared.
pub type Merge {
  pub readonly trees: Frozen<Sources>,
  pub readonly chosen: Frozen<Choices>,
  pub readonly combined: Frozen<Combined>,
  // Undo replays these, since a snapshot for each step would be as large as the collections.
  steps: List<Frozen<List<Decision>>> = [],
}
  // What's shown and written is never out of date.
  claim @combined.follows(@trees.value, @chosen.value)

pub fn Merge.new(take trees: Sources) -> Merge {
  claim identical(result.trees.value, old trees)
  claim every mark in result.chosen.marks { mark is :waiting }
  claim every id: Id { result.chosen.partner(id) is none }

  chosen = Choices.new(trees)
  empty = Combined.new(trees, chosen) catch _ { panic("no folder starts inside itself") }
  Merge { combined: Frozen.of(empty), chosen: Frozen.of(chosen), trees: Frozen.of(trees) }
}

// Makes the decisions as one step, and returns whether that changed anything. If one of them is
// refused, none is made.
pub fn Merge.decide(edit self, take decisions: List<Decision>) -> Bool {
  claim if fails { identical(self, old self) }
  claim identical(@trees, old @trees)

  // No link is discarded or picked, and no folders are joined, unless one of the decisions says so.
  claim @chosen.changed_only_by(old decisions, @trees.value, old @chosen.value)

  // A pick ends its dispute, with that copy kept.
  claim if succeeds and (old decisions).last() is some(:pick(link)) {
    @combined.fates[link] is :kept and every id, fate in @combined.fates {
      @trees.groups[id] != @trees.groups[link] or fate is not :disputed
    }
  }

  // A step that only picks among carried copies makes those picks, and changes nothing else.
  claim if succeeds and (old @chosen).only_picks_carried(old decisions) {
    @chosen.follows_picks(old decisions, @trees.value, old @chosen.value)
  }

  var draft = copy @chosen.value
  for at, decision in decisions {
    invariant draft.changed_only_by(decisions[..at], @trees.value, @chosen.value)
    invariant if decisions[..at].last() is some(:pick(link)) {
      draft.is_latest_pick(@trees.value, link)
    }

    invariant if @chosen.only_picks_carried(decisions) {
      draft.follows_picks(decisions[..at], @trees.value, @chosen.value)
    }

    draft.apply(@trees.value, decision)
  }

  if draft == @chosen.value {
    proof if decisions.last() is some(:pick(link)) {
      combined.pick_ends_dispute(@combined.value, @trees.value, @chosen.value, link)
    }

    return false
  }

  @adopt(draft)
  @steps.push(Frozen.of(decisions))
  proof if (old decisions).last() is some(:pick(link)) {
    combined.pick_ends_dispute(@combined.value, @trees.value, @chosen.value, link)
  }

  true
}

pub fn Merge.has_decisions(self) -> Bool { not @steps.is_empty() }

// Takes back the latest step, and returns false if there's none.
pub fn Merge.undo(edit self) -> Bool {
  claim identical(@trees, old @trees)

  if @steps.pop() is none { return false }

  var replayed = Choices.new(@trees.value)
  for step in @steps {
    for decision in step.value {
      replayed.apply(@trees.value, decision) catch _ { panic("a step was accepted once already") }
    }
  }

  @adopt(replayed) catch _ { panic("these choices were accepted once already") }
  true
}

fn Merge.adopt(edit self, take chosen: Choices) {
  proved require chosen.fits(@trees.value)

  @combined = Frozen.of(Combined.new(@trees.value, chosen))
  @chosen = Frozen.of(chosen)
}

const combined_top = Entry { depth: 0, title: "Combined" }

// The entry that gives a node of the combined tree its name.
fn Merge.named_after(self, id: Id) -> read Entry {
  if id == sources.left_top { combined_top } else { @trees.nodes[@chosen.namesake(id)].entry }
}

// A node's title in the combined tree, which is blank for a folder that has no name. Paths, the
// record and Disputes have this, and twins go by it.
pub fn Merge.title(self, id: Id) -> Str { @named_after(id).title }

// What Branches and Overlaps call it. A folder that has no title is "(no name)" here.
pub fn Merge.label(self, id: Id) -> Str { @named_after(id).label() }

// The combined folder that this node is in, or would be in.
pub fn Merge.home(self, id: Id) -> Id { @chosen.home(@trees.value, id) }

// The folders of the combined tree that this node is in, or would be in, from the top down.
pub fn Merge.home_path(self, id: Id) -> Text {
  var titles = List<Text>(), above = id
  while above != sources.left_top {
    above = @home(above)
    titles.push(@title(above))
  }

  titles.reversed().join(" / ")
}

// The path of a folder of the combined tree, down to itself.
pub fn Merge.path(self, folder: Id) -> Text {
  if folder == sources.left_top {
    @title(folder)
  } else {
    "{@home_path(folder)} / {@title(folder)}"
  }
}

// The copy of this link's address that's in the combined tree for good, which may be itself.
pub fn Merge.kept_copy(self, link: Id) -> Id? {
  if @combined.fates[link] is :merged(kept) { return kept }
  @trees.copies(link).first_where(other => @combined.fates[other] is :kept)
}

// Of some copies that share a home, the one to keep: her earlier pick, or else the first.
pub fn Merge.picked_or_first(self, copies: [Id]) -> Id {
  claim copies.has(result)

  copies.first_where(link => @chosen.marks[link] is :picked) else copies[0]
}

// A pick for each open dispute in which that collection's copies agree on a home, and the number of
// open disputes in which they don't.
pub fn Merge.picks_for_side(self, side: Side) -> (List<Decision>, Size) {
  var picks = List<Decision>(), left_open = 0
  for dispute in @combined.disputes {
    if not dispute.is_open { continue }
    own = dispute.copies.filter(id => @trees.side(id) == side)
    if Set.of(own.map(id => @home(id))).size == 1 {
      picks.push(:pick(@picked_or_first(own)))
    } else {
      left_open += 1
    }
  }

  (picks, left_open)
}

pub fn Merge.is_finished(self) -> Bool {
  claim result == every id in 0..@combined.fates.size {
    not @trees.is_link(id) or @combined.fates[id] is :kept | :merged(_) | :discarded
  }

  for id, fate in @combined.fates {
    if @trees.is_link(id) and not fate.is_settled() { return false }
  }

  true
}
