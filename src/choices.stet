// What the user has decided so far.
import ./fates { Mark }
import ./sources { Id, Sources }

part placing

pub type Decision =
  | pair(Id, Id)   // a folder from each collection
  | unpair(Id)     // either folder of a pair
  | swap_name(Id)  // of a pair, between its left folder's and its right's
  | carry(Id)      // a branch
  | carry_rest     // all that's waiting
  | place(Id, Id)  // a branch, and the combined folder to place it in
  | discard(Id)    // a branch, apart from what she placed from inside it
  | put_back(Id)   // a branch, so that it's waiting again
  | pick(Id)       // the copy of an address to keep

pub table Refusal | message: Str {
  not_two_folders | "Select a folder below the top of each collection."
  already_paired  | "One of those folders is already in a pair."
  top_is_joined   | "The top can't be joined with a folder."
  one_collection  | "Both of those folders are from one collection."
  not_paired      | "That isn't a paired folder."
  top_stays       | "The top of a collection can't be moved."
  not_a_folder    | "A branch can only be carried into a folder."
  inside_itself   | "That would put a folder inside itself."
}

pub type Choices {
  // Only a leaf's mark matters. Any other folder goes by what it holds.
  pub readonly marks: List<Mark>,
  partners: Map<Id, Id> = Map(),    // in both directions
  named_by_right: Set<Id> = Set(),  // pairs, by their left folders
  placed_in: Map<Id, Id> = Map(),   // what she has placed with `i`, and where
  // Left folders that are where a right partner was placed, which outranks their own place.
  taken_along: Map<Id, Id> = Map(),
}

pub Choices is Equal

// Only folders are paired, each with one on the other side, and a node is placed only in a folder.
// An address has at most one pick.
pub spec fn Choices.fits(self, trees: Sources) -> Bool {
  @marks.size == trees.nodes.size
    and (every a, b in @partners {
      trees.is_folder(a)
        and not trees.is_top(a)
        and trees.side(a) != trees.side(b)
        and @partners.get(b) == a
    })
    and (every left in @named_by_right { @partners.get(left) is some(right) and left < right })
    and (every _, folder in @placed_in { trees.is_folder(folder) })
    and (every left, folder in @taken_along {
      left < trees.right_top and trees.is_folder(left) and trees.is_folder(folder)
    })
    and every a, mark in @marks {
      every b in 0..a {
        not (mark is :picked and @marks[b] is :picked and trees.groups[a] == trees.groups[b])
      }
    }
}

pub fn Choices.new(trees: Sources) -> Choices {
  claim result.fits(trees) and every mark in result.marks { mark is :waiting }
  claim every id: Id { result.partner(id) is none }

  Choices { marks: List.filled(trees.nodes.size, Mark.waiting) }
}

pub fn Choices.partner(self, folder: Id) -> Id? { @partners.get(folder) }

// The node that stands for this one in the combined tree. A pair is where its left folder is.
pub fn Choices.stand_in(self, trees: Sources, id: Id) -> Id {
  // It's itself, unless it's a right folder that's joined to a left one.
  claim if @fits(trees) {
    result
      == if id == trees.right_top {
        sources.left_top
      } else if id > trees.right_top {
        @partners.get(id) else id
      } else {
        id
      }
  }

  claim if @fits(trees) {
    if trees.is_folder(id) { trees.is_folder(result) } else { result == id }
  }

  if id == trees.right_top { sources.left_top } else { min(id, @partner(id) else id) }
}

// The combined folder that holds this node. The top holds itself.
pub fn Choices.home(self, trees: Sources, id: Id) -> Id {
  claim if @fits(trees) { trees.is_folder(result) }

  // A node stays in its original folder until it's placed in another.
  claim if not @placed_in.has(id)
      and not @taken_along.has(id)
      and trees.nodes[id].parent is some(parent) {
    result == @stand_in(trees, parent)
  }

  @stand_in(trees, @place_of(id) else trees.nodes[id].parent else id)
}

// The node whose title a node of the combined tree has.
pub fn Choices.namesake(self, id: Id) -> Id {
  if @named_by_right.has(id) { @partners[id] } else { id }
}

// Fails with a Refusal, though it doesn't look for a folder that ends up inside itself.
pub fn Choices.apply(edit self, trees: Sources, decision: Decision) {
  proved require @fits(trees)

  claim @fits(trees)

  // A mark changes only as the decision says.
  claim every id, mark in @marks {
    mark == (old @marks)[id] or decision.may_mark(trees, id, mark)
  }

  // Folders are joined only when she says so.
  claim every a, b in @partners {
    (old @partners).get(a) == b or decision == :pair(a, b) or decision == :pair(b, a)
  }

  // Nothing else changes where a node is placed.
  claim decision is :place(_, _) | :put_back(_)
    or (identical(@placed_in, old @placed_in) and identical(@taken_along, old @taken_along))

  // An `i` stands until she places that same node again, or puts back a branch that has it.
  claim every id, folder in old @placed_in {
    @placed_in.get(id) == folder
      or (decision is :place(branch, _) and branch == id and @placed_in.has(id))
      or decision.may_mark(trees, id, :waiting)
  }

  // All of a branch that's put back returns, except a pair that's where its right folder was
  // placed.
  claim if decision is :put_back(branch) {
    every id in branch..trees.nodes[branch].end {
      @place_of(id) == if (old self).is_with_partner(id) { (old self).place_of(id) } else { none }
    }
  }

  // While a link is placed, no decision about another node discards it.
  claim every link, _ in old @placed_in {
    if link < trees.nodes.size and trees.is_link(link) and @marks[link] is :discarded {
      (old @marks)[link] is :discarded or decision == :discard(link)
    }
  }

  // A pick changes only the marks of its own address's carried copies.
  claim if decision is :pick(link) {
    identical(self, Choices { ..old self, marks: @marks }) and every id, was in old @marks {
      id == link
        or @marks[id]
          == if trees.groups[id] == trees.groups[link] and was.is_carried() {
            Mark.yields
          } else {
            was
          }
    }
  }

  // And each decision takes effect.
  claim match decision {
    :pair(a, b) => fails or @partner(a) == b
    :place(branch, folder) => fails
      or (@home(trees, @stand_in(trees, branch)) == @stand_in(trees, folder)
        and @home(trees, branch) == @stand_in(trees, folder)
        and @placed_in.has(branch))
    :carry(branch) => succeeds
      and every id in trees.leaves_in(branch) { @marks[id] is not :waiting }
    :carry_rest => succeeds
      and every id, mark in @marks { not trees.is_leaf(id) or mark is not :waiting }
    :discard(branch) => succeeds and every id in trees.leaves_in(branch) {
      @marks[id] == if @spares(trees, branch, id) { (old @marks)[id] } else { Mark.discarded }
    }
    :put_back(branch) => succeeds
      and (every id in trees.leaves_in(branch) { @marks[id] is :waiting })
      and every id, _ in @placed_in { not branch <= id < trees.nodes[branch].end }
    :pick(link) => succeeds and @is_latest_pick(trees, link)
    :unpair(folder) => fails or @partner(folder) is none
    :swap_name(folder) => identical(self, Choices { ..old self, named_by_right: @named_by_right })
      and every id: Id {
        (@named_by_right.has(id) != (old @named_by_right).has(id))
          == (@partners.get(folder) is some(partner) and id == min(folder, partner))
      }
  }

  match decision {
    :pair(a, b) => @pair(trees, a, b)
    :unpair(folder) => {
      partner = @partners.swap_remove(folder) else fail Refusal.not_paired
      _ = @partners.swap_remove(partner)
      _ = @named_by_right.swap_remove(min(folder, partner))
    }
    :swap_name(folder) => {
      left = min(folder, @partner(folder) else fail Refusal.not_paired)
      if not @named_by_right.swap_remove(left) { @named_by_right.add(left) }
    }
    :carry(branch) => @carry(trees, branch)
    :carry_rest => {
      @carry_waiting(trees.leaves_in(sources.left_top))
      @carry_waiting(trees.leaves_in(trees.right_top))
    }
    :place(branch, folder) => {
      @place(trees, branch, folder)
      @carry(trees, branch)
    }
    :discard(branch) => @discard(trees, branch)
    :put_back(branch) => {
      @unplace(trees, branch)
      for id in trees.leaves_in(branch) { @marks[id] = :waiting }
    }
    :pick(link) => @pick(trees, link)
  }
}

pub spec fn Decision.may_mark(self, trees: Sources, id: Id, mark: Mark) -> Bool {
  match mark {
    :discarded => self is :discard(branch)
      and branch < trees.nodes.size
      and branch <= id < trees.nodes[branch].end
    :waiting => self is :put_back(branch)
      and branch < trees.nodes.size
      and branch <= id < trees.nodes[branch].end
    :picked => self == :pick(id)
    :yields => self is :pick(link)
      and link < trees.nodes.size
      and id < trees.nodes.size
      and trees.groups[link] == trees.groups[id]
    :carried => self is :carry(_) | :carry_rest | :place(_, _)
  }
}

// This node is, or is inside, one below the branch that she placed, or whose partner she placed.
spec fn Choices.spares(self, trees: Sources, branch: Id, id: Id) -> Bool {
  id < trees.nodes.size and any placed in branch + 1..id + 1 {
    id < trees.nodes[placed].end
      and (@placed_in.has(placed)
        or @taken_along.has(placed)
        or (@partners.get(placed) is some(half)
          and (@placed_in.has(half) or @taken_along.has(half))))
  }
}

pub spec fn Choices.changed_only_by(
  self,
  decisions: [Decision],
  trees: Sources,
  before: Choices,
) -> Bool {
  @marks.size == before.marks.size
    and (every id, mark in @marks {
      mark == before.marks[id] or any decision in decisions { decision.may_mark(trees, id, mark) }
    })
    and every a, b in @partners {
      before.partners.get(a) == b or decisions.has(:pair(a, b)) or decisions.has(:pair(b, a))
    }
}

pub spec fn has_pick_for(decisions: [Decision], trees: Sources, id: Id) -> Bool {
  id < trees.nodes.size and any decision in decisions {
    decision is :pick(link) and link < trees.nodes.size and trees.groups[link] == trees.groups[id]
  }
}

pub spec fn Choices.only_picks_carried(self, decisions: [Decision]) -> Bool {
  every decision in decisions {
    decision is :pick(link) and link < @marks.size and @marks[link] is :carried | :picked | :yields
  }
}

// Of each address that was picked for, one of those picks stands and the other carried copies
// yield. All else is as it was.
pub spec fn Choices.follows_picks(
  self,
  picks: [Decision],
  trees: Sources,
  before: Choices,
) -> Bool {
  @marks.size == before.marks.size == trees.nodes.size and every id, mark in @marks {
    @home(trees, id) == before.home(trees, id)
      and if has_pick_for(picks, trees, id) and before.marks[id] is :carried | :picked | :yields {
        (mark is :yields or (mark is :picked and picks.has(:pick(id))))
          and any link, its_mark in @marks {
            trees.groups[link] == trees.groups[id] and its_mark is :picked
          }
      } else {
        mark == before.marks[id]
      }
  }
}

// This copy is picked, and no other has been carried since.
pub spec fn Choices.is_latest_pick(self, trees: Sources, link: Id) -> Bool {
  link < @marks.size == trees.nodes.size and @marks[link] is :picked and every id, mark in @marks {
    id == link or trees.groups[id] != trees.groups[link] or mark is not :carried | :picked
  }
}

fn Choices.pair(edit self, trees: Sources, a: Id, b: Id) {
  if trees.side(a) == trees.side(b) or [a, b].any(id => trees.is_link(id) or trees.is_top(id)) {
    fail Refusal.not_two_folders
  }

  if @partners.has(a) or @partners.has(b) { fail Refusal.already_paired }
  @partners[a] = b
  @partners[b] = a
}

fn Choices.discard(edit self, trees: Sources, branch: Id) {
  claim identical(self, Choices { ..old self, marks: @marks }) and @marks.size == (old @marks).size
  claim branch < trees.nodes.size and every id, was in old @marks {
    @marks[id]
      == if branch <= id < trees.nodes[branch].end
          and trees.is_leaf(id)
          and not @spares(trees, branch, id) {
            Mark.discarded
          } else {
            was
          }
  }

  var spared_until = branch
  for id in branch..trees.nodes[branch].end {
    invariant every later in id..trees.nodes.size {
      (later < spared_until)
        == any placed in branch + 1..id { @is_placed(placed) and later < trees.nodes[placed].end }
    }

    invariant every other, was in old @marks {
      @marks[other]
        == if branch <= other < id and trees.is_leaf(other) and not @spares(trees, branch, other) {
          Mark.discarded
        } else {
          was
        }
    }

    if id != branch and @is_placed(id) { spared_until = max(spared_until, trees.nodes[id].end) }
    if id >= spared_until and trees.is_leaf(id) { @marks[id] = :discarded }
  }
}

fn Choices.pick(edit self, trees: Sources, link: Id) {
  claim identical(self, Choices { ..old self, marks: @marks }) and @marks.size == (old @marks).size
  claim link < @marks.size and @marks[link] is :picked
  claim every id, was in old @marks {
    if id != link and id < trees.nodes.size {
      @marks[id]
        == if trees.groups[id] == trees.groups[link] and was.is_carried() {
          Mark.yields
        } else {
          was
        }
    }
  }

  copies = trees.copies(link)
  for at, id in copies {
    invariant every other, was in old @marks {
      @marks[other] == if copies[..at].has(other) and was.is_carried() { Mark.yields } else { was }
    }

    if @marks[id].is_carried() { @marks[id] = :yields }
  }

  @marks[link] = :picked
}

// Carrying a branch leaves alone what was decided inside it, unless all of it was discarded.
fn Choices.carry(edit self, trees: Sources, branch: Id) {
  leaves = trees.leaves_in(branch)
  if trees.is_leaf(branch) or leaves.all(id => @marks[id] is :discarded) {
    for id in leaves {
      if @marks[id] is not :picked { @marks[id] = :carried }
    }
  }

  @carry_waiting(leaves)
  if @partner(branch) is some(partner) { @carry_waiting(trees.leaves_in(partner)) }
}

fn Choices.carry_waiting(edit self, leaves: [Id]) {
  claim identical(self, Choices { ..old self, marks: @marks }) and @marks.size == (old @marks).size
  claim every id, was in old @marks {
    @marks[id] == if was is :waiting and leaves.has(id) { Mark.carried } else { was }
  }

  for id in leaves {
    if @marks[id] is :waiting { @marks[id] = :carried }
  }
}
