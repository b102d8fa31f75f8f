// What becomes of each link, given what the user has said about it and its duplicates.
import ./sources { Id }

part proofs/fates

// What the user has said about a node. One that's `picked` is the copy of its address that she
// chose to keep, and one that `yields` had been carried when she picked another.
pub type Mark = waiting | carried | picked | yields | discarded

pub fn Mark.is_carried(self) -> Bool { self is :carried | :picked | :yields }

// A node as these rules see it. `home` is the combined folder that it would be kept in.
pub data Standing { group: Id, mark: Mark, home: Id }

pub type Fate =
  | waiting
  | disputed  // Copies of its address were carried to different folders.
  | kept
  | merged(Id)  // into this copy
  | discarded

pub fn Fate.is_settled(self) -> Bool { self is not :waiting | :disputed }

// Unless there's a dispute, the first copy of an address that has the highest rank is kept.
table rank(mark: Mark) -> Size {
  :picked                => 2
  :carried or :yields    => 1
  :waiting or :discarded => 0
}

pub spec fn follow_from(decided: [Fate], nodes: [Standing]) -> Bool {
  decided.size == nodes.size
    and none_is_lost(decided, nodes)
    and none_is_kept_twice(decided, nodes)
    and only_she_chooses(decided, nodes)
    and disputes_are_real(decided, nodes)
}

// Only the user discards a link, and a merged one lives on in a copy that's kept.
pub spec fn none_is_lost(decided: [Fate], nodes: [Standing]) -> Bool {
  decided.size == nodes.size and every id, fate in decided {
    (fate is :discarded) == (nodes[id].mark is :discarded)
      and (fate is :waiting) == (nodes[id].mark is :waiting)
      and if fate is :merged(other) {
        other < nodes.size and decided[other] is :kept and nodes[other].group == nodes[id].group
      }
  }
}

pub spec fn none_is_kept_twice(decided: [Fate], nodes: [Standing]) -> Bool {
  decided.size == nodes.size and every a in 0..nodes.size {
    every b in 0..nodes.size {
      if decided[a] is :kept and decided[b] is :kept and nodes[a].group == nodes[b].group { a == b }
    }
  }
}

// A link gives up its folder only for a copy that she picked after carrying it. The copy that's
// kept is the one that she picked, or if she picked none, the first.
pub spec fn only_she_chooses(decided: [Fate], nodes: [Standing]) -> Bool {
  decided.size == nodes.size and every id, node in nodes {
    if decided[id] is :merged(kept) and nodes.get(kept) is some(other) {
      (other.home == node.home or (node.mark is :yields and other.mark is :picked))
        and (other.mark is :picked or (node.mark is not :picked and kept < id))
    }
  }
}

// A dispute is between two folders, and takes in every copy that was carried. A pick ends it,
// unless a copy has been carried to another folder since.
pub spec fn disputes_are_real(decided: [Fate], nodes: [Standing]) -> Bool {
  decided.size == nodes.size and every id, node in nodes {
    (if is_unchallenged(nodes, id) { decided[id] is :kept })
      and if decided[id] is :disputed {
        (any other in nodes {
          other.group == node.group
            and other.mark is :carried | :picked | :yields
            and other.home != node.home
        })
          and every at, other in nodes {
            other.group != node.group or decided[at] is :disputed | :waiting | :discarded
          }
      }
  }
}

pub fn decide(nodes: [Standing]) -> List<Fate> {
  require nodes.all(node => node.group < nodes.size)

  claim follow_from(result, nodes)

  leaders = find_leaders(nodes)
  is_disputed = find_disputes(nodes, leaders)
  List.filled_by(nodes.size, id => {
    group = nodes[id].group
    match nodes[id].mark {
      :waiting => Fate.waiting
      :discarded => :discarded
      :carried | :picked | :yields if is_disputed[group] => :disputed
      :carried | :picked | :yields => if leaders[group] == id {
        :kept
      } else {
        :merged(leaders[group])
      }
    }
  })
}

pub spec fn is_unchallenged(nodes: [Standing], id: Id) -> Bool {
  id < nodes.size and nodes[id].mark is :picked and every at, other in nodes {
    if at != id and other.group == nodes[id].group {
      other.mark is not :picked and (other.mark is not :carried or other.home == nodes[id].home)
    }
  }
}

// For each group, the first of its copies that has the highest rank.
fn find_leaders(nodes: [Standing]) -> List<Id> {
  require nodes.all(node => node.group < nodes.size)

  claim result.size == nodes.size
  claim every id, node in nodes { leads(nodes, result[node.group], id) }

  var leaders = List.filled(nodes.size, Id(0))
  for id, node in nodes {
    invariant leaders.size == nodes.size and every leader in leaders { leader == 0 or leader < id }

    leader = nodes[leaders[node.group]]
    if leader.group != node.group or rank(node.mark) > rank(leader.mark) {
      leaders[node.group] = id
    }
  }

  leaders
}

spec fn leads(nodes: [Standing], leader: Id, id: Id) -> Bool {
  leader < nodes.size
    and id < nodes.size
    and nodes[leader].group == nodes[id].group
    and rank(nodes[leader].mark) >= rank(nodes[id].mark)
    and (leader <= id or rank(nodes[leader].mark) > rank(nodes[id].mark))
}

// For each group, whether a copy competes with its leader from another folder.
fn find_disputes(nodes: [Standing], leaders: [Id]) -> List<Bool> {
  require leaders.size == nodes.size
  proved require every node in nodes {
    node.group < nodes.size and leaders[node.group] < nodes.size
  }

  claim result.size == nodes.size
  claim every group in 0..nodes.size {
    result[group]
      == any node in nodes { node.group == group and rivals(node, nodes[leaders[group]]) }
  }

  var is_disputed = List.filled(nodes.size, false)
  for node in nodes {
    if rivals(node, nodes[leaders[node.group]]) { is_disputed[node.group] = true }
  }

  is_disputed
}

// A copy yields only to a pick, so it competes again once the picked one is withdrawn.
fn rivals(node: Standing, leader: Standing) -> Bool {
  has_yielded = node.mark is :yields and leader.mark is :picked
  node.mark.is_carried() and not has_yielded and node.home != leader.home
}
