// The two original collections, which never change, and which of their links are duplicates.
import ./address
import ./bookmarks { Entry }
import ./moves { Move }

pub table Side | title: Str {
  left         | "Left"
  right        | "Right"
}

pub fn Side.opposite(self) -> Side {
  if self is :left { :right } else { :left }
}

// A position in `Sources.nodes`.
pub type Id = Size

// A link, a folder or the top of a collection. Its branch is the nodes from itself up to `end`.
pub data Node { entry: Entry, parent: Id?, end: Id }

pub type Sources {
  // The left collection's top and all below it in reading order, and then the right's.
  pub readonly nodes: List<Node>,
  pub readonly right_top: Id,
  pub readonly tracking: List<Text>,
  pub readonly moved: List<Move>,
  // For each node, the number of its group, which is the first node that has the same address.
  pub readonly groups: List<Id>,
  // The links of each group that has more than one.
  pub readonly duplicates: Map<Id, List<Id>>,
}
  claim are_trees(@nodes) and left_top < @right_top < @nodes.size
  claim every id, node in @nodes {
    (node.parent is none) == (id == left_top or id == @right_top)
  }
  claim @nodes[left_top].end == @right_top and @nodes[@right_top].end == @nodes.size
  claim @groups.size == @nodes.size
  claim are_numbered_by_first(@groups) and lists_each_group(@duplicates, @groups)

  // Two nodes are in one group exactly if they're links with the same address, after any move.
  claim every a in 0..@nodes.size {
    every b in 0..@nodes.size {
      (@groups[a] == @groups[b])
        == (a == b
          or are_duplicates(
            key_of(@nodes[a], @tracking, @moved),
            key_of(@nodes[b], @tracking, @moved),
          ))
    }
  }

pub const left_top: Id = 0

// The titles name the two tops.
pub fn Sources.new(
  left_title: Str,
  take left: List<Entry>,
  right_title: Str,
  take right: List<Entry>,
  take tracking: List<Text>,
  take moved: List<Move> = [],
) -> Sources {
  // Every original entry is a node.
  claim result.right_top == 1 + (old left).size
    and result.nodes.size == 2 + (old left).size + (old right).size
  claim are_below(result.nodes, left_top, old left)
    and are_below(result.nodes, result.right_top, old right)
  claim result.tracking == old tracking and result.moved == old moved

  var nodes = List<Node>()
  add_tree(edit nodes, left_title, left)
  right_top = nodes.size
  add_tree(edit nodes, right_title, right)
  groups = group_by_key(nodes.map(node => key_of(node, tracking, moved)))
  Sources { nodes, right_top, tracking, moved, duplicates: list_duplicates(groups), groups }
}

// A node's parent is the latest folder that's one level up, and a branch has just what's below it.
spec fn are_trees(nodes: [Node]) -> Bool {
  every id, node in nodes {
    id < node.end <= nodes.size
      and (node.entry.address is none or (node.parent is not none and node.end == id + 1))
      and (every inner in id + 1..node.end { nodes[inner].entry.depth > node.entry.depth })
      and (node.end == nodes.size or nodes[node.end].entry.depth <= node.entry.depth)
      and if node.parent is some(parent) {
        parent < id < nodes[parent].end and nodes[parent].entry.depth + 1 == node.entry.depth
      }
  }
}

// The entries follow this top, as they were but one level deeper.
spec fn are_below(nodes: [Node], top: Id, entries: [Entry]) -> Bool {
  top + entries.size < nodes.size and every at, entry in entries {
    nodes[top + 1 + at].entry.depth == entry.depth + 1
      and Entry { ..nodes[top + 1 + at].entry, depth: entry.depth } == entry
  }
}

fn add_tree(edit nodes: List<Node>, title: Str, take entries: List<Entry>) {
  proved require are_trees(nodes)

  claim are_trees(nodes) and nodes.size == (old nodes).size + 1 + (old entries).size
  claim every id, node in old nodes { nodes[id] == node }
  claim are_below(nodes, (old nodes).size, old entries)
  claim nodes[(old nodes).size].end == nodes.size
  claim every id in (old nodes).size..nodes.size {
    (nodes[id].parent is none) == (id == (old nodes).size)
  }

  // The top, and then each folder that the latest entry is in.
  var open: List<Id> = [nodes.size]
  spec top = nodes.size
  nodes.push(Node { entry: Entry { depth: 0, title }, parent: none, end: nodes.size + 1 })
  for entry in take entries {
    invariant every level, folder in open {
      top <= folder < nodes.size
        and nodes[folder].end == nodes.size
        and nodes[folder].entry.depth == level
        and nodes[folder].entry.address is none
    }

    id = nodes.size
    depth = entry.depth + 1
    open.truncate(depth)
    spec before = nodes
    for level, folder in open {
      invariant every other in 0..id {
        nodes[other].entry == before[other].entry
          and nodes[other].parent == before[other].parent
          and nodes[other].end
            == if before[other].entry.depth < level and open[before[other].entry.depth] == other {
              id + 1
            } else {
              before[other].end
            }
      }

      nodes[folder].end = id + 1
    }

    parent = open[depth - 1]
    if not entry.is_link() { open.push(id) }
    nodes.push(Node { entry: Entry { ..entry, depth }, parent, end: id + 1 })
  }
}

// The address that a link has in the new collection. A folder has none.
pub fn Node.new_address(self, moved: [Move]) -> Text? {
  claim if @entry.address is some(original) {
    result == some(moves.apply(original, moved))
  } else {
    result is none
  }

  moves.apply(try @entry.address, moved)
}

// It goes by the new address, or else a move could put one address in the collection twice. Links
// whose addresses are blank have only their titles, so they're never duplicates.
fn key_of(node: Node, tracking: [Text], moved: [Move]) -> address.Key? {
  claim result
    == if node.new_address(moved) is some(text) and not text.is_blank() {
      some(address.key(text, tracking))
    } else {
      none
    }

  text = try node.new_address(moved)
  if text.is_blank() { none } else { address.key(text, tracking) }
}

pub spec fn are_same(a: Str, b: Str, tracking: [Text]) -> Bool {
  not a.is_blank() and not b.is_blank() and address.key(a, tracking) == address.key(b, tracking)
}

spec fn are_duplicates(a: address.Key?, b: address.Key?) -> Bool { a is not none and a == b }

fn group_by_key(keys: [address.Key?]) -> List<Id> {
  claim result.size == keys.size and are_numbered_by_first(result)
  claim every a in 0..keys.size {
    every b in 0..keys.size {
      (result[a] == result[b]) == (a == b or are_duplicates(keys[a], keys[b]))
    }
  }

  var groups = List<Id>(), first_with = Map<address.Key, Id>()
  for id, key in keys {
    invariant groups.size == id and are_numbered_by_first(groups)
    invariant every known, first in first_with { first < id and keys[first] == some(known) }
    invariant every a in 0..id {
      if keys[a] is some(known) { first_with.get(known) == some(groups[a]) } else { groups[a] == a }
    }

    if key is some(known) {
      if not first_with.has(known) { first_with[known] = id }
      groups.push(first_with[known])
    } else {
      groups.push(id)
    }
  }

  groups
}

spec fn are_numbered_by_first(groups: [Id]) -> Bool {
  every id, group in groups { group <= id and groups[group] == group }
}

// Each list has members of its own group in order, and any two of one group are in its list.
spec fn lists_each_group(duplicates: Map<Id, List<Id>>, groups: [Id]) -> Bool {
  (every group, links in duplicates {
    links.size >= 2
      and is_rising(links)
      and every id in links { id < groups.size and groups[id] == group }
  })
    and every id, group in groups {
      group == id or (duplicates.get(group) is some(links) and links.has(group) and links.has(id))
    }
}

pub spec fn is_rising(ids: [Id]) -> Bool {
  every b in 0..ids.size {
    every a in 0..b { ids[a] < ids[b] }
  }
}

fn list_duplicates(groups: [Id]) -> Map<Id, List<Id>> {
  proved require are_numbered_by_first(groups)

  claim lists_each_group(result, groups)

  var duplicates = Map<Id, List<Id>>()
  for id, group in groups {
    invariant lists_each_group(duplicates, groups[..id])

    if group != id { duplicates.get_or_insert(group, [group]).push(id) }
  }

  duplicates
}

pub proof fn has_the_whole_group(trees: Sources, group: Id) {
  claim if trees.duplicates.get(group) is some(links) {
    (every id in links { id < trees.nodes.size })
      and every id in 0..trees.nodes.size { links.has(id) == (trees.groups[id] == group) }
  }
}

// All the links that have this one's address, including itself.
pub fn Sources.copies(self, link: Id) -> List<Id> {
  claim link < @nodes.size and is_rising(result) and every id in result { id < @nodes.size }
  claim every id in 0..@nodes.size { result.has(id) == (@groups[id] == @groups[link]) }

  if @duplicates.get(@groups[link]) is some(links) { links } else { [link] }
}

pub fn Sources.top(self, side: Side) -> Id {
  match side {
    :left => left_top
    :right => @right_top
  }
}

pub fn Sources.side(self, id: Id) -> Side {
  claim id >= @nodes.size or @top(result) <= id < @nodes[@top(result)].end

  if id < @right_top { :left } else { :right }
}

pub fn Sources.is_top(self, id: Id) -> Bool { @nodes[id].parent is none }

pub fn Sources.is_link(self, id: Id) -> Bool { @nodes[id].entry.is_link() }

pub spec fn Sources.is_folder(self, id: Id) -> Bool {
  id < @nodes.size and @nodes[id].entry.address is none
}

// A link or an empty folder.
pub fn Sources.is_leaf(self, id: Id) -> Bool { @nodes[id].end == id + 1 }

pub fn Sources.links_in(self, branch: Id) -> List<Id> {
  claim every id: Id {
    result.has(id) == (branch <= id < @nodes[branch].end and @is_link(id))
  }

  var links = List<Id>()
  for id in branch..@nodes[branch].end {
    if @is_link(id) { links.push(id) }
  }

  links
}

pub fn Sources.leaves_in(self, branch: Id) -> List<Id> {
  claim every id: Id {
    result.has(id) == (branch <= id < @nodes[branch].end and @is_leaf(id))
  }

  var leaves = List<Id>()
  for id in branch..@nodes[branch].end {
    if @is_leaf(id) { leaves.push(id) }
  }

  leaves
}

// The titles from the collection's top down to this node.
pub fn Sources.path(self, id: Id) -> Text {
  var titles = List<Text>(), next: Id? = id
  while next is some(at) {
    titles.push(@nodes[at].entry.title)
    next = @nodes[at].parent
  }

  titles.reversed().join(" / ")
}

// The path of the folder that a node is in.
pub fn Sources.folder_path(self, id: Id) -> Text {
  if @nodes[id].parent is some(parent) { @path(parent) } else { "" }
}
