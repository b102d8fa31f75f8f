// The state of the interface, and the actions that all of its screens share.
import ./choices { Decision }
import ./combined { Row }
import ./merge { Merge }
import ./outline { Outline }
import ./pairing { Proposal }
import ./sources { Id, Side, Sources }

pub table Screen | title: Str | key: Char {
  pairings       | "Pairings" | '1'
  branches       | "Branches" | '2'
}

pub table Pane | title: Str {
  left         | "Left"
  right        | "Right"
  combined     | "Combined"
}

pub data App {
  merge: Merge,
  screen: Screen,
  proposals: Frozen<List<Proposal>>,
  selected_proposal: Size = 0,
  outlines: List<Outline>,  // by pane
  notice: Text = "",        // what the latest key did, if that isn't plain to see
}

pub fn App.new(take trees: Sources) -> App {
  proposals = pairing.propose(trees)
  started = Merge.new(trees)
  App {
    screen: if proposals.is_empty() { :branches } else { :pairings },
    proposals: Frozen.of(proposals),
    outlines: [
      Outline.new(rows_of(started.trees.value, :left)),
      Outline.new(rows_of(started.trees.value, :right)),
      Outline.new(started.combined.rows),
    ],
    merge: started,
  }
}

fn rows_of(trees: Sources, side: Side) -> List<Row> {
  top = trees.top(side)
  List.filled_by(trees.nodes[top].end - top, at => {
    node = trees.nodes[top + at]
    Row { id: top + at, depth: node.entry.depth, end: node.end - top }
  })
}

pub fn App.outline(self, pane: Pane) -> edit Outline { @outlines[Int(pane)] }

pub fn App.selected(self, pane: Pane) -> Id { @outline(pane).selected_id() }

// Makes the decisions as one step, or says why not.
pub fn App.decide(edit self, take decisions: List<Decision>) {
  has_changed = @merge.decide(decisions) catch refusal {
    @notice = refusal.message
    return
  }

  if has_changed { @show_combined() } else { @notice = "That changes nothing." }
}

pub fn App.toggle_pair(edit self, left: Id, right: Id) {
  @decide([if @merge.chosen.partner(left) == right { :unpair(left) } else { :pair(left, right) }])
}

// A folder that was paired by hand stays as it is.
pub fn App.accept_all(edit self) {
  open =
    @proposals.filter(pair => [pair.left, pair.right].all(id => @merge.chosen.partner(id) is none))
  @decide(open.map(pair => Decision.pair(pair.left, pair.right)))
}

pub fn App.undo(edit self) {
  @notice = if @merge.undo() { "Undone." } else { "There's nothing to undo." }
  @show_combined()
}

fn App.show_combined(edit self) { @outline(:combined).replace_rows(@merge.combined.rows) }

// Selects the next link that's waiting, going round to the top.
pub fn App.go_to_waiting(edit self, pane: Pane) {
  links = @merge.trees.links_in(@outline(pane).row(0).id)
  waiting = links.filter(id => @merge.combined.fates[id] is :waiting)
  next = waiting.first_where(id => id > @selected(pane)) else waiting.first()
  if next is some(id) {
    @outline(pane).go_to(id)
  } else {
    @notice = "No link is waiting on this side."
  }
}
