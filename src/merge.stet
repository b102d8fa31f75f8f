// A merge in progress: the sources, the decisions that were made, and the tree that they give.
import ./choices { Choices, Decision }
import ./combined { Combined }
import ./sources { Sources }

// The screen copies this at each key, so its large parts are shared.
pub type Merge {
  pub readonly trees: Frozen<Sources>,
  pub readonly chosen: Frozen<Choices>,
  pub readonly combined: Frozen<Combined>,
  // Undo replays these, since a snapshot for each step would be as large as the collections.
  steps: List<Frozen<List<Decision>>> = [],
}

pub fn Merge.new(take trees: Sources) -> Merge {
  chosen = Choices.new(trees)
  Merge {
    combined: Frozen.of(Combined.new(trees, chosen)),
    chosen: Frozen.of(chosen),
    trees: Frozen.of(trees),
  }
}

// Makes the decisions as one step, and returns whether that changed anything. If one of them is
// refused, none is made.
pub fn Merge.decide(edit self, take decisions: List<Decision>) -> Bool {
  claim if fails { identical(self, old self) }

  var draft = copy @chosen.value
  for decision in decisions { draft.apply(@trees.value, decision) }
  if draft == @chosen.value { return false }

  combined.check_for_rings(@trees.value, draft)
  @steps.push(Frozen.of(decisions))
  @adopt(draft)
  true
}

pub fn Merge.has_decisions(self) -> Bool { not @steps.is_empty() }

// Takes back the latest step, and returns false if there's none.
pub fn Merge.undo(edit self) -> Bool {
  if @steps.pop() is none { return false }

  var replayed = Choices.new(@trees.value)
  for step in @steps {
    for decision in step.value {
      replayed.apply(@trees.value, decision) catch _ { panic("a step was accepted once already") }
    }
  }

  @adopt(replayed)
  true
}

fn Merge.adopt(edit self, take chosen: Choices) {
  @combined = Frozen.of(Combined.new(@trees.value, chosen))
  @chosen = Frozen.of(chosen)
}
