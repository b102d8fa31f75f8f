// The screen of proposed pairs, with the links of the selected one side by side.
import extra/term_ui as ui
import extra/tui { Style }
import ./app { App }
import ./merge { Merge }
import ./pairing { Proposal }
import ./path_view
import ./sources { Id, Sources }

const columns = [
  ui.TableColumn { title: "", width: :fixed(3) },
  ui.TableColumn { title: "Left folder" },
  ui.TableColumn { title: "Right folder" },
  ui.TableColumn { title: "Shared", width: :fit, align: :right },
]

pub fn show(edit app: App) {
  if app.proposals.is_empty() {
    return ui.panel("Proposed pairs", height: :fill, () => {
      ui.text("No two folders are each other's best match. To pair some by hand, press 2.")
    })
  }

  ui.panel("Proposed pairs", height: :fill, () => {
    app.selected_proposal = ui.table_list(
      "pairings",
      columns,
      app.proposals.size,
      app.selected_proposal,
      (row, column) => cell(app.merge, app.proposals[row], column),
    )
  })

  pair = app.proposals[app.selected_proposal]
  ui.component("{pair.left}", () => ui.row(height: :fill, () => {
    contents(app.merge.trees.value, pair.left, pair.right)
    contents(app.merge.trees.value, pair.right, pair.left)
  }))

  if ui.is_pressed(:enter, help: "accept or withdraw") or ui.is_pressed(:char(' ')) {
    app.toggle_pair(pair.left, pair.right)
  }

  if ui.is_pressed(:char('a'), help: "accept all") { app.accept_all() }
  if ui.is_pressed(:char('s'), help: "swap name") { app.swap_name(pair.left, pair.right) }
}

fn cell(merge: Merge, pair: Proposal, column: Size) {
  is_accepted = merge.chosen.partner(pair.left) == pair.right
  match column {
    0 => ui.label(if is_accepted { "[x]" } else { "[ ]" })
    1 | 2 => {
      folder = if column == 1 { pair.left } else { pair.right }
      title = merge.trees.nodes[folder].entry.label()
      if is_accepted and merge.chosen.namesake(pair.left) == folder {
        ui.label("{title} (name kept)", style: Style { color: :green })
      } else {
        ui.label(title)
      }
    }
    else => ui.label("{pair.shared} of {pair.total}", align: :right)
  }
}

// Lists a folder's links, and marks those that the other folder has too.
fn contents(trees: Sources, folder: Id, other: Id) {
  links = trees.links_in(folder)
  ui.panel(trees.nodes[folder].entry.label(), width: :fill, () => {
    path_view.show("in ", [trees.folder_path(folder)], Style { dim: true })
    ui.scroll_list("links {folder}", links.size, at => {
      title = trees.nodes[links[at]].entry.label()
      if trees.copies(links[at]).any(id => other < id < trees.nodes[other].end) {
        ui.label("= {title}", style: Style { color: :cyan })
      } else {
        ui.label("  {title}")
      }
    })
  })
}
