// The screen of links that were carried to more than one folder, with the selected one's homes.
import extra/term_ui as ui
import extra/tui { Style }
import ./app { App }
import ./choices
import ./combined { Dispute }
import ./merge { Merge }
import ./path_view
import ./sources { Id }

const columns = [
  ui.TableColumn { title: "", width: :fixed(1) },
  ui.TableColumn { title: "Link" },
  ui.TableColumn { title: "Home" },
]

pub fn show(edit app: App) {
  count = app.merge.combined.disputes.size
  if count == 0 {
    return ui.panel("Disputed links", height: :fill, () => {
      ui.text("None. A link is disputed once copies of it are carried to different folders.")
    })
  }

  ui.panel("Disputed links", height: :fill, () => {
    selected = ui.table_list("disputes", columns, count, app.selected_dispute, (row, column) => {
      cell(app.merge, app.merge.combined.disputes[row], column)
    })

    if selected != app.selected_dispute { app.select_dispute(selected) }
  })

  copies = copy app.merge.combined.disputes[app.selected_dispute].copies
  homes(app.merge, copies, app.selected_home)

  if ui.is_pressed(:left) { app.selected_home = max(app.selected_home - 1, 0) }
  if ui.is_pressed(:right, help: "other home") {
    app.selected_home = (app.selected_home + 1) % copies.size
  }

  if ui.is_pressed(:enter, help: "pick") { app.pick(copies[app.selected_home]) }
  if ui.is_pressed(:char('x'), help: "discard") {
    app.decide(copies.map(id => choices.Decision.discard(id)))
  }

  if ui.is_pressed(:char('l'), help: "rest left") { app.settle_rest(:left) }
  if ui.is_pressed(:char('r'), help: "rest right") { app.settle_rest(:right) }
}

fn cell(merge: Merge, dispute: Dispute, column: Size) {
  kept = merge.kept_copy(dispute.copies[0])
  style = Style { color: if dispute.is_open { :yellow } else { :green } }
  match column {
    0 => ui.label(if dispute.is_open { "?" } else { "+" }, style: style)
    1 => ui.label(merge.trees.nodes[kept else dispute.copies[0]].entry.label())
    else =>
      ui.label(if kept is some(id) { home_name(merge, id) } else { "not picked" }, style: style)
  }
}

fn home_name(merge: Merge, link: Id) -> Str { merge.title(merge.home(link)) }

// Shows two homes at a time, side by side.
fn homes(merge: Merge, copies: [Id], selected: Size) {
  first = max(selected - 1, 0)
  ui.row(
    height: :fixed(9),
    () => for at in first..first + 2 {
      id = copies[at]
      entry = merge.trees.nodes[id].entry
      is_selected = at == selected
      border = Style { color: if is_selected { :cyan } else { :usual }, dim: not is_selected }
      ui.panel("Home {at + 1} of {copies.size}", width: :fill, border_style: border, () => {
        sign = if is_selected { "▶" } else { " " }
        ui.label("{sign} {home_name(merge, id)}", style: Style { bold: true, color: border.color })
        path_view.show("", [merge.home_path(id)], Style { dim: true })
        path_view.show("from ", [merge.trees.folder_path(id)], Style { dim: true })
        ui.label(entry.label())
        if entry.address is some(address) { ui.text(address) }
      })
    },
  )
}
