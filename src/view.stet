// What's on every screen, and the keys that work everywhere.
import extra/term_ui as ui
import extra/tui { Style }
import ./app { App }
import ./branches_view

pub fn show(edit app: App) {
  ui.intercept_keys(_ => {
    app.notice.clear()
    false
  })

  branches_view.show(edit app)
  if ui.is_pressed(:char('u'), help: "undo") { app.undo() }
  if ui.is_pressed(:char('q'), help: "quit") { ui.quit() }

  if app.notice.is_empty() {
    ui.label("{app.merge.combined.tally}", style: Style { bold: true })
  } else {
    ui.label(app.notice, style: Style { color: :yellow, bold: true })
  }

  ui.key_help()
}
