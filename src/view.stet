// What's on every screen, and the keys that work everywhere.
import extra/term_ui as ui
import extra/tui { Style }
import ./app { App, Screen }
import ./branches_view
import ./disputes_view
import ./pairings_view

pub fn show(edit app: App) {
  ui.intercept_keys(_ => {
    app.notice.clear()
    false
  })

  screen_titles(edit app)
  match app.screen {
    :pairings => pairings_view.show(edit app)
    :branches => branches_view.show(edit app)
    :disputes => disputes_view.show(edit app)
  }

  if ui.is_pressed(:char('u'), help: "undo") { app.undo() }
  if ui.is_pressed(:char('q'), help: "quit") { ui.quit() }

  if app.notice.is_empty() {
    ui.label("{app.merge.combined.tally}", style: Style { bold: true })
  } else {
    ui.label(app.notice, style: Style { color: :yellow, bold: true })
  }

  ui.key_help()
}

fn screen_titles(edit app: App) {
  ui.row(
    gap: 1,
    () => for screen in Screen.all {
      is_current = screen == app.screen
      title = if is_current {
        "[{screen.key} {screen.title}]"
      } else {
        " {screen.key} {screen.title} "
      }

      ui.label(title, style: Style { bold: is_current, dim: not is_current })
      if ui.is_pressed(:char(screen.key)) { app.screen = screen }
    },
  )
}
