// What the screen shows, and what each key does.
import extra/term_ui as ui
import ./app { App }
import ./report

// This runs again after every key, so the state changes only inside a handler.
pub fn show(edit app: App) {
  if ui.is_pressed(:char('c'), help: "cutoff") { app.apply(:next_cutoff) }
  if ui.is_pressed(:char('q'), help: "quit") { ui.quit() }

  ui.label("{app.name} · {report.settings(app.inspection)}")
  for line in report.findings(app.inspection) { ui.styled_text(line) }
  ui.key_help()
}
