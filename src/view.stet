// What the screen shows, and the keys that work everywhere.
import extra/term_ui as ui
import ./app { App }
import ./page_pane

// What the screen remembers between events, apart from the page.
pub type Screen { top_row: Size = 0 }

pub fn Screen.new() -> Screen { Screen {} }

pub fn show(edit app: App, edit screen: Screen) {
  ui.panel("Recipes", height: :fill, () => page_pane.show(edit app, edit screen.top_row))
  if ui.is_pressed(:char('q'), mods: :ctrl, help: "quit") { ui.quit() }
  ui.key_help()
}
