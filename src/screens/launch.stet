// The keys that start a run or a demonstration of what a screen has picked.
import extra/term_ui as ui
import extra/tui { Key }
import /src/app { App }
import ./shortcut

// Each screen has its own key for a run, and V is always the one for a demonstration.
pub fn handle_keys(edit app: App, play_key: Key) {
  if is_pressed(play_key) { app.play(ui.elapsed().ms()) }
  if shortcut.is_pressed('v') { app.demonstrate(ui.elapsed().ms()) }
}

fn is_pressed(key: Key) -> Bool {
  if key is :char(letter) { shortcut.is_pressed(letter) } else { ui.is_pressed(key) }
}
