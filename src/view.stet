// Chooses the screen to show. Each screen's `show` draws it, and then handles its own keys.
import extra/term_ui as ui
import ./app { App }
import ./screens/chooser
import ./screens/composer
import ./screens/menu
import ./screens/review
import ./screens/stage

// This runs again after every key or timer, so the screens change the state only inside handlers.
pub fn show(edit app: App) {
  match app.screen {
    :menu => menu.show(edit app)
    :composer => composer.show(edit app)
    :chooser(_) => chooser.show(edit app)
    :stage(_) | :demonstration(_, _) => stage.show(edit app)
    :review(_) => review.show(edit app)
  }

  // This is the one key that every screen has.
  if ui.is_pressed(:escape) { app.go_back() }
}
