// Chooses the screen to show, and moves between screens.
import extra/term_ui as ui
import ./app { App }
import ./screens/menu
import ./screens/stage

// This runs again after every key or timer, so the screens change the state only inside handlers.
pub fn show(edit app: App) {
  title = app.piece().title
  match edit app.screen {
    :menu => menu.show(edit app)
    :stage(game) => {
      stage.show(edit game, title)
      if game.run.is_over() or ui.is_pressed(:escape) { app.screen = :menu }
    }
  }
}
