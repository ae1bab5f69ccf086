// Chooses the screen to show, and moves between screens.
import extra/term_ui as ui
import ./app { App, Review }
import ./screens/chooser
import ./screens/composer
import ./screens/launch
import ./screens/menu
import ./screens/review
import ./screens/shortcut
import ./screens/stage
import ./screens/tempo

// This runs again after every key or timer, so the screens change the state only inside handlers.
pub fn show(edit app: App) {
  title = app.piece().title
  match edit app.screen {
    :menu => menu.show(edit app)
    :composer => composer.show(edit app)
    :chooser(cursor) => {
      chooser.show(edit app.pieces[app.selected], edit cursor)
      launch.handle_keys(edit app, play_key: :enter)
    }
    :stage(game) => {
      stage.show(edit game, title)
      if game.run.is_over() { app.screen = :review(Review.of(game)) }
    }
    :demonstration(game, _) => {
      stage.show(edit game, title)
      if game.run.is_over() { app.go_back() }
    }
    // None of a stick's keys does anything here, since the player may still be pressing them.
    :review(finished) => {
      review.show(finished, app.pieces[app.selected])
      tempo.handle_keys(edit app.piece())
      if shortcut.is_pressed('p') { app.choose_passage() }
      launch.handle_keys(edit app, play_key: :char('r'))
    }
  }

  if ui.is_pressed(:escape) { app.go_back() }
}
