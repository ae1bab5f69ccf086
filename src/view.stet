// Chooses the screen to show.
import ./app { App }
import ./screens/menu

// This runs again after every key or timer, so the screens change the state only inside handlers.
pub fn show(edit app: App) { menu.show(edit app) }
