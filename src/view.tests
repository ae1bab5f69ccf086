// These tests press keys and read the screen, with no terminal.
import extra/term_ui as ui

const down = "\x1b[B"
const right = "\x1b[C"
const left = "\x1b[D"

type Player { app: App, session: ui.Session }

fn Player.new() -> Player {
  var player = Player { app: App.new(), session: ui.Session.new((80, 24)) }
  _ = player.screen()
  player
}

fn Player.screen(edit self) -> Text {
  edit state = @app
  @session.render((edit provider) => with ui.View = edit provider { show(edit state) }).text()
}

fn Player.press(edit self, keys: Str) {
  @session.send_keys(keys)
  _ = @screen()
}

fn Player.sees(edit self, text: Str) -> Bool { @screen().contains(text) }

test "the menu's tempo stays among those on offer" {
  var player = Player.new()
  player.press(down + right.repeat(30))
  expect player.app.piece().title == "Twinkle, Twinkle"
  expect player.sees("‹ {player.app.piece().fastest().tempo} ›")
  player.press(left.repeat(30))
  expect player.sees("‹  30 ›")
}
