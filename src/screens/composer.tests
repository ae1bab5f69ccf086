// Typing a tune, and being told why one is refused.
import /src/tune { Problem }
import ./player { Player, escape }

// Finds text even if it's wrapped over several lines.
fn Player.reads(edit self, text: Str) -> Bool { @screen().words().list().join(" ").contains(text) }

// Some are wide, and some are made of several code points, or of hundreds.
const odd_characters: List<Text> = [
  "x",
  "é",
  "e\u{301}",
  "音",
  "🇹🇹",
  "👩\u{200d}🎤",
  "x" + "\u{301}".repeat(300),
  "क" + "\u{93e}".repeat(300),
  "\u{1100}".repeat(300),
  "🥁\u{200d}".repeat(300),
]

test "a typed tune joins the menu, and can be played" {
  var player = Player.new()
  player.press("tC E G C5:2\r")
  expect player.sees("Your tune 1") and player.app.piece().offer().cues.size == 4
  player.press("\r")
  player.follow_the_plan()
  expect player.sees("Your tune 1 at") and player.sees("You   4 of 4 hit")
}

test "what was typed is still there to change, and only accepted tunes are numbered" {
  var player = Player.new()
  player.press("TC E\rT")
  expect player.sees("Type a tune") and player.app.draft == "C E"
  player.press(" H\r")
  expect player.sees("C E H") and player.sees(`"H" isn't a note`)
  player.press("\x7fG\r")
  [first, second] = player.rows_with("Your tune") else panic("two tunes were accepted")
  expect first.starts_with("Your tune 1 2 ") and second.starts_with("Your tune 2 3 ‹")
  expect player.app.selected == player.app.pieces.size - 1
}

test "on the screen for typing, every letter is just text" {
  letters = "abcdefghijklmnopqrstuvwxyzABCDEFGHIJKLMNOPQRSTUVWXYZ"
  var player = Player.new()
  player.press("t{letters}")
  expect player.sees("Type a tune")
    and player.app.draft == letters
    and not player.session.has_quit()
}

test "a mistake in a typed tune is explained, until it's edited" {
  var player = Player.new()
  player.press("tC q\r")
  expect player.sees(`"q" isn't a note`)
  player.press("\x7f")
  expect not player.sees("isn't a note")
  player.press("\r")
  expect player.sees("Your tune 1")
}

test "a long bad word is cut short, so that its reason is on the screen" {
  var player = Player.new()
  player.press("t{"C D E F G A B ".repeat(40)}{"x".repeat(500)}\r")
  expect player.reads("\"{"x".repeat(20)}…\" isn't a note such as C, F#4 or Eb5.")
}

test "the reason for refusing any word can be read, even below a tune that fills the input" {
  var start = Player.new()
  start.press("t")
  for character in odd_characters {
    for count in [1, 18, 20, 21, 60] {
      for (opening, problem) in [("", Problem.not_a_note), ("C:", Problem.bad_length)] {
        var player = copy start
        player.session.send_event(:paste("C D ".repeat(140) + opening + character.repeat(count)))
        player.press("\r")
        expect player.reads("\" {problem.message}.")
      }
    }
  }
}

test "a typed tune that's too quick at every tempo isn't offered" {
  var player = Player.new()
  player.press("tF#:1/12 D:1/12 F\r")
  expect player.sees("No way was found")
  player.press(escape)
  expect player.sees("Fastest") and not player.sees("Your tune")
}
