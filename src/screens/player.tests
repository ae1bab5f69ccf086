// A player for the screens' tests, who presses keys and reads the screen with no terminal. A helper
// that only one file needs is at the top of that file.
import extra/term_ui as ui
import /src/app { App }
import /src/pan { Spot }
import /src/run { Press, Run }
import /src/view

pub const escape = "\x1b"
pub const up = "\x1b[A"
pub const down = "\x1b[B"
pub const right = "\x1b[C"
pub const left = "\x1b[D"
pub const home = "\x1b[H"
pub const end = "\x1b[F"

pub const all_keys: List<Text> = [
  "\r",
  escape,
  down,
  left,
  right,
  " ",
  "w",
  "d",
  "f",
  "j",
  "h",
  "r",
  "t",
  "v",
  "+",
  "-",
  "p",
  "[",
  "]",
  up,
  home,
  end,
  "m",
]

pub type Player { pub app: App, pub session: ui.Session }

pub fn Player.new() -> Player {
  var player = Player { app: App.new(), session: ui.Session.new((80, 24)) }
  _ = player.screen()
  player
}

// ## Getting to a screen

// The first tune is Hot Cross Buns, whose first note is an E4 at four seconds.
pub fn on_stage() -> Player {
  var player = Player.new()
  player.press("\r")
  player
}

pub fn in_review() -> Player {
  var player = typed_tune("C", 30, :stage)
  player.finish()
  expect player.sees("r retry")
  player
}

pub fn in_chooser() -> Player {
  var player = Player.new()
  player.press("p")
  player
}

// Greensleeves starts at 50 beats a minute.
pub fn choosing_greensleeves() -> Player {
  var player = Player.new()
  player.press(down.repeat(5) + "p")
  player
}

pub fn choosing_13_to_18() -> Player {
  var player = choosing_greensleeves()
  player.choose(13, 18)
  player
}

// The key that opens a screen from the menu, and what that screen shows just before the tempo.
pub table Destination | key: Str | before_tempo: Str {
  stage               | "\r"     | "Your tune 1  "
  chooser             | "p"      | "at "
}

// Types a tune, picks the tempo and opens that screen.
pub fn typed_tune(notes: Str, tempo: Int, screen: Destination) -> Player {
  var player = Player.new()
  player.press("t{notes}\r{left.repeat(30)}{right.repeat((tempo - 30) / 10)}{screen.key}")
  expect player.sees("{screen.before_tempo}{tempo} beats a minute")
  player
}

// At 120, these are due at 4000, 4250, 4500 and 4750.
pub const repeated_notes = "F5:1/2 F5:1/2 F5:1/2 F5:1/2"

// ## Pressing keys and waiting

pub fn Player.press(edit self, keys: Str) {
  @session.send_keys(keys)
  _ = @screen()
}

pub fn Player.wait(edit self, ms: Int) {
  for done in 0..ms by 250 {
    @session.advance(Duration.from_ms(min(ms - done, 250)))
    _ = @screen()
  }
}

// Times are in milliseconds from the start of the run, whose first note is usually due at 4000.
pub fn Player.wait_until(edit self, time: Int) { @wait(time - @run().now()) }

pub fn Player.press_at(edit self, time: Int, keys: Str) {
  @wait_until(time)
  @press(keys)
}

// Lets the run end, with no more keys.
pub fn Player.finish(edit self) {
  last_due = @due_times().last() else panic("a run has notes")
  @wait_until(last_due + 1500)
}

// Presses each group of keys at its time, and lets the run end.
pub fn Player.perform(edit self, keys: [(Int, Str)]) {
  for (time, group) in keys { @press_at(time, group) }
  @finish()
}

// Performs the easy way, without the strikes for the `missing` notes, which are counted from 1.
pub fn Player.follow_the_plan(edit self, missing: [Int] = []) {
  offer = @app.game().offer
  presses = offer.plan.filter(press => {
    press.command is not :strike or missing.all(note => offer.cues[note - 1].at != press.at)
  })

  @perform(presses.map(press => (press.at, key_for(press))))
}

fn key_for(press: Press) -> Str {
  keys = if press.hand is :left { "wsadf" } else { "ikjlh" }
  at = if press.command is :step(direction) { Int(direction) } else { 4 }
  keys[at..at + 1]
}

// On the choosing screen, marks the notes from `first` to `last`, which are counted from 1.
pub fn Player.choose(edit self, first: Int, last: Int) {
  @press("{home}{right.repeat(first - 1)}[{right.repeat(last - first)}]")
}

// ## Reading the screen

pub fn Player.screen(edit self) -> Text {
  edit state = @app
  @session.render((edit provider) => with ui.View = edit provider { view.show(edit state) }).text()
}

pub fn Player.sees(edit self, text: Str) -> Bool { @screen().contains(text) }

// The screen's lines that have `text`, with single spaces between their words.
pub fn Player.rows_with(edit self, text: Str) -> List<Text> {
  rows = @screen().lines().map(line => line.words().list().join(" "))
  rows.filter(row => row.contains(text))
}

// Reads the letter after each number on the pan, in the numbers' order.
pub fn Player.hints(edit self) -> Text {
  pan = @screen().lines()[7..22].join("\n")
  ["1L", "1R", "2L", "2R", "3L", "3R"].filter(hint => pan.contains(hint)).join(" ")
}

// Reads the review's easy row, for notes that are counted from 1. The first such line has totals.
pub fn Player.easy_row(edit self, first: Int, last: Int) -> Text {
  rows = @screen().lines().filter_map(line => line.strip_prefix("  Easy  "))
  rows[1..].join(" ").words().list()[first - 1..last].join(" ")
}

// Expects to see the cursor's note, with its hand and its mark below, and its number.
pub fn Player.expect_cursor(edit self) {
  :chooser(cursor) = @app.screen else panic("no passage is being chosen")
  lines = @screen().lines().map(line => line.pad_end(200).char_list())
  row = lines.find_where(line => line.has('›') and not line.has(':')) else panic("it's hidden")
  column = lines[row].find('›') else panic("this row has the cursor")
  expect @sees("›{@app.piece().offer().cues[cursor].spot.label}‹")
  expect "{lines[row + 1][column + 1]}" == @app.piece().offer().hands[cursor].letter
  expect (lines[row + 2][column] == '━') == @app.piece().passage.has(cursor)
  expect @sees("The cursor is on note {cursor + 1}.")
}

// ## Looking behind the screen

pub fn Player.run(self) -> Run { @app.game().run }

pub fn Player.spots(self) -> (Spot, Spot) { (@run().sticks.left.spot, @run().sticks.right.spot) }

pub fn Player.due_times(self) -> List<Int> { @run().card.cues.map(cue => cue.at) }
