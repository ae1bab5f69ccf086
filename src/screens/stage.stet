// The screen on which a tune is played.
import extra/term_ui as ui
import extra/tui { Frame, Style }
import /src/app { App }
import /src/game { Game, Performer }
import /src/run { Command, Outcome }
import /src/sticks { Hand }
import ./drum
import ./lane
import ./palette

const width = 80
const height = 24
const drum_row = 1 + lane.height
const panel_width = 16

const frame_time = 16ms
const feedback_ms = 700

const hint_key = "L, R: the easy hand"

table binding(key: Char) -> (Hand, Command)? {
  'w'  => (:left, :step(:up))
  'a'  => (:left, :step(:left))
  's'  => (:left, :step(:down))
  'd'  => (:left, :step(:right))
  'f'  => (:left, :strike)
  'i'  => (:right, :step(:up))
  'j'  => (:right, :step(:left))
  'k'  => (:right, :step(:down))
  'l'  => (:right, :step(:right))
  'h'  => (:right, :strike)
  else => none
}

table key_guide(hand: Hand) -> [Str; 6] {
  :left  => ["Left stick", "", "W", "A S D", "", "F strikes"]
  :right => ["Right stick", "", "I", "J K L", "", "H strikes"]
}

pub fn show(edit app: App) {
  title = app.piece().title
  play(edit app.game(), title)
  if app.game().run.is_over() { app.finish_run() }
}

// The game only moves on, or takes keys, while the whole pan can be seen.
fn play(edit game: Game, title: Str) {
  clock = ui.elapsed().ms()
  ui.with_size((columns, rows) => {
    fits = columns >= width and rows >= height
    if ui.every("frame", frame_time) {
      if fits { game.tick(clock) } else { game.set_paused(true, clock) }
    }

    if fits {
      ui.canvas(
        (edit frame) => frame.put_frame(
          (columns - width) / 2,
          (rows - height) / 2,
          draw(game, title),
        )
      )
      handle_keys(edit game, clock)
    } else {
      ui.text(
        "Paused. The pan needs a terminal of {width} by {height}, and this one is {columns} by {rows}."
      )
    }
  })
}

fn handle_keys(edit game: Game, clock: Int) {
  if ui.is_pressed(:char(' ')) { game.set_paused(not game.is_paused, clock) }
  ui.on_event(event => {
    // `clock` doesn't count the time spent in a Ctrl-Z, so the game would see no gap. The key is
    // passed on, to suspend the program.
    if event is :key(:char('z'), :ctrl) {
      game.set_paused(true, clock)
      return false
    }

    // Capitals count too, in case Caps Lock is on.
    :key(:char(key), :plain | :shift) = event else return false
    (hand, command) = binding(key.lower_ascii()) else return false
    game.press(hand, command, clock)
    true
  })
}

fn draw(game: Game, title: Str) -> Frame {
  var frame = Frame.new((width, height))
  card = game.run.card
  frame.put(1, 0, tui.truncate(title, 30), palette.strong)
  frame.append("  {game.offer.tempo} beats a minute", palette.faint)
  tally = "{card.hit_count()} of {card.cues.size} hit"
  frame.put(width - 1 - tally.size, 0, tally, palette.strong)

  if game.offer.excerpt is some(excerpt) {
    draw_lane_and_pan(edit frame, game, excerpt.skipped_ms, hints: game.offer.hands[..])
    frame.put(1, drum_row, excerpt.passage.name(), palette.strong)
    frame.put(width - 1 - hint_key.size, drum_row, hint_key, palette.faint)
  } else {
    draw_lane_and_pan(edit frame, game, skipped_ms: 0, hints: none)
  }

  for hand in Hand.all { draw_panel(edit frame, game, hand) }
  (hint, style) = footer(game.performer, game.is_paused)
  put_centered(edit frame, width / 2, height - 1, hint, style)
  frame
}

fn draw_lane_and_pan(edit frame: Frame, game: Game, skipped_ms: Int, hints: [Hand]?) {
  frame.put_frame(0, 1, lane.draw(game.run, game.offer.tempo, width, skipped_ms))
  frame.put_frame((width - drum.width) / 2, drum_row, drum.draw(game.run, hints))
}

table footer(performer: Performer, is_paused: Bool) -> (Str, Style) {
  _              | true  => ("Paused   Space go on   Esc back", palette.bright)
  :player        | false => ("Space pause   Esc back", palette.faint)
  :demonstration | false => ("The game is playing the easy way   Space pause   Esc back", palette.bright)
}

// Shows a hand's keys, and how its last strike went.
fn draw_panel(edit frame: Frame, game: Game, hand: Hand) {
  middle = if hand is :left { panel_width / 2 } else { width - panel_width / 2 - 1 }
  for row, line in key_guide(hand) {
    put_centered(edit frame, middle, drum_row + 4 + row, line, palette.of_hand(hand))
  }

  if game.run.feedback(hand) is some(feedback) and game.run.now() < feedback.at + feedback_ms {
    (word, style) = describe(feedback.outcome)
    put_centered(edit frame, middle, drum_row + 12, " {word} ", Style { ..style, reverse: true })
  }
}

fn describe(outcome: Outcome) -> (Str, Style) {
  match outcome {
    :hit(timing) => (timing.label, if timing is :perfect { palette.good } else { palette.bright })
    :stray => ("Stray", palette.bad)
    :blocked => ("Blocked", palette.bad)
  }
}

fn put_centered(edit frame: Frame, middle: Int, row: Int, text: Str, style: Style) {
  frame.put(middle - tui.display_width(text) / 2, row, text, style)
}
