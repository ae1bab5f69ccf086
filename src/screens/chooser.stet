// The screen on which the player chooses a passage to practise.
import extra/term_ui as ui
import extra/tui { Run }
import /src/app { App }
import /src/piece { Piece }
import ./launch
import ./palette
import ./shortcut
import ./tempo

const note_width = 5
const note_height = 3

fn help(piece: Piece) -> List<Text> {
  toggle = if piece.lock is none { "lock" } else { "unlock" }
  [
    "› ‹: the cursor   L, R: the easy hand   ━: the passage",
    "←→ note   ↑↓ line   Home End the tune's ends   [ first note   ] last note",
    "{tempo.help}   m {toggle}   Enter play   v view easy way   Esc menu",
  ]
}

pub fn show(edit app: App) {
  :chooser(cursor) = edit app.screen else panic("no passage is being chosen")
  draw(app.pieces[app.selected], edit cursor)
  handle_keys(edit app, cursor)
}

fn handle_keys(edit app: App, cursor: Size) {
  edit piece = app.piece()
  if ui.is_pressed(:char('[')) { piece.choose(piece.passage.with_first(cursor)) }
  if ui.is_pressed(:char(']')) { piece.choose(piece.passage.with_last(cursor)) }
  if shortcut.is_pressed('m') { piece.toggle_lock() }
  tempo.handle_keys(edit piece)
  launch.handle_keys(edit app, play_key: :enter)
}

// The grid moves the cursor itself.
fn draw(piece: Piece, edit cursor: Size) {
  ui.column(gap: 1, padding: (2, 1), () => {
    ui.column(() => {
      ui.label(piece.title, style: palette.strong)
      ui.styled_text([
        Run { text: piece.passage.name(), style: palette.bright },
        Run { text: " at {piece.offer().tempo} beats a minute", style: palette.plain },
      ])
      locked = if piece.lock is some(lock) { "   Hands locked from {lock.tempo}" } else { "" }
      ui.styled_text(
        [
          Run { text: "The cursor is on note {cursor + 1}.", style: palette.plain },
          Run { text: locked, style: palette.bright },
        ],
        wraps: false,
      )
    })

    ui.with_size((columns, rows) => {
      // One column is left for the scrollbar.
      per_line = max((columns - 1) / note_width, 1)

      // Only whole lines are shown, or scrolling would leave a row of hands without their notes.
      height: ui.Length = :fixed(max(rows / note_height, 1) * note_height)
      count = piece.offer().cues.size
      cursor = ui.grid("passage", count, cursor, per_line, gap: 0, height: height, note => {
        draw_note(piece, note, note == cursor)
      })
    })

    ui.column(() => {
      for notice in tempo.notices(piece) { ui.styled_text([notice]) }
      for line in help(piece) { ui.label(line, style: palette.faint) }
    })
  })
}

// The cursor and the passage have marks of their own, so that neither depends on color.
fn draw_note(piece: Piece, note: Size, has_cursor: Bool) {
  name = piece.offer().cues[note].spot.label
  hand = piece.offer().hands[note]
  is_chosen = piece.passage.has(note)
  ui.column(() => {
    ui.label(
      if has_cursor { "›{name}‹" } else { " {name}" },
      style: if is_chosen { palette.bright } else { palette.plain },
    )
    ui.label(" {hand.letter}", style: palette.of_hand(hand))
    ui.label(if is_chosen { "━".repeat(note_width) } else { "" }, style: palette.bright)
  })
}
