// The screen on which the player picks a tune and a tempo.
import extra/term_ui as ui
import extra/tui { Run }
import /src/app { App }
import /src/piece { Piece }
import ./launch
import ./palette
import ./shortcut
import ./tempo

const columns = [
  ui.TableColumn { title: "Tune", width: :fill },
  ui.TableColumn { title: "Notes", width: :fixed(7), align: :right },
  ui.TableColumn { title: "Beats a minute", width: :fixed(16), align: :right },
  ui.TableColumn { title: "Fastest", width: :fixed(9), align: :right },
]

pub fn show(edit app: App) {
  draw(edit app)
  handle_keys(edit app)
}

fn handle_keys(edit app: App) {
  if ui.is_pressed(:left) { app.piece().slow_down() }
  if ui.is_pressed(:right) { app.piece().speed_up() }
  tempo.handle_keys(edit app.piece())
  launch.handle_keys(edit app, play_key: :enter)
  if shortcut.is_pressed('p') { app.choose_passage() }
  if shortcut.is_pressed('t') { app.screen = :composer }
  if shortcut.is_pressed('q') { ui.quit() }
}

// The list moves the selection itself.
fn draw(edit app: App) {
  ui.column(gap: 1, padding: (2, 1), () => {
    ui.label("Two Sticks, One Pan", style: palette.bright)
    ui.text(
      "Move a stick to each note, and strike as the note reaches the line. The sticks take "
        + "time to travel and can't pass through each other, so plan which hand will be free."
    )
    app.selected = ui.table_list("tunes", columns, app.pieces.size, app.selected, (row, column) => {
      piece = app.pieces[row]
      text = cell(piece, column, row == app.selected)
      if column == 0 and piece.lock is not none {
        // A long title is cut short, so that it can't push the word off the row.
        ui.row(width: :fill, gap: 2, () => {
          ui.label(text, width: :fill)
          ui.label("locked")
        })
      } else {
        ui.label(text, align: columns[column].align)
      }
    })

    ui.column(() => {
      ui.label(
        "↑↓ tune   ←→ tempo   Enter play   v view easy way   t type notes   q quit",
        style: palette.faint,
      )
      help = Run { text: "{tempo.help}   p practise a passage   ", style: palette.faint }
      ui.styled_text([help] + tempo.notices(app.piece()), wraps: false)
    })
  })
}

fn cell(piece: Piece, column: Size, is_selected: Bool) -> Text {
  picked = "{piece.offer().tempo}".pad_start(3)
  match column {
    0 => piece.title
    1 => "{piece.offer().cues.size}"
    2 => if is_selected { "‹ {picked} ›" } else { "{picked}  " }
    else => "{piece.fastest().tempo}"
  }
}
