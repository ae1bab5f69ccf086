// The keys that pick a tempo, which are the same on each screen that has them.
import extra/term_ui as ui
import /src/piece { Piece }

pub const help = "+ = faster   - slower"

pub fn handle_keys(edit piece: Piece) {
  // On most keyboards, = is + without Shift.
  if ui.is_pressed(:char('+')) or ui.is_pressed(:char('=')) { piece.speed_up() }
  if ui.is_pressed(:char('-')) { piece.slow_down() }
}
