// The keys that pick a tempo, which are the same on each screen that has them.
import extra/term_ui as ui
import extra/tui { Run }
import /src/piece { Piece }
import ./palette

pub const help = "+ = faster   - slower"

// Says why + does nothing, if that's because of a lock. Otherwise the list is empty.
pub fn notices(piece: Piece) -> List<Run> {
  if not piece.is_held_back() { return [] }
  [Run { text: "Unlock to go above {piece.offer().tempo}", style: palette.bright }]
}

pub fn handle_keys(edit piece: Piece) {
  // On most keyboards, = is + without Shift.
  if ui.is_pressed(:char('+')) or ui.is_pressed(:char('=')) { piece.speed_up() }
  if ui.is_pressed(:char('-')) { piece.slow_down() }
}
