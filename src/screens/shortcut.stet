// The letters that stand for commands.
import extra/term_ui as ui

// The capital counts too, in case Caps Lock is on.
pub fn is_pressed(small_letter: Char) -> Bool {
  ui.is_pressed(:char(small_letter)) or ui.is_pressed(:char(small_letter.upper_ascii()))
}
