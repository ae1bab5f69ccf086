// The styles that the screens share.
import extra/tui { Style }
import /src/sticks { Hand }

pub const plain = Style {}
pub const faint = Style { dim: true }
pub const strong = Style { bold: true }
pub const bright = Style { color: :yellow, bold: true }
pub const good = Style { color: :green, bold: true }
pub const bad = Style { color: :red, bold: true }

pub table of_hand(hand: Hand) -> Style {
  :left  => Style { color: :cyan, bold: true }
  :right => Style { color: :magenta, bold: true }
}
