// What each color means on the screen.
import extra/tui { Style }

pub const plain = Style {}
pub const strong = Style { bold: true }
pub const faint = Style { dim: true }
pub const inked = Style { color: :cyan }
pub const hinted = Style { color: :yellow, bold: true }
pub const wrong = Style { color: :red, bold: true }
pub const right = Style { color: :green, bold: true }
pub const urgent = Style { color: :yellow, bold: true, reverse: true }
