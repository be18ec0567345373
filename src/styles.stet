// How each kind of text looks on the screen.
import extra/tui { Style }

pub const muted = Style { dim: true }
pub const chosen = Style { bold: true }
pub const filled_in = Style { color: :yellow, underline: true }
pub const offered = Style { color: :cyan, bold: true }
pub const pointed_at = Style { color: :cyan, bold: true, reverse: true }
