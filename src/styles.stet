// The styles that several parts of the screen share.
import extra/tui { Style }

pub const alarm = Style { color: :red, bold: true }
pub const muted = Style { dim: true }
