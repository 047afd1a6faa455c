// The styles that the screens share.
import extra/tui { Style }

pub const bold = Style { bold: true }
pub const muted = Style { dim: true }
pub const asking = Style { color: :yellow, bold: true }
pub const good = Style { color: :green }
pub const bad = Style { color: :red, bold: true }
