// The colors that the pages share.
import extra/tui { Style }

pub const muted = Style { dim: true }
pub const heading = Style { bold: true }
pub const recognized = Style { color: :cyan }
pub const risky = Style { color: :yellow, bold: true, underline: true }
pub const settled = Style { color: :green }
pub const caution = Style { color: :yellow, bold: true }
pub const error = Style { color: :red, bold: true }
