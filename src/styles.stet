// Color only repeats what a mark or a word already says, so nothing is lost without it.
import extra/term_ui as ui
import extra/tui { Style }

pub const plain = Style {}
pub const strong = Style { bold: true }
pub const current = Style { color: :cyan, bold: true }
pub const good = Style { color: :green }
pub const unsure = Style { color: :yellow }
pub const bad = Style { color: :red, bold: true }

pub const wide_box = ui.Length.fixed(80)
