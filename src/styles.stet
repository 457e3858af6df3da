// The colors and marks that the parts of the screen share. No meaning is carried by color alone.
import extra/tui { Run, Style }
import ./draft { Kind }

pub const plain = Style {}
pub const strong = Style { bold: true }
pub const muted = Style { dim: true }
pub const selection = Style { reverse: true }
pub const accent = Style { color: :cyan, bold: true }
pub const warning = Style { color: :yellow, bold: true }
pub const problem = Style { color: :red, bold: true }

// It's good to cover a product, but a claim that matches an earlier invention isn't new.
pub fn match_mark(kind: Kind, is_match: Bool) -> Run {
  if not is_match { return Run { text: "·", style: muted } }

  match kind {
    :product => Run { text: "●", style: Style { color: :green, bold: true } }
    :earlier => Run { text: "▲", style: problem }
  }
}
