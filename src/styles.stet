// What the pages have in common.
import extra/term_ui as ui
import extra/tui { Run, Style }

pub const plain = Style {}
pub const strong = Style { bold: true }
pub const muted = Style { dim: true }
pub const key = Style { color: :cyan }
pub const advice = Style { color: :yellow, bold: true }
pub const warning = Style { color: :red, bold: true }

// Lists keys and what they do. A key is never wrapped apart from its meaning.
pub fn key_line(keys: [(Str, Str)]) {
  no_break = "\u{a0}"
  var runs = List<Run>()
  for (name, meaning) in keys {
    runs.push(Run { text: name, style: key })
    runs.push(Run { text: "{no_break}{meaning.replace(" ", no_break)}  " })
  }

  ui.styled_text(runs)
}
