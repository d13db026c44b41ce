// The chart of keys, and the hint of those that can follow the last letter.
import extra/term_ui as ui
import ./field { Field }
import ./styles
import ./symbols { Letter, Mark, Symbol, spelled }

const commands: List<(Text, Text)> = [
  ("Enter", "record"),
  ("Esc", "discard the draft"),
  ("↑↓", "other questions"),
  ("Tab", "prompted or not"),
  ("^D", "different word or not"),
  ("^A", "ask again"),
  ("^N", "next to ask again"),
  ("^X", "withdraw the answer"),
  ("^O", "another variant"),
  ("^F", "next variant"),
  ("^R", "edit the remark"),
  ("^G", "edit the reference"),
  ("^T", "correspondences"),
  ("^E", "export"),
]

pub fn show() {
  letters = Letter.all
    .filter(letter => letter.keys != "{letter.glyph}")
    .map(letter => ("{letter.keys}", "{letter.glyph}"))
  marks = Mark.all.map(mark => ("{mark.key}", "◌{mark.glyph} {mark.meaning}"))
  ui.panel("Keys", height: :fill, padding: (1, 0), () => ui.with_size((width, _) => {
    ui.scroll("keys", () => {
      section("Letters: a to z are themselves", letters, 8, width)
      section("Marks: type one after its letter, and again to take it off", marks, 18, width)
      ui.text("A full stop parts two syllables, and a space two words.")
      section("Commands: ^ is the Ctrl key", commands, 25, width)
    })
  }))
}

fn section(title: Str, keys: [(Text, Text)], cell_width: Size, width: Size) {
  ui.text(title, style: styles.strong)
  for line in keys.chunks(max(width / cell_width, 1)) {
    ui.row(
      () => for (name, meaning) in line {
        ui.row(width: :fixed(cell_width), gap: 1, () => {
          ui.label(name, style: styles.key)
          ui.label(meaning)
        })
      }
    )
  }
}

// Shows what the symbol before the cursor can be made into with one more key.
pub fn hint(field: Field) {
  symbol = field.symbol_to_modify() else return ui.label("")
  ui.row(gap: 2, () => {
    for key in "=<>".chars {
      if symbol.letter.followed_by(key) is some(letter) {
        offer(key, Symbol { letter, marks: copy symbol.marks })
      }
    }

    common: [Mark; 3] = if symbol.is_vowel() {
      [:long, :nasal, :stress]
    } else {
      [:long, :voiceless, :aspirated]
    }

    for mark in common {
      if symbol.marks.has(mark) { continue }
      var marked = copy symbol
      marked.marks.add(mark)
      offer(mark.key, marked)
    }
  })
}

fn offer(key: Char, symbol: Symbol) {
  ui.row(gap: 1, () => {
    ui.label("{key}", style: styles.key)
    ui.label(spelled([symbol]))
  })
}
