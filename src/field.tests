import ./symbols { spelled }

fn typed(keys: Str) -> Text {
  var field = Field.new()
  field.type_text(keys)
  spelled(field.symbols)
}

test "plain keys build phonetic symbols" {
  expect typed("xa<:s") == "xæːs"
  expect typed("an>kxe=") == "aŋkxə"
  expect typed("s=o><~'n") == "ʃœ\u{303}\u{301}n"
}

test "every letter takes every mark, by its keys" {
  letter = each(Letter.all.filter(letter => letter.family is not :boundary))
  for mark in Mark.all {
    expect read("{letter.keys}{mark.key}") == [Symbol { letter, marks: Set.of([mark]) }]
  }
}

test "a mark's key takes it off again" { expect typed("a:~:") == "ã" }

test "a letter that's changed keeps its marks" { expect read("e~:<") == read("e<~:") }

test "a Swiss keyboard's accented letters are a letter and a mark" {
  expect read("üéà") == read("u\"e'a`")
  expect read("çɡ") == read("c=g")
}

test "a letter that's typed between two symbols takes no mark from either" {
  var field = Field.new(read("a~:o'"))
  field.move_to(1)
  field.type_text("n")
  expect spelled(field.symbols) == "ãːnó"
}

test "erasing takes a symbol's marks with it" {
  var field = Field.new(read("ha~:no'"))
  field.move_to(2)
  field.erase_before()
  expect spelled(field.symbols) == "hnó"
  field.move_to(2)
  field.erase_after()
  expect spelled(field.symbols) == "hn"
}

test "a key that means nothing is refused, and so is the text around it" {
  var field = Field.new(read("hu"))
  expect field.type_text(":s9") fails BadKey.unknown('9')
  expect spelled(field.symbols) == "hu"
  expect read("~a") fails BadKey.no_symbol('~')
  expect read("a :") fails BadKey.no_symbol(':')
  expect read("m=") fails BadKey.no_sequence('=')
  expect read("aːː") fails BadKey.repeated('ː')
  expect typed("aːː") fails BadKey.repeated('ː')
  expect read("ş") fails BadKey.unknown(_)
}

type Step = letter(Letter) | mark(Mark) | suffix | move(i8) | erase_before | erase_after

test "after any editing, the written spelling reads back as the same symbols" (steps: List<Step>) {
  var field = Field.new()
  for step in steps {
    match step {
      :letter(letter) => field.type_text(letter.keys)
      :mark(mark) => field.type_text("{mark.key}") catch :no_symbol(_) {}
      :suffix => field.type_text("=") catch :no_symbol(_) | :no_sequence(_) {}
      :move(by) => field.move_to(field.cursor + by)
      :erase_before => field.erase_before()
      :erase_after => field.erase_after()
    }
  }

  expect read(spelled(field.symbols)) == field.symbols
}

// The model keeps the symbols on each side of the cursor as two stacks, with no positions to get
// wrong.
data Model { left: List<Symbol> = [], right: List<Symbol> = [] }

type Edit =
  | letter(Letter)
  | mark(Mark)
  | suffix(Suffix)
  | paste(Symbol, Symbol)
  | left
  | right
  | erase_before
  | erase_after

table Suffix | key: Str {
  equals     | "="
  less       | "<"
  greater    | ">"
}

// Returns false if the edit is refused.
fn Model.apply(edit self, change: Edit) -> Bool {
  match change {
    :letter(letter) => @left.push(Symbol { letter })
    :mark(mark) => {
      if @left.is_empty() { return false }
      edit symbol = @left[@left.size - 1]
      if symbol.letter is :syllable_break | :word_break { return false }
      if symbol.marks.has(mark) {
        symbol.marks.retain(kept => kept != mark)
      } else {
        symbol.marks.add(mark)
      }
    }
    :suffix(suffix) => {
      symbol = @left.last() else return false
      keys = "{symbol.letter.keys}{suffix.key}"
      @left[@left.size - 1].letter =
        Letter.all.first_where(one => one.keys == keys) else return false
    }
    :paste(first, second) => @left.extend([first, second])
    :left => if @left.pop() is some(symbol) { @right.push(symbol) }
    :right => if @right.pop() is some(symbol) { @left.push(symbol) }
    :erase_before => _ = @left.pop()
    :erase_after => _ = @right.pop()
  }

  true
}

fn Field.apply(edit self, change: Edit) -> Bool {
  {
    match change {
      :letter(letter) => @type_text(letter.keys)
      :mark(mark) => @type_text("{mark.key}")
      :suffix(suffix) => @type_text(suffix.key)
      :paste(first, second) => @type_text(spelled([first, second]))
      :left => @move_to(@cursor - 1)
      :right => @move_to(@cursor + 1)
      :erase_before => @erase_before()
      :erase_after => @erase_after()
    }
  } catch :no_symbol(_) | :no_sequence(_) {
    return false
  }

  true
}

test "after each edit, every mark is where it was put" (start: List<Symbol>, changes: List<Edit>) {
  var field = Field.new(start), model = Model { left: start }
  for change in changes {
    expect field.apply(change) == model.apply(change)
    expect field.symbols == model.left + model.right.reversed() and field.cursor == model.left.size
  }
}
