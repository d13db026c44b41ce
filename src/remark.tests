// Each is one character, of one to four bytes or with an accent of its own.
const characters: List<Text> = ["a", " ", "=", "ü", "u\u{308}", "ɔ\u{303}\u{301}", "語", "🐄"]

test "200 characters fit, and whatever would make more is refused whole" {
  character = each(characters)
  var field = RemarkField.new("")
  field.type_text(character.repeat(199))
  expect field.type_text("ab") fails BadRemark.too_long
  field.type_text(character)
  expect field.type_text(character) fails BadRemark.too_long
  expect field.text == character.repeat(200)
}

test "a line end or another control character is refused, even at the end of a paste" {
  var field = RemarkField.new("old")
  control = each("\n", "\r", "\t", "\x1b", "\u{85}", "\u{2028}")
  expect field.type_text(each("a{control}b", "a{control}")) fails BadRemark.not_one_line
  expect field.text == "old"
}

type Edit = type_in(u8) | erase_before | erase_after | left | right | home | end

test "editing matches a list of characters" (edits: List<Edit>) {
  var field = RemarkField.new(""), typed = List<Text>(), at = 0
  for change in edits.first_items(200) {
    match change {
      :type_in(choice) => {
        field.type_text(characters[choice % characters.size])
        typed.insert(at, characters[choice % characters.size])
        at += 1
      }
      :erase_before => {
        field.erase_before()
        if at > 0 { _ = typed.remove(at - 1) }
        at = max(at - 1, 0)
      }
      :erase_after => {
        field.erase_after()
        if at < typed.size { _ = typed.remove(at) }
      }
      :left => {
        field.move_left()
        at = max(at - 1, 0)
      }
      :right => {
        field.move_right()
        at = min(at + 1, typed.size)
      }
      :home => {
        field.move_to_start()
        at = 0
      }
      :end => {
        field.move_to_end()
        at = typed.size
      }
    }

    expect field.text == typed.join("") and field.cursor == typed[..at].join("").size
  }
}
