const direction_marks: List<Int> = [
  0x61c, 0x200e, 0x200f, 0x202a, 0x202b, 0x202c, 0x202d, 0x202e, 0x2066, 0x2067, 0x2068, 0x2069,
]

// What's printed for a character in a file's name, in a remark and in a student's code.
fn printed_as(character: Char) -> (Char, Char, Char) {
  if not character.is_unsafe_to_print() { return (character, character, character) }
  if character == '\t' { return ('\u{fffd}', ' ', ' ') }
  if direction_marks.has(Int(character)) { return ('\u{fffd}', character, '\u{fffd}') }
  ('\u{fffd}', '\u{fffd}', '\u{fffd}')
}

test "every character of Unicode is printed as it should be in a name, a remark and code" {
  for first in 0..0x11_0000 by 256 {
    var text = "", name = "", words = "", code = ""
    for number in first..first + 256 {
      character = Char.of(u32(number)) else continue
      if character is '\r' | '\n' { continue }

      // The text has to fit in a string.
      escape = if character is '"' | '\\' { "\\" } else { "" }
      (in_name, in_words, in_code) = printed_as(character)
      text.add("{escape}{character}")
      name.add("{escape}{in_name}")
      words.add("{escape}{in_words}")
      code.add("{escape}{in_code}")
    }

    var class = Classroom.new(), attached = Remarks.new()
    class.add("<{text}>", "\"{text}\"")
    attached.add_line(class, "<{text}>: <{text}>")
    width = text.replace("\u{feff}", "").char_count() + 2
    expect feedback(class.submissions[0], attached)
      == "<{name}>:1:1-1:{width}: <{words}>\n    \"{code}\"\n"
  }
}
