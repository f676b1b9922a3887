// Lines and columns in a student's text, as an editor counts them. Both start at 1, and a column
// counts characters, not bytes.

// `offset` counts the bytes before this place.
pub data Position { offset: Size = 0, line: Int = 1, column: Int = 1 }

// Moves on to a later offset. Only the bytes between the two are read, so finding many places in
// order takes one pass over the text.
pub fn Position.moved_to(self, text: [u8], offset: Size) -> Position {
  require @offset <= offset <= text.size
  claim result.offset == offset
  claim if @line == line_at(text, @offset) { result.line == line_at(text, offset) }

  var line = @line, column = @column
  for at in @offset..offset {
    byte = text[at]
    if byte == '\n' or (byte == '\r' and text.get(at + 1) != '\n') {
      line += 1
      column = 1
    } else if starts_character(byte) {
      column += 1
    }
  }

  Position { offset, line, column }
}

fn starts_character(byte: u8) -> Bool { (byte & 0xc0) != 0x80 }

// A line ends with LF, with CR LF, or with a CR by itself.
pub spec fn line_at(text: [u8], offset: Int) -> Int {
  if not 0 < offset <= text.size { return 1 }
  is_inside_crlf = text[offset - 1] == '\r' and offset < text.size and text[offset] == '\n'
  starts_line = text[offset - 1] is '\n' | '\r' and not is_inside_crlf
  line_at(text, offset - 1) + if starts_line { 1 } else { 0 }
}
