// Lines and columns in a student's text, as an editor counts them. Both start at 1, and a column
// counts characters, not bytes. A byte-order mark takes no column.

pub const byte_order_mark = '\u{feff}'
pub const byte_order_mark_text = "{byte_order_mark}"

// `offset` counts the bytes before this place.
pub data Position { offset: Size = 0, line: Int = 1, column: Int = 1 }

// Moves on to a later offset. Only the bytes between the two are read, so finding many places in
// order takes one pass over the text.
pub fn Position.moved_to(self, text: [u8], offset: Size) -> Position {
  require @offset <= offset <= text.size
  claim result.offset == offset
  claim if @is_in(text) { result.is_in(text) }

  var line = @line, column = @column
  for at in @offset..offset {
    byte = text[at]
    if byte == '\n' or (byte == '\r' and text.get(at + 1) != '\n') {
      line += 1
      column = 1
    } else if byte < 0x80 {
      column += 1  // The next case would count ASCII too, but more slowly.
    } else if starts_character(byte) and not text[at..].starts_with(byte_order_mark_text) {
      column += 1
    }
  }

  Position { offset, line, column }
}

fn starts_character(byte: u8) -> Bool { (byte & 0xc0) != 0x80 }

pub spec fn Position.is_in(self, text: [u8]) -> Bool {
  @line == line_at(text, @offset)
    and @column == columns(text, line_start(text, @offset), @offset) + 1
}

pub spec fn line_at(text: [u8], offset: Int) -> Int {
  if not 0 < offset <= text.size { return 1 }
  line_at(text, offset - 1) + if starts_line(text, offset) { 1 } else { 0 }
}

pub spec fn line_start(text: [u8], offset: Int) -> Int {
  claim 0 <= result <= max(offset, 0)

  if offset <= 0 {
    0
  } else if starts_line(text, offset) {
    offset
  } else {
    line_start(text, offset - 1)
  }
}

// A line ends with LF, with CR LF, or with a CR by itself.
spec fn starts_line(text: [u8], offset: Int) -> Bool {
  is_inside_crlf = text.get(offset - 1) == '\r' and text.get(offset) == '\n'
  text.get(offset - 1) is some('\n' | '\r') and not is_inside_crlf
}

// How many characters start in from..to, apart from byte-order marks.
pub spec fn columns(text: [u8], from: Int, to: Int) -> Int {
  if not 0 <= from < to <= text.size { return 0 }
  columns(text, from, to - 1) + if takes_column(text, to - 1) { 1 } else { 0 }
}

// In UTF-8, each character has one byte that isn't from 0x80 to 0xbf.
spec fn takes_column(text: [u8], at: Int) -> Bool {
  is_mark = text.get(at) == 0xef and text.get(at + 1) == 0xbb and text.get(at + 2) == 0xbf
  text.get(at) is not some(0x80..=0xbf) and not is_mark
}
