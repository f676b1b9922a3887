// Where the fragments of a text are, as a plain recursive reader would find them. Only claims use
// this, and it has to share no code with src/syntax.stet, which is proved against it.

pub spec data Span { start: Int, end: Int }

// The whole program, without the comments around it, and then every item in the order that it
// begins.
pub spec fn spans(text: [u8]) -> [Span] {
  [Span { start: next_code(text, 0), end: code_end(text, 0) }] + spans_from(text, 0)
}

pub spec fn spans_from(text: [u8], from: Int) -> [Span] {
  decreases text.size - from

  start = next_code(text, from)
  if not 0 <= start < text.size { return [] }
  spans_at(text, start) + spans_from(text, token_end(text, start))
}

// A quote mark begins a quotation, and is also that quotation's first item.
pub spec fn spans_at(text: [u8], start: Int) -> [Span] {
  item = Span { start, end: item_end(text, start) }
  match text.get(start) {
    some(')' | ']') => []
    some('\'') => [item, Span { start, end: start + 1 }]
    else => [item]
  }
}

// A fragment's last byte is never a line ending, so it's on the same line as the place after it.
pub spec fn ends_with_code(text: [u8], end: Int) -> Bool {
  text.get(end - 1) is some(last) and last is not '\r' | '\n'
}

pub spec fn code_end(text: [u8], from: Int) -> Int {
  decreases text.size - from

  start = next_code(text, from)
  if 0 <= start < text.size { code_end(text, token_end(text, start)) } else { from }
}

// Where the word, string, list or quotation that begins at `start` ends.
pub spec fn item_end(text: [u8], start: Int) -> Int {
  decreases (text.size - start, 0)
  claim result > start

  match text.get(start) {
    some('(' | '[') => list_end(text, start + 1)
    some('\'') => item_end(text, next_code(text, start + 1))
    else => token_end(text, start)
  }
}

// Passes over a list's remaining items and its closing bracket.
pub spec fn list_end(text: [u8], from: Int) -> Int {
  decreases (text.size - from, 1)
  claim result > from

  at = next_code(text, from)
  if text.get(at) is none | some(')' | ']') { at + 1 } else { list_end(text, item_end(text, at)) }
}

pub spec fn token_end(text: [u8], start: Int) -> Int {
  claim result > start

  match text.get(start) {
    some('(' | ')' | '[' | ']' | '\'') => start + 1
    some('"') => string_end(text, start + 1)
    else => word_end(text, start + 1)
  }
}

pub spec fn string_end(text: [u8], at: Int) -> Int {
  decreases text.size - at
  claim result >= at

  match text.get(at) {
    none => at
    some('"') => at + 1
    some('\\') => string_end(text, at + 2)
    else => string_end(text, at + 1)
  }
}

pub spec fn word_end(text: [u8], at: Int) -> Int {
  decreases text.size - at
  claim result >= at

  match text.get(at) {
    none | some(0..=' ' | 0x7f) => at
    some('(' | ')' | '[' | ']' | '{' | '}' | '"' | ';' | '\'' | '`' | ',' | '|') => at
    else => if space_size(text, at) > 0 { at } else { word_end(text, at + 1) }
  }
}

// The size of the character at `at` if it's Unicode's white space or a byte-order mark, or else 0.
pub spec fn space_size(text: [u8], at: Int) -> Int {
  match (text.get(at) else 0, text.get(at + 1) else 0, text.get(at + 2) else 0) {
    ('\t'..='\r' | ' ', _, _) => 1
    (0xc2, 0x85 | 0xa0, _) => 2
    (0xe2, 0x80, 0x80..=0x8a | 0xa8 | 0xa9 | 0xaf) => 3
    (0xe1, 0x9a, 0x80) | (0xe2, 0x81, 0x9f) | (0xe3, 0x80, 0x80) => 3
    (0xef, 0xbb, 0xbf) => 3
    else => 0
  }
}

// Passes over blanks and comments.
pub spec fn next_code(text: [u8], at: Int) -> Int {
  decreases text.size - at
  claim result >= at and space_size(text, result) == 0 and text.get(result) != ';'

  match text.get(at) {
    some(';') => next_code(text, line_end(text, at + 1))
    else => if space_size(text, at) > 0 { next_code(text, at + space_size(text, at)) } else { at }
  }
}

pub spec fn line_end(text: [u8], at: Int) -> Int {
  decreases text.size - at
  claim result >= at

  if text.get(at) is none | some('\r' | '\n') { at } else { line_end(text, at + 1) }
}
