// Where the fragments of a text are, as a plain recursive reader would find them. Only claims use
// this, and it has to share no code with src/syntax.stet, which is proved against it.

pub spec fn string_end(text: [u8], at: Int) -> Int {
  decreases text.size - at
  claim result >= at

  match text.get(at) {
    none => at
    some('"') => at + 1
    some('\\') => string_end(text, at + 2)
    else => string_end(text, at + 1)
  }
}

pub spec fn word_end(text: [u8], at: Int) -> Int {
  decreases text.size - at
  claim result >= at

  match text.get(at) {
    none | some(0..=' ' | 0x7f) => at
    some('(' | ')' | '[' | ']' | '{' | '}' | '"' | ';' | '\'' | '`' | ',' | '|') => at
    else => word_end(text, at + 1)
  }
}

// Passes over blanks and comments.
pub spec fn next_code(text: [u8], at: Int) -> Int {
  decreases text.size - at
  claim result >= at

  match text.get(at) {
    some(' ' | '\t' | '\r' | '\n' | 0x0c) => next_code(text, at + 1)
    some(';') => next_code(text, line_end(text, at + 1))
    else => at
  }
}

pub spec fn line_end(text: [u8], at: Int) -> Int {
  decreases text.size - at
  claim result >= at

  if text.get(at) is none | some('\r' | '\n') { at } else { line_end(text, at + 1) }
}
