// Makes other people's text safe for a terminal. Students choose their files' names and contents,
// so no control character or direction mark in those is printed as it is.
import printf { replace_control_chars }

// A definition's name is printed as a file's is.
pub type Source = name | code | remark

const plain_ascii = ascii_set_where(byte => byte is ' '..='~')

pub fn printable(text: Str, source: Source) -> Text {
  // Only code and remarks have exceptions to the library's rule.
  if source is :name { return replace_control_chars(text) }

  // Most text is all plain ASCII, which is quicker to copy in one piece.
  plain_size = text.skip(0, plain_ascii)
  var printed: Text = text[..plain_size]
  for character in text[plain_size..].chars {
    is_safe = not character.is_unsafe_to_print()
    printed.push_char(if is_safe { character } else { stand_in(character, source) })
  }

  printed
}

// What's printed in code or a remark for a character that could be unsafe.
fn stand_in(character: Char, source: Source) -> Char {
  if character == '\t' { return ' ' }

  // A remark in Hebrew or Arabic has these around pieces of code.
  if source is :remark and is_direction_mark(character) { character } else { '\u{fffd}' }
}

fn is_direction_mark(character: Char) -> Bool {
  character is '\u{61c}' | '\u{200e}' | '\u{200f}' | '\u{202a}'..='\u{202e}'
    | '\u{2066}'..='\u{2069}'
}
