// src/report.tests tries all of Unicode, but each of its runs of ASCII starts with a control.
test "plain text ends at its first control character" {
  for code in 0..0x80 {
    character = Char(u8(code))
    expected = match character {
      ' '..='~' => character
      '\t' => ' '
      else => '\u{fffd}'
    }

    expect printable("a{character}b", :code) == "a{expected}b"
  }
}
