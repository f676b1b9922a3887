// src/report.tests tries all of Unicode, but each of its runs of ASCII starts with a control.
test "plain text ends at its first control character" {
  for code in 0..0x80 {
    character = Char(u8(code))
    expected = if code < 0x20 or code == 0x7f { '\u{fffd}' } else { character }
    expect printable("a{character}b", :name) == "a{expected}b"
  }
}
