test "each kind of line ending counts once, however they're mixed" {
  expect split_lines("a\nb\r\nc\rd") == ["a", "b", "c", "d"]
  expect split_lines("a\r\r\nb\n\rc") == ["a", "", "b", "", "c"]
}

test "a line gives a file, a place in it and words, or is skipped or malformed" {
  expect read_line("a: Why?") == :remark("a", :whole_file, "Why?")
  expect read_line("a:2: Why: 1?") == :remark("a", :line(2), "Why: 1?")
  expect read_line(" a:1:2:3:  Why? ") == :remark("a:1", :exact(2, 3), "Why?")
  for name in ["./x", "././x", "../x", "./a/x"] {
    expect read_line("{name}: ok") == :remark(name, :whole_file, "ok")
  }

  expect read_line(each("", " ", "\u{feff} # a: Why?")) == :skipped
  expect read_line(each("a", "a:1 Why?", "a:1: ")) == :malformed
}
