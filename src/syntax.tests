fn texts_of_nodes(text: Str) -> List<Text> {
  parse(text).nodes.map(node => text.bytes[node.start..node.end].utf8_lossy())
}

fn refusal(text: [u8]) -> (Mistake, Int)? {
  _ = parse(text) catch error { return (error.mistake, error.offset) }
  none
}

test "each node covers its own text, and the program leaves out the comments around it" {
  expect texts_of_nodes("; (a\n(f [x ;)\r1]) y ; z")
    == ["(f [x ;)\r1]) y", "(f [x ;)\r1])", "f", "[x ;)\r1]", "x", "1", "y"]
  expect parse("(f [x 1]) y").nodes.map(node => node.after) == [7, 6, 3, 6, 5, 6, 7]
}

test "a string hides brackets, comments and escaped quotes" {
  expect texts_of_nodes(`("a);\"" "\\"b)`)[2..] == [`"a);\""`, `"\\"`, "b"]
}

test "a quote mark takes just the next item" {
  expect texts_of_nodes("''(a) b")[1..] == ["''(a)", "'", "'(a)", "'", "(a)", "a", "b"]
}

test "Unicode's spaces and a byte-order mark separate words, and nothing else outside ASCII does" {
  for code in 0..0x1_0100 {
    character = Char.of(u32(code)) else continue
    text = "{character}a{character}b{character}"
    if character.is_space() or code == 0xfeff {
      expect texts_of_nodes(text)[1..] == ["a", "b"]
    } else if code > 0x7f {
      expect texts_of_nodes(text)[1..] == [text]
    }
  }
}

test "literals are told from names" {
  literal = each("0", "-12", "+1.5", ".5", "1/2", "#t", "#f", `""`)
  expect parse(literal).nodes[1].token == :literal
  name = each("x", "-", "+", "/", "1st", "1+", "null?", "a.b", "größe")
  expect parse(name).nodes[1].token == :name
}

test "each mistake is reported where it is" {
  expect refusal(['a', ' ', 0xff]) == (:not_utf8, 2)
  expect refusal(each("", " ; to do\n")) == (:no_code, 0)
  expect refusal("(a (b) (c") == (:unclosed_bracket, 7)
  expect refusal("(a))") == (:unopened_bracket, 3)
  expect refusal(each("(a]", "[a)")) == (:wrong_bracket, 2)
  expect refusal(each(`a "b`, `a "b\"`, `a "\`)) == (:unclosed_string, 2)
  expect refusal(each("(a ')", "ab '")) == (:nothing_quoted, 3)
}

test "the rest of Scheme's notation is refused" {
  notation = each(". b", "`b", ",b", "#(1)", "#|b|#", "#;b", "#\\b", "|b|", "\{b}", "\x00")
  expect refusal("(a {notation})") == (:not_in_language, 3)
}

test "any text is refused at a place in it, or read as items that lie in order inside their lists" (
  choices: List<u8>,
) {
  alphabet = "(())[]' \n;\"\\a1"
  text = choices.map(choice => alphabet[Int(choice) % alphabet.size])
  tree = parse(text) catch error {
    expect error.offset < text.size or error.mistake is :no_code
    return
  }

  for index, node in tree.nodes {
    var end = node.start
    tree.each_item(index, item => {
      expect end <= tree.nodes[item].start < tree.nodes[item].end <= node.end
      end = tree.nodes[item].end
    })
  }
}
