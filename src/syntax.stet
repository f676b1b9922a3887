// Reads a program's text into one flat list of nodes, in the order that they begin. Nothing here or
// in the later passes is recursive, so brackets can nest to any depth.
import ./notation { Span, code_end, item_end, list_end, next_code, spans_from, token_end }
import ./position { byte_order_mark }

part proofs/syntax

// A byte makes at most two nodes, so this keeps every offset and node index within a u32.
pub const max_text_bytes = (1 << 31) - 1

// 'x is read as (quote x): a list whose first item is the quote mark.
pub type Token = program | list | name | literal | quote_mark

// A node's text is start..end. The nodes inside it follow it directly, up to the index `after`.
pub data Node { token: Token, start: u32, end: u32, after: u32 }

pub const root = 0

pub type Syntax { pub readonly text: [u8], pub readonly nodes: List<Node> }
  // The nodes are the text's fragments, each with its own start and end.
  claim @nodes.map(node => Span { start: node.start, end: node.end }) == notation.spans(@text)
  claim every node in @nodes {
    node.start < node.end and notation.ends_with_code(@text, node.end)
  }
  claim is_nested(@nodes)

// The nodes inside a list are just those that begin within its text, and they end inside it too.
pub spec fn is_nested(nodes: [Node]) -> Bool {
  every index, node in nodes {
    index < node.after <= nodes.size
      and (node.token is :list | :program or node.after == index + 1)
      and (every inner in index + 1..node.after { nodes[inner].after <= node.after })
      and every later in index + 1..nodes.size {
        (later < node.after) == (nodes[later].start < node.end)
      }
  }
}

pub table Mistake  | message: Str {
  not_utf8         | "the text isn't UTF-8"
  no_code          | "there's no code in the file"
  unclosed_bracket | "this bracket is never closed"
  unopened_bracket | "this bracket closes nothing"
  wrong_bracket    | "this bracket doesn't match the one that it closes"
  unclosed_string  | "this string is never closed"
  nothing_quoted   | "nothing follows this quote mark"
  not_in_language  | "this isn't part of the language"
  bad_quote        | "expected (quote DATA), with just one item"
  bad_cond         | "expected a cond's clause, as (TEST VALUE ...)"
  bad_case         | "expected a key, and then clauses, each as ((LABEL ...) VALUE ...) or (else VALUE ...)"
  bad_lambda       | "expected (lambda (NAME ...) BODY ...)"
  bad_let          | "expected a list of bindings, each as (NAME VALUE), and then a body"
  bad_do           | "expected (do ((NAME FIRST STEP) ...) (TEST VALUE ...) COMMAND ...)"
  bad_define       | "expected (define NAME VALUE) or (define (NAME NAME ...) BODY ...)"
  misplaced_define | "a define has to be at the top level, or directly in a body"
  named_define     | "a definition in a body can't be named define"
  bound_twice      | "this name is bound twice in one place"
  named_keyword    | "a top-level definition can't be named after a keyword"
  named_else       | "with --for, a top-level definition can't be named else"
  defined_twice    | "this name is in the answer, and is defined twice"
}

pub data SyntaxError { mistake: Mistake, offset: Size }

pub const line_ends = ascii_set("\r\n")
const word_ends = ascii_set_where(c => c <= ' ' or c == 0x7f or "()[]\{}\";'`,|".has(c))

// `open` has the index of each list that has begun and not ended, with the innermost last.
type Reader { text: [u8], nodes: List<Node>, open: List<u32> = [] }

pub fn parse(text: [u8]) -> Syntax {
  require text.size <= max_text_bytes
  claim if succeeds { result.text == text }

  if text.find_invalid_utf8() is some(offset) { fail SyntaxError { mistake: :not_utf8, offset } }

  var reader = Reader { text, nodes: [Node { token: :program, start: 0, end: 0, after: 1 }] }
  var at = skip_blanks_and_comments(text, 0)
  if at == text.size { fail SyntaxError { mistake: :no_code, offset: 0 } }

  start = at
  var end = at
  while at < text.size {
    invariant reader.text == text and at == next_code(text, end)
    invariant reader.is_read_to(end) and reader.is_nested_before(end)
    invariant final_spans(text, reader.nodes) + spans_from(text, end) == spans_from(text, 0)
    invariant (end == start and at == start) or (start < end and notation.ends_with_code(text, end))
    invariant code_end(text, end) == code_end(text, 0)

    end = reader.read_token(at)
    at = skip_blanks_and_comments(text, end)
  }

  if reader.open.last() is some(list) {
    mistake: Mistake = if reader.opener(list) == '\'' { :nothing_quoted } else { :unclosed_bracket }
    fail SyntaxError { mistake, offset: reader.nodes[list].start }
  }

  var nodes = take reader.nodes
  nodes[root] = Node { token: :program, start: u32(start), end: u32(end), after: u32(nodes.size) }
  Syntax { text, nodes }
}

pub fn Syntax.error(self, mistake: Mistake, index: Int) -> SyntaxError {
  SyntaxError { mistake, offset: @nodes[index].start }
}

pub fn Syntax.token(self, index: Int) -> Token { @nodes[index].token }

pub fn Syntax.spelling(self, index: Int) -> [u8] {
  node = @nodes[index]
  if node.token is :quote_mark { "quote".bytes } else { @text[node.start..node.end] }
}

// Returns the index that follows this node and all that's inside it.
pub fn Syntax.after(self, index: Int) -> Int { @nodes[index].after }

// Returns the index of a list's nth item, counting from 0. An atom has no items.
pub fn Syntax.item(self, list: Int, nth: Size) -> Int? {
  var item = list + 1
  for _ in 0..nth {
    if item == @after(list) { return none }
    item = @after(item)
  }

  if item == @after(list) { none } else { item }
}

pub inline fn Syntax.each_item<E>(self, list: Int, visit: fn(Int) fails E) {
  var item = list + 1
  while item < @after(list) {
    visit(item)
    item = @after(item)
  }
}

// Reads the token at `start`, and returns where it ends.
fn Reader.read_token(edit self, start: Size) -> Size {
  proved require @is_read_to(start)
    and @is_nested_before(start)
    and next_code(@text, start) == start
  claim if succeeds { @is_nested_before(result) }
  claim @text == old @text
  claim if succeeds { notation.ends_with_code(@text, result) }
  claim if succeeds { result == token_end(@text, start) and @is_read_to(result) }
  claim if succeeds {
    final_spans(@text, @nodes) == final_spans(@text, old @nodes) + notation.spans_at(@text, start)
  }

  var end = start + 1
  match @text[start] {
    '(' | '[' => {
      @open_list(start)
      return end
    }
    '\'' => {
      @open_list(start)
      @add(:quote_mark, start, end)
      return end
    }
    ')' => @close_bracket('(', start)
    ']' => @close_bracket('[', start)
    '"' => {
      end = end_of_string(@text, start)
      @add(:literal, start, end)
    }
    else => {
      end = end_of_word(@text, start)
      token = classify(@text[start..end])
        else fail SyntaxError { mistake: :not_in_language, offset: start }
      @add(token, start, end)
    }
  }

  @close_quotations(end)
  end
}

// An item has just ended, and so has each quotation that was waiting for it.
inline fn Reader.close_quotations(edit self, end: Size) {
  proved require @is_sound() and @has_item_ending_at(end) and notation.ends_with_code(@text, end)
  proved require @is_nested_before(end)
  claim @is_read_to(end) and @is_nested_before(end)
  claim @text == old @text and final_spans(@text, @nodes) == final_spans(@text, old @nodes)

  while @open.last() is some(list) and @opener(list) == '\'' {
    invariant @is_sound() and @has_item_ending_at(end) and @is_nested_before(end)

    @close_list(end)
  }
}

fn Reader.add(edit self, token: Token, start: Size, end: Size) {
  claim if old @nodes.size > 0 {
    final_spans(@text, @nodes) == final_spans(@text, old @nodes) + [final_span(@text, token, start)]
  }

  @nodes.push(Node { token, start: u32(start), end: u32(end), after: u32(@nodes.size + 1) })
}

fn Reader.opener(self, list: u32) -> u8 { @text[@nodes[list].start] }

fn Reader.open_list(edit self, start: Size) {
  @open.push(u32(@nodes.size))
  @add(:list, start, start)
}

fn Reader.close_list(edit self, end: Size) {
  proved require @is_sound() and notation.ends_with_code(@text, end)
  proved require @innermost_start() is some(start) and item_end(@text, start) == end
  proved require @is_nested_before(end)
  claim @is_sound() and @has_item_ending_at(end) and @is_nested_before(end)
  claim @text == old @text and final_spans(@text, @nodes) == final_spans(@text, old @nodes)

  list = @open.pop() else panic("the caller has looked at the list that it closes")
  @nodes[list].end = u32(end)
  @nodes[list].after = u32(@nodes.size)
}

fn Reader.close_bracket(edit self, opener: u8, offset: Size) {
  proved require @is_read_to(offset) and @text.get(offset) is some(')' | ']')
  proved require @is_nested_before(offset)
  claim if succeeds { @is_sound() and @has_item_ending_at(offset + 1) }
  claim @is_nested_before(offset + 1)
  claim @text == old @text and final_spans(@text, @nodes) == final_spans(@text, old @nodes)

  list = @open.last() else fail SyntaxError { mistake: :unopened_bracket, offset }
  if @opener(list) == '\'' {
    fail SyntaxError { mistake: :nothing_quoted, offset: @nodes[list].start }
  }

  if @opener(list) != opener { fail SyntaxError { mistake: :wrong_bracket, offset } }
  @close_list(offset + 1)
}

fn skip_blanks_and_comments(text: [u8], from: Size) -> Size {
  proved require from <= text.size
  claim result == next_code(text, from) and result <= text.size

  var at = skip_blanks(text, from)
  while text.get(at) == ';' {
    invariant next_code(text, at) == next_code(text, from)

    line_end = at + text[at..].find_in_or_end(line_ends)
    prove every i in at..line_end + 1 { notation.line_end(text, i) == notation.line_end(text, at) }
    at = skip_blanks(text, line_end)
  }

  at
}

inline fn skip_blanks(text: [u8], from: Size) -> Size {
  claim next_code(text, result) == next_code(text, from) and notation.space_size(text, result) == 0

  var at = from
  loop {
    invariant next_code(text, at) == next_code(text, from)

    size = blank_size(text, at)
    if size == 0 { return at }
    at += size
  }
}

// Code that's pasted from a web page or a document often has spaces from outside ASCII, and files
// that are joined together can have a byte-order mark anywhere.
inline fn blank_size(text: [u8], at: Size) -> Size {
  claim result == notation.space_size(text, at)

  byte = text.get(at) else return 0
  if byte < 0x80 {
    return if Char(byte).is_space() { 1 } else { 0 }
  }

  (character, size) = text.decode_char(at) else return 0
  if character.is_space() or character == byte_order_mark { size } else { 0 }
}

inline fn end_of_word(text: [u8], start: Size) -> Size {
  claim result == notation.word_end(text, start)

  var end = start
  while end < text.size and not word_ends.has(text[end]) and blank_size(text, end) == 0 { end += 1 }
  end
}

fn end_of_string(text: [u8], start: Size) -> Size {
  claim if succeeds {
    result == notation.string_end(text, start + 1) and text.get(result - 1) == '"'
  }

  var at = start + 1
  while at < text.size {
    if text[at] == '"' { return at + 1 }
    at += if text[at] == '\\' { 2 } else { 1 }
  }

  fail SyntaxError { mistake: :unclosed_string, offset: start }
}

// Returns none for the rest of Scheme's notation. Read as a name, the dot in (lambda (a . b) …)
// would be a parameter, and two different programs would be merged.
fn classify(word: [u8]) -> Token? {
  match try word.first() {
    '#' => if word == "#t".bytes or word == "#f".bytes { :literal } else { none }
    '.' if word.size == 1 => none
    else => if is_number(word) { :literal } else { :name }
  }
}

pub fn is_number(word: [u8]) -> Bool {
  unsigned = if word.first() is some('+' | '-') { word[1..] } else { word }
  unsigned.all(byte => byte is '0'..='9' | '.' | '/') and unsigned.any(byte => byte.is_digit())
}
