// Makes up programs, and works out what's true of them in a slow and obvious way. It knows where
// each variable is bound and each word is printed because it chose them, so it needs no parser and
// shares no code with the program.
import random { Rng }

// Two fragments are equal exactly when their `meaning` is. `span` is LINE:COLUMN-LINE:COLUMN.
pub data Part { meaning: Text, span: Text }

// `renamed` has a different name for every local. In `moved`, about half of the numbers that can go
// on either side have changed sides. The first of `parts` is the whole program.
pub data Program { text: Text, renamed: Text, moved: Text, parts: List<Part> }

pub fn Program.whole(self) -> Part { @parts[0] }

// Any number picks a place where a part starts. Returns the part that a remark there is about,
// which is the first, since a quotation and its quote mark start at one place.
pub fn Program.pick_part(self, choice: Int) -> Part {
  inner = @parts[1..]
  start = inner[choice % inner.size].start()
  inner.first_where(part => part.start() == start) else panic("the picked one starts there")
}

// Returns its LINE:COLUMN.
pub fn Part.start(self) -> Text { @span.cut('-').0 }

// Says whether it's just the name of a local or a helper.
pub fn Part.is_lone_name(self) -> Bool { @meaning is "outer0 " | "binds:outer0 " }

pub fn Part.is_outside_answer(self) -> Bool { @meaning == outside }

// With so few names, they often hide each other, and are often global too.
const names: List<Text> = ["a", "b", "μ"]

pub const foreign_keywords: List<Text> = [
  "let-values", "let*-values", "define-values", "case-lambda", "define-syntax", "let-syntax",
  "letrec-syntax", "quasiquote",
]

pub const keywords: List<Text> = [
  "quote", "cond", "lambda", "define", "let", "let*", "letrec", "case", "else", "do", "λ",
  "letrec*",
] + foreign_keywords

const literals: List<Text> = ["1", "\"(;\n\"", "\"(;\n\u{feff}\""]

// A number can go on either side of these.
const operators: List<Text> = ["+", "*", "="]

const numbers: List<Text> = ["1", "1.0", "-1/2"]
const not_numbers: List<Text> = ["\"1\"", "#t"]

const gaps: List<Text> = [
  " ",
  " ",
  "\t",
  "\n",
  "\r\n  ",
  "\r",
  "\u{a0}",
  "\u{3000} ",
  "\u{feff}",
  "\n\u{feff}\u{feff}",
  " ; é (\"\n\n",
]

// `scope` has the locals that could hide this word, if they had its name. `same_as` is another word
// that it stands for.
type Word {
  text: Text,
  same_as: Text? = none,
  tag: Text = "",
  variable: Int? = none,
  scope: List<Int> = [],
}

// `form` is the index of the word that opens the form which binds it. The names in one `batch` have
// to differ.
type Variable { name: Text, form: Int, batch: Int }

// A scope is a list of indexes into `variables`, with the innermost last. Code mentions
// `mentioned`.
type Writer {
  rng: Rng,
  is_mirrored: Bool = false,
  mentioned: List<Text> = names,
  words: List<Word> = [],
  variables: List<Variable> = [],
}

// Mirroring moves a literal to the other side in each list that's like (+ 1 a), whether or not
// order counts there.
pub fn program(seed: Int, depth: Int, is_mirrored: Bool = false) -> Program {
  var writer = Writer { rng: random.new(seed), is_mirrored }
  for _ in 0..1 + writer.rng.below(3) { writer.top_level_form(depth) }
  writer.name_locals_as_keywords()
  all = Extent { first: 0, last: writer.words.size - 1 }
  writer.finish("program {writer.meaning(all.first, all.last)}", [all])
}

// The words from `first` to `last`, including both.
type Extent { first: Int, last: Int }

// The meaning of each part that isn't in the answer.
const outside = "outside"

// Only the words in `counted` mean anything. The whole is shown at the first of those.
fn Writer.finish(edit self, whole: Str, counted: [Extent]) -> Program {
  (text, starts, ends) = @lay_out()
  var parts: List<Part> = [
    Part { meaning: whole, span: "{starts[counted[0].first]}-{ends[counted[0].last]}" },
  ]
  for first, word in @words {
    if word.text == ")" { continue }
    last = @last_word_of(first)
    is_counted = counted.any(extent => extent.first <= first <= extent.last)
    meaning: Text = if is_counted { @meaning(first, last) } else { outside }
    parts.push(Part { meaning, span: "{starts[first]}-{ends[last]}" })
  }

  renamed = @words.map(word => if word.variable is some(id) { "v{id}" } else { "{word.text}" })
  Program { text, renamed: renamed.join(" "), moved: @with_numbers_moved(), parts }
}

fn Writer.with_numbers_moved(edit self) -> Text {
  var written = @words.map(word => "{word.text}")
  for first in 0..@words.size {
    number = @movable_number(first) else continue
    if @rng.chance(0.5) { continue }
    written[number] = ""
    if number == first + 2 {
      written[@last_word_of(first)] = "{@words[number].text} )"
    } else {
      written[first + 1].add(" {@words[number].text}")
    }
  }

  written.join(" ")
}

// If a call of +, * or = starts here, with two arguments of which just one is a number, returns
// that one.
fn Writer.movable_number(self, first: Int) -> Int? {
  if @words[first].tag != "code:" { return none }
  head = @words[first + 1]
  if not head.is_global() or not operators.has(head.text) { return none }

  var arguments = List<Int>(), at = first + 2
  while @words[at].text != ")" {
    arguments.push(at)
    at = @last_word_of(at) + 1
  }

  found = arguments.filter(argument => numbers.has(@words[argument].text))
  if arguments.size == 2 and found.size == 1 { found[0] } else { none }
}

// A top-level form, whose code depends only on its seed. If it has no name, it's an expression.
pub data Form { name: Text?, seed: Int }

// Locals hide the first three of these, and never the next two.
pub const globals: List<Text> = names + ["c", "length", "+"]

// Defines most of the globals, and one of them twice now and then, among some expressions.
pub fn draw_forms(edit rng: Rng) -> List<Form> {
  var forms: List<Form> = [Form { name: none, seed: rng.below(1 << 30) }]
  for name in globals {
    if rng.chance(0.92) { forms.push(Form { name, seed: rng.below(1 << 30) }) }
    if rng.chance(0.03) { forms.push(Form { name, seed: rng.below(1 << 30) }) }
  }

  rng.shuffle(edit forms)
  forms
}

// A program as it's seen with --for. Its first part is its answer, and `renamed` has other names
// for its helpers too.
pub type Solution =
  | accepted(program: Program, helper_count: Int)
  | refused(text: Text, warning_end: Text)

pub fn solution(forms: [Form], asked: [Text]) -> Solution {
  var writer = Writer { rng: random.new(0), mentioned: globals }
  var defined = Map<Text, List<Extent>>()
  for form in forms {
    writer.rng = random.new(form.seed)
    first = writer.words.size
    if form.name is some(name) {
      writer.definition(Word { text: name }, [], 1)
      defined.get_or_insert(name, []).push(Extent { first, last: writer.words.size - 1 })
    } else {
      writer.expression([], 2)
    }
  }

  writer.name_locals_as_keywords()
  if asked.first_where(name => not defined.has(name)) is some(name) {
    return :refused(writer.lay_out().0, "definition of {name}")
  }

  met = writer.names_met(asked, defined)
  if met.any(name => defined[name].size > 1) {
    return :refused(writer.lay_out().0, "defined twice")
  }

  helpers = met.filter(name => not asked.has(name))
  first_helper = writer.variables.size
  for rank, name in helpers {
    writer.bind_helper(name, defined[name][0], rank - helpers.size)
  }

  // Answers are equal if their definitions are, and they mention the same helpers in the same
  // places.
  answer = met.map(name => defined[name][0])
  var whole = "answer"
  for extent in answer {
    whole.add(" {writer.meaning(extent.first, extent.last)}")
    for word in writer.words[extent.first..extent.last] {
      if word.variable is some(id) and id >= first_helper { whole.add("#{id - first_helper}") }
    }
  }

  :accepted(writer.finish(whole, answer), helpers.size)
}

fn Word.is_global(self) -> Bool { @variable is none and @tag == "" }

// Reads all that it has met again and again, until that meets nothing new.
fn Writer.names_met(self, asked: [Text], defined: Map<Text, List<Extent>>) -> List<Text> {
  var met = List<Text>()
  for name in asked { met.push_unique(name) }
  for _ in globals {
    for name in copy met {
      extent = defined[name][0]
      for word in @words[extent.first..extent.last] {
        if word.is_global() and defined.has(word.text) { met.push_unique(word.text) }
      }
    }
  }

  met
}

// Makes a helper a local of a form that starts before the text does.
fn Writer.bind_helper(edit self, name: Str, definition: Extent, form: Int) {
  id = @variables.size
  @variables.push(Variable { name, form, batch: id })
  for edit word in @words {
    if word.is_global() and word.text == name { word.variable = id }
  }

  has_heading = @words[definition.first + 2].text == "("
  @words[definition.first + if has_heading { 3 } else { 2 }].tag = "binds:"
}

fn Writer.put(edit self, text: Str, tag: Str = "") { @words.push(Word { text, tag }) }

// Lists that have different purposes are never equal, however alike they look.
fn Writer.open_list(edit self, purpose: Str) { @put("(", "{purpose}:") }

fn Writer.open(edit self, keyword: Str, scope: List<Int>) {
  @open_list("code")
  @words.push(Word { text: keyword, scope })
}

fn Writer.binder(self, id: Int) -> Word {
  Word { text: @variables[id].name, tag: "binds:", variable: id }
}

fn Writer.put_binder(edit self, id: Int) { @words.push(@binder(id)) }

fn Writer.new_variables(edit self, form: Int, at_most: Int) -> List<Int> {
  count = @rng.below(at_most + 1)
  batch = @variables.size
  var ids = List<Int>()
  for name in @rng.sample(names, count) {
    ids.push(@variables.size)
    @variables.push(Variable { name, form, batch })
  }

  ids
}

fn Writer.top_level_form(edit self, depth: Int) {
  if @rng.chance(0.4) { return @expression([], depth) }
  @definition(Word { text: names[@rng.below(names.size)] }, [], depth - 1)
}

fn Writer.definition(edit self, name: Word, scope: List<Int>, depth: Int) {
  form = @words.size
  @open("define", scope)
  if @rng.chance(0.3) {
    @words.push(name)
    @expression(scope, depth)
  } else {
    parameters = @new_variables(form, 2)
    @open_list("heading")
    @words.push(name)
    for id in parameters { @put_binder(id) }
    @put(")")
    @body(form, scope + parameters, depth)
  }

  @put(")")
}

fn Writer.expression(edit self, scope: List<Int>, depth: Int) {
  form = @words.size
  match @rng.below(if depth == 0 { 2 } else { 17 }) {
    0 if @rng.chance(0.3) => return @put(literals[@rng.below(literals.size)])
    0 | 1 => {
      name = @mentioned[@rng.below(@mentioned.size)]
      variable: Int? = scope.last_where(id => @variables[id].name == name)
      return @words.push(Word { text: name, variable, scope })
    }
    2 => {
      @open("quote", scope)
      @datum(depth)
    }
    3 => {
      @open("cond", scope)
      for _ in 0..@rng.below(4) { @cond_clause(scope, depth - 1) }
    }
    4 | 5 => {
      parameters = @new_variables(form, 3)
      @open_list("code")
      @words.push(Word {
        text: if @rng.chance(0.5) { "λ" } else { "lambda" },
        same_as: "lambda",
        scope,
      })

      @open_list("parameters")
      for id in parameters { @put_binder(id) }
      @put(")")
      @body(form, scope + parameters, depth - 1)
    }
    6 => @let_form("let", scope, depth - 1)
    7 => @let_form("let*", scope, depth - 1)
    8 => @let_form(if @rng.chance(0.5) { "letrec*" } else { "letrec" }, scope, depth - 1)
    9 => @case_form(scope, depth - 1)
    10 => @do_form(scope, depth - 1)
    11..=13 => {
      @open_list("code")
      @operation(scope, depth - 1)
    }
    else => {
      @open_list("code")
      for at in 0..@rng.below(4) {
        if at > 0 and @rng.chance(0.2) {
          // Where it doesn't start a list, a keyword is an ordinary global name.
          @words.push(Word { text: keywords[@rng.below(keywords.size)], scope })
        } else {
          @expression(scope, if at == 0 and @rng.chance(0.7) { 0 } else { depth - 1 })
        }
      }
    }
  }

  @put(")")
}

// Writes the items of a list that's like (+ 1 a), or nearly so.
fn Writer.operation(edit self, scope: List<Int>, depth: Int) {
  if @rng.chance(0.25) {
    @expression(scope, 0)
  } else {
    name: Text = if @rng.chance(0.15) { "-" } else { operators[@rng.below(operators.size)] }
    @words.push(Word { text: name, scope })
  }

  literal = @draw_operand()
  is_first = @rng.chance(0.5) != @is_mirrored
  if is_first { @put(literal) }
  for _ in 0..if @rng.chance(0.8) { 1 } else { @rng.below(3) } {
    if @rng.chance(0.25) {
      @put(@draw_operand())
    } else {
      @expression(scope, if @rng.chance(0.5) { 0 } else { depth })
    }
  }

  if not is_first { @put(literal) }
}

fn Writer.draw_operand(edit self) -> Text {
  choices = if @rng.chance(0.8) { numbers } else { not_numbers }
  choices[@rng.below(choices.size)]
}

fn Writer.datum(edit self, depth: Int) {
  match @rng.below(if depth == 0 { 2 } else { 4 }) {
    0 if @rng.chance(0.3) => @put(keywords[@rng.below(keywords.size)], "quoted:")
    0 => @put(names[@rng.below(names.size)], "quoted:")
    1 => @put(literals[@rng.below(literals.size)])
    else => @data_list("quoted", depth - 1)
  }
}

fn Writer.data_list(edit self, purpose: Str, depth: Int) {
  @open_list(purpose)
  if @rng.chance(0.2) { @put("quote", "quoted:") } else if @rng.chance(0.3) { @put("+", "quoted:") }
  for _ in 0..@rng.below(3) { @datum(depth) }
  @put(")")
}

fn Writer.cond_clause(edit self, scope: List<Int>, depth: Int) {
  @open_list("clause")
  if @rng.chance(0.3) {
    @operation(scope, depth)
  } else {
    for _ in 0..1 + @rng.below(2) { @expression(scope, depth) }
  }

  @put(")")
}

fn Writer.case_form(edit self, scope: List<Int>, depth: Int) {
  @open("case", scope)
  @expression(scope, depth)
  for _ in 0..1 + @rng.below(2) {
    @open_list("case clause")
    if @rng.chance(0.3) {
      @words.push(Word { text: "else", scope })
    } else {
      @data_list("labels", depth)
    }

    for _ in 0..1 + @rng.below(2) { @expression(scope, depth) }
    @put(")")
  }
}

fn Writer.let_form(edit self, keyword: Str, scope: List<Int>, depth: Int) {
  form = @words.size
  loop_name = @new_variables(form, if keyword == "let" { 1 } else { 0 })
  bound = @new_variables(form, 2)
  @open(keyword, scope)
  for id in loop_name { @put_binder(id) }
  @open_list("bindings")
  var value_scope = if keyword is "letrec" | "letrec*" { scope + bound } else { copy scope }
  for id in bound {
    @open_list("binding")
    @put_binder(id)
    @expression(value_scope, depth)
    @put(")")
    if keyword == "let*" { value_scope.push(id) }
  }

  @put(")")
  @body(form, scope + loop_name + bound, depth)
}

fn Writer.do_form(edit self, scope: List<Int>, depth: Int) {
  bound = @new_variables(@words.size, 2)
  @open("do", scope)
  @open_list("do bindings")
  for id in bound {
    @open_list("do binding")
    @put_binder(id)
    @expression(scope, depth)
    if @rng.chance(0.6) { @expression(scope + bound, depth) }
    @put(")")
  }

  @put(")")
  @open_list("do test")
  if @rng.chance(0.3) {
    @operation(scope + bound, depth)
  } else {
    for _ in 0..1 + @rng.below(3) { @expression(scope + bound, depth) }
  }

  @put(")")
  for _ in 0..@rng.below(3) { @expression(scope + bound, depth) }
}

fn Writer.body(edit self, form: Int, scope: List<Int>, depth: Int) {
  defined = @new_variables(form, if @rng.chance(0.3) { 2 } else { 0 })
  for id in defined {
    @definition(@binder(id), scope + defined, depth)
    if @rng.chance(0.2) { @expression(scope + defined, depth) }
  }

  @expression(scope + defined, depth)
}

// Names about half of the locals as keywords, and some others as operators, wherever that leaves
// every word meaning what it did.
fn Writer.name_locals_as_keywords(edit self) {
  for id in 0..@variables.size {
    choices = if @rng.chance(0.5) {
      keywords
    } else if @rng.chance(0.4) {
      operators
    } else {
      continue
    }

    name = choices[@rng.below(choices.size)]
    if not @can_rename(id, name) { continue }
    @variables[id].name = name
    for edit word in @words {
      if word.variable == id { word.text = name }
    }
  }
}

fn Writer.can_rename(self, id: Int, name: Str) -> Bool {
  variable = @variables[id]
  if @variables.any(other => other.batch == variable.batch and other.name == name) { return false }
  @words.all(word => {
    if word.scope.is_empty() or (word.variable != id and word.text != name) { return true }
    found: Int? = word.scope.last_where(other => other == id or @variables[other].name == name)
    found == word.variable
  })
}

// Returns the text, and the LINE:COLUMN of each word's first character and of its last.
fn Writer.lay_out(edit self) -> (Text, List<Text>, List<Text>) {
  var text = "", starts = List<Text>(), ends = List<Text>()
  for spelling in @spellings() {
    can_touch = is_punctuation(text.bytes.last()) or is_punctuation(spelling.get(0))
    has_gap = not spelling.is_empty() and (not can_touch or @rng.chance(0.6))
    if has_gap { text.add(gaps[@rng.below(gaps.size)]) }
    starts.push(place_of_last_character(text + if spelling.is_empty() { "" } else { "?" }))
    text.add(spelling)
    ends.push(place_of_last_character(text))
  }

  (text, starts, ends)
}

fn is_punctuation(byte: u8?) -> Bool { byte is some('(' | ')' | '[' | ']' | '\'' | '"') }

// Chooses how each word is written. A quote mark stands for three words, so two of them are empty.
fn Writer.spellings(edit self) -> List<Text> {
  var spellings = @words.map(word => "{word.text}")
  for first, word in @words {
    if word.text != "(" or @rng.chance(0.6) { continue }
    last = @last_word_of(first)
    if @is_quotation(first, last) {
      (spellings[first], spellings[first + 1], spellings[last]) = ("'", "", "")
    } else {
      (spellings[first], spellings[last]) = ("[", "]")
    }
  }

  spellings
}

fn Writer.is_quotation(self, first: Int, last: Int) -> Bool {
  head = @words[first + 1]
  head.text == "quote"
    and head.variable is none
    and first + 2 < last
    and @last_word_of(first + 2) + 1 == last
}

fn place_of_last_character(text: Str) -> Text {
  plain = text.replace("\r\n", "\n").replace("\r", "\n").replace("\u{feff}", "")
  lines = plain.lines()
  "{lines.size}:{lines[lines.size - 1].char_count()}"
}

fn Writer.last_word_of(self, first: Int) -> Int {
  var depth = 0
  for at in first..@words.size {
    if @words[at].text == "(" { depth += 1 }
    if @words[at].text == ")" { depth -= 1 }
    if depth == 0 { return at }
  }

  panic("every bracket is closed")
}

// Spells out a fragment. Its own variables and those from outside it are counted separately, each
// in the order of their binders in the text, except that an outer form's are bound before an
// inner's. A number that can go on either side is spelled with its call's opening bracket.
fn Writer.meaning(self, first: Int, last: Int) -> Text {
  words = @words[first..last + 1]
  var own = List<Int>(), outer = List<Int>()
  for binder in @words {
    if binder.tag == "binds:" and binder.variable is some(id) and words.any(w => w.variable == id) {
      if @variables[id].form >= first { own.push(id) } else { outer.push(id) }
    }
  }

  outer.sort_by(id => @variables[id].form)

  var meaning = "", spelled_early = List<Int>()
  for at in first..=last {
    if spelled_early.has(at) { continue }
    word = @words[at]
    meaning.add(word.tag)
    match word.variable {
      some(id) if own.find(id) is some(rank) => meaning.add("own{rank} ")
      some(id) if outer.find(id) is some(rank) => meaning.add("outer{rank} ")
      else => meaning.add("{word.same_as else word.text} ")
    }

    number = @movable_number(at) else continue
    meaning.add("beside:{@words[number].text} ")
    spelled_early.push(number)
  }

  meaning
}

test "many programs begin with a top-level definition, and many have several forms" {
  programs = List.filled_by(100, seed => program(seed, 2))
  expect programs.count(one => one.renamed.starts_with("( define ")) > 40
  expect programs.count(one => one.whole().span != one.parts[1].span) > 40
}

test "many programs have a number that has changed sides" {
  programs = List.filled_by(100, seed => program(seed, 3))
  expect programs.count(one => number_places(one.moved) != number_places(one.renamed)) > 20
}

fn number_places(text: Str) -> List<Bool> { text.words().map(word => numbers.has(word)) }

test "each keyword and operator is sometimes the name of a local that's called" {
  var called = Set<Text>()
  for seed in 0..900 {
    var writer = Writer { rng: random.new(seed) }
    writer.top_level_form(3)
    writer.name_locals_as_keywords()
    for at, word in writer.words {
      is_use = word.variable is not none and word.tag == ""
      if is_use and writer.words[at - 1].text == "(" { called.add(word.text) }
    }
  }

  expect (keywords + operators).filter(name => not called.has(name)) == []
}

test "solutions have anything from no helpers to five, and some are refused for each reason" {
  var outcomes = Set<Text>(), rng = random.new(0)
  for _ in 0..300 {
    outcomes.add(match solution(draw_forms(edit rng), ["c"]) {
      :accepted(_, helper_count) => "{helper_count}"
      :refused(_, warning_end) => warning_end
    })
  }

  expect outcomes == Set.of(["0", "1", "2", "3", "4", "5", "defined twice", "definition of c"])
}
