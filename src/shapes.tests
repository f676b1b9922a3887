import random
import ./model
import ./respelling { Change, respelled }

// Says whether a fragment of one program has the shape of a fragment of another. Each program is
// written as BEFORE«FRAGMENT»AFTER, or with no marks to mean all of it.
fn match_up(first: Str, second: Str) -> Bool {
  var shapes = ShapeTable.new()
  shape = marked_shape(edit shapes, first)
  shape == marked_shape(edit shapes, second)
}

fn marked_shape(edit shapes: ShapeTable, marked: Str) -> Shape {
  fragments = intern_program(edit shapes, marked.replace("«", "").replace("»", ""))
  start = marked.find_bytes("«") else return fragments[0].shape
  fragments.first_where(fragment => fragment.start == start)?.shape else panic("nothing is marked")
}

test "local names, layout, comments and the kind of bracket don't matter" {
  expect match_up(
    "(define (f a b) (let ((c a)) (g c b 'q)))",
    "; mine\n(define (f b a)\n  (let ([list b])\n    (g list a (quote q))))\n",
  )
  expect match_up("(lambda (a) (lambda (b) b))", "(lambda (a) (lambda (a) a))")
}

test "a no-break space, as pasted from a web page, is only layout" {
  expect match_up("(lambda (x) (+\u{a0}x 1))", "(lambda (y) (+\u{a0}y 1))")
  expect match_up("(f\n\u{a0}\u{a0}(g))", "(f (g))")
}

test "a no-break space doesn't make two parameters one" {
  expect not match_up("(lambda (a\u{a0}b) 1)", "(lambda (a) 1)")
}

test "a variable can be renamed to any keyword that isn't used in its scope" {
  name = each(model.keywords)
  expect match_up("(define (f g x) (g (x) 'x))", "(define (f {name} x) ({name} (x) 'x))")
}

test "a body can still call another local that's named define" {
  call =
    each("(h)", "(h a)", "(h 1 a)", "(h a 1 2)", "(h (a))", "(h () 1)", "(h (a 1) 2)", "(h 'a 1)")
  for program in ["(let h ((a 1)) {call} (h a 1))", "(lambda (h) (h a 1) {call})"] {
    expect match_up(program, program.replace("h", "define"))
  }
}

test "λ is lambda only where it starts a form" {
  expect match_up("(f «(λ (x) (define y x) y)»)", "(g «(lambda (a) (define b a) b)»)")
  expect match_up("(«λ» (x) x)", "(«lambda» (x) x)")
  expect match_up("(lambda (lambda) (λ () lambda))", "(λ (λ) (lambda () λ))")
  for program in [
    "(f λ)", "'(λ (x) x)", "(do () (λ (x) x))", "(cond (λ (x) x))", "(case x ((λ) 1))",
  ] {
    expect not match_up(program, program.replace("λ", "lambda"))
  }
}

test "everything else does matter" {
  expect not match_up("(lambda (a b) (- a b))", "(lambda (a b) (- b a))")
  expect not match_up("(lambda (a b) a)", "(lambda (a b) b)")
  expect not match_up("(lambda (a) (lambda (b) a))", "(lambda (a) (lambda (a) a))")
  expect not match_up("(lambda (a) g)", "(lambda (g) g)")
  expect not match_up("(lambda (a) 'a)", "(lambda (b) 'b)")
  expect not match_up("(define (f) 1)", "(define (g) 1)")
  expect not match_up("(a (b) c)", "(a (b c))")
  expect not match_up("a b", "(a b)")
  expect not match_up("()", each("(())", "() ()"))
  expect not match_up("1", `"1"`)
}

test "a fragment has one shape whatever else is in scope" {
  expect match_up(
    "(lambda (a b) «(- b a)»)",
    "(lambda (w x y) (let ((z 1) (v 2)) (f «(- z x)» w)))",
  )
}

test "a fragment has one shape whether a helper that it uses is defined above or below it" {
  fragment = each("«(lambda (x) (g x))»", "(lambda (x) «(g x)»)")
  below = each("(let () (define f {fragment}) (define g 1) f)", "(letrec ((f {fragment}) (g 1)) f)")
  expect match_up("(let () (define g 1) (define f {fragment}) f)", below)
  expect not match_up("(lambda (g x) «(x g)»)", below)
}

test "a fragment keeps the order and the identity of the variables from outside it" {
  expect not match_up("(lambda (a b) «(- b a)»)", "(lambda (a b) «(- a b)»)")
  expect not match_up("(lambda (a b) «(- a a)»)", "(lambda (a b) «(- a b)»)")
  expect not match_up("(lambda (a) «(car a)»)", "(lambda (b) «(car a)»)")
}

test "a call isn't confused with data, a binding or a clause that looks like it" {
  expect not match_up("(f «(car xs)»)", "(f '«(car xs)»)")
  expect not match_up("(lambda (f) «(f 0)»)", "(let («(f 0)») f)")
  expect not match_up("(lambda (f) «(f 0)»)", "(lambda (f) (cond «(f 0)»))")
}

test "a case's labels count as they're spelled, even where locals are spelled the same" {
  labels = ["()", "(a)", "(b)", "(a b)", "(b a)", "((a))", "'a", "('a)", "(else)", "else", "(1)"]
  for first in labels {
    for second in labels {
      expect match_up("(lambda (a b) (case 1 ({first} 2)))", "(lambda (b a) (case 1 ({second} 2)))")
        == (first == second)
    }
  }

  expect match_up("(case x ('a 1))", "(case x ((quote a) 1))")
}

test "a case's clause and its labels each have a purpose of their own" {
  expect not match_up("(case x «(else 1)»)", each("(cond «(else 1)»)", "(f «(else 1)»)"))
  expect not match_up("(case x («(1 2)» 3))", each("'«(1 2)»", "(f «(1 2)»)"))
  expect match_up("(case x ((«(a)») 1))", "'«(a)»")
}

test "a do's bindings, one binding and its test each have a purpose of their own" {
  expect not match_up("(do «()» (a))", each("(let «()» 1)", "(lambda «()» 1)", "(f «()»)"))
  expect not match_up("(do («(i 0)») (i))", "(let («(i 0)») i)")
  expect not match_up("(do () «(a 1)»)", each("(cond «(a 1)»)", "(do () (b) «(a 1)»)"))
  expect match_up("(do («(i 0 (+ i 1))») (i))", "(do ((n 1) «(j 0 (+ j 1))») (n))")
}

test "a number can go on either side of +, * or =" {
  operator = each("+", "*", "=")
  number = each("0", "-1", "+2", "0.5", ".5", "1/2")
  for other in ["x", "top", "-", "1+", "(g x y)", "(λ (z) (z y))", "'1", `"1"`, "#t", "()"] {
    expect match_up(
      "(lambda (x y) (g y ({operator} {number} {other})))",
      "(lambda (x y) (g y ({operator} {other} {number})))",
    )
  }
}

test "order counts in a list that only looks like such a call" {
  around = each("'?", "'(g ?)", "(cond ?)", "(case x (? 1))", "(do () ?)")
  expect not match_up(around.replace("?", "(= 0 n)"), around.replace("?", "(= n 0)"))
  expect not match_up("= 0 n", "= n 0")
}

test "order counts when the operator is only named like one, or is an argument" {
  for head in ["++", "==", "'+", `"+"`, "(+)", "g +"] {
    expect not match_up("({head} 0 n)", "({head} n 0)")
  }

  expect not match_up("(+ 0 n)", each("(0 + n)", "(n 0 +)"))
}

test "a local that's named +, * or = is called as any other local is, within its scope" {
  name = each("+", "*", "=")
  expect match_up("(lambda ({name} x) ({name} 1 x))", "(lambda (g x) (g 1 x))")
  expect not match_up("(lambda ({name} x) ({name} 1 x))", "(lambda ({name} x) ({name} x 1))")
  expect match_up("(let (({name} ({name} 1 x))) 2)", "(let ((g ({name} x 1))) 2)")
}

test "parameters stay apart when their numbers take more than a byte" {
  parameters = List.filled_by(300, n => "p{n}").join(" ")
  expect not match_up("(lambda ({parameters}) p1)", "(lambda ({parameters}) p{each(129, 257)})")
}

test "renaming every local changes no fragment's shape" (seed: u32) {
  program = model.program(seed, 4)
  var shapes = ShapeTable.new()
  original = intern_program(edit shapes, program.text).map(fragment => fragment.shape)
  expect intern_program(edit shapes, program.renamed).map(fragment => fragment.shape) == original
}

test "fragments share a shape just when the model says so, even if every hash collides" (
  seed: u32,
) {
  var shapes = if each(false, true) { ShapeTable.new(hash_factor: 0) } else { ShapeTable.new() }
  var shape_by_meaning = Map<Text, Shape>(), meaning_by_shape = Map<Shape, Text>()
  for student in 0..12 {
    program = model.program(Int(seed) * 6 + student / 2, 3, is_mirrored: student % 2 == 1)
    fragments = intern_program(edit shapes, program.text)
    expect fragments.size == program.parts.size
    for index, part in program.parts {
      shape = fragments[index].shape
      expect shape_by_meaning.get_or_insert(part.meaning, shape) == shape
      expect meaning_by_shape.get_or_insert(shape, part.meaning) == part.meaning
    }
  }
}

test "a foreign form is refused at its bracket wherever there's code, and is just data in data" (
  seed: u32,
) {
  program = model.program(seed, 2)
  text = program.renamed
  for index, node in syntax.parse(text).nodes {
    if node.token is not :list { continue }
    keyword = model.foreign_keywords[(Int(seed) + index) % model.foreign_keywords.size]
    changed = "{text[..node.start]}({keyword}{text[node.start + 1..]}"
    var shapes = ShapeTable.new()
    match program.parts[index].meaning.cut('(').0 {
      "code:" => expect intern_program(edit shapes, changed) fails syntax.SyntaxError {
        mistake: :not_in_language,
        offset: node.start,
      }
      "quoted:" | "labels:" => _ = intern_program(edit shapes, changed)
      else => {}
    }
  }
}

// Each keeps the brackets balanced, so that the slip gets past the reader.
type Slip = drop_word | repeat_word | wrap_word | quote_word | use_instead(other: u16)
type Slips = List<(u16, Slip)> where it.size <= 4

fn with_slips(text: Str, slips: Slips) -> Text {
  tree = syntax.parse(text)
  words = tree.nodes.filter(node => node.token is :name | :literal)
  if words.is_empty() { return text }

  var written = words.map(word => "{text[word.start..word.end]}")
  for (choice, slip) in slips {
    at = Int(choice) % words.size
    written[at] = match slip {
      :drop_word => ""
      :repeat_word => "{written[at]} {written[at]}"
      :wrap_word => "({written[at]})"
      :quote_word => "'{written[at]}"
      :use_instead(other) => written[Int(other) % words.size]
    }
  }

  // The spaces keep a changed word from running into its neighbors.
  respelled(text, List.filled_by(words.size, at => Change {
    node: words[at],
    spelling: " {written[at]} ",
  }))
}

fn with_fresh_names(text: Str) -> Text {
  tree = syntax.parse(text)
  var changes = List<Change>()
  for index, role in scopes.resolve(tree).roles {
    :binder(local) | :variable(local) = role else continue
    changes.push(Change { node: tree.nodes[index], spelling: " fresh{local} " })
  }

  respelled(text, changes)
}

test "a program with a student's slips is refused, or else keeps its shape when it's renamed" (
  seed: u32,
  slips: Slips,
) {
  text = with_slips(model.program(seed, 2).text, slips)
  var shapes = ShapeTable.new()
  fragments = intern_program(edit shapes, text) catch syntax.SyntaxError(error) {
    expect error.offset < text.size
    return
  }

  expect intern_program(edit shapes, with_fresh_names(text))[0].shape == fragments[0].shape
}

// Returns the shape of the whole program, or of its answer if any names are asked for, and then
// those of the fragments in that, in no order of the text's.
fn counted_shapes(edit shapes: ShapeTable, text: Str, asked: [Text] = []) -> List<u32> {
  fragments = intern_program(edit shapes, text, asked)
  inside =
    fragments[1..].filter(one => shapes.kind_of(one.shape) is not :ignored_atom | :ignored_list)
  [u32(fragments[0].shape)] + inside.map(one => u32(one.shape)).sorted()
}

test "renaming helpers, reordering and adding unused code change no shape in an answer" (
  seed: u32,
) {
  var rng = random.new(seed), shapes = ShapeTable.new()
  asked = rng.sample(model.globals, 1 + rng.below(2))
  var forms = model.draw_forms(edit rng)
  :accepted(original, _) = model.solution(forms, asked) else return

  forms.retain(form => form.name is not none)
  for _ in 0..rng.below(4) {
    forms.push(model.Form {
      name: if rng.chance(0.5) { "unused" } else { none },
      seed: rng.below(1 << 30),
    })
  }

  rng.shuffle(edit forms)
  :accepted(changed, _) = model.solution(forms, asked) else panic("its answer is the same")
  expected = counted_shapes(edit shapes, original.text, asked)
  expect counted_shapes(edit shapes, changed.renamed, asked) == expected
}

test "moving numbers changes no shape in a program, or in an answer" (seed: u32) {
  var rng = random.new(seed), shapes = ShapeTable.new()
  whole = model.program(seed, 4)
  expect counted_shapes(edit shapes, whole.moved) == counted_shapes(edit shapes, whole.text)

  asked = rng.sample(model.globals, 1 + rng.below(2))
  :accepted(solution, _) = model.solution(model.draw_forms(edit rng), asked) else return
  expected = counted_shapes(edit shapes, solution.text, asked)
  expect counted_shapes(edit shapes, solution.moved, asked) == expected
}

// Many of these have definitions of the same shapes, so only the answer's own key tells them apart.
test "answers that differ only in which helper is used where are never merged" {
  var shapes = if each(false, true) { ShapeTable.new(hash_factor: 0) } else { ShapeTable.new() }
  var seen = Set<Shape>()
  for wiring in 0..27 {
    (p, q, r) = (wiring % 3, wiring / 3 % 3, wiring / 9)
    text = "(define f (h0 h1 h2)) (define h0 (h{p})) (define h1 (h{q})) (define h2 (h{r}))"
    seen.add(intern_program(edit shapes, text, ["f"])[0].shape)
  }

  expect seen.size == 27
}

test "the order of a body's definitions still counts in an answer" {
  var shapes = ShapeTable.new()
  first = intern_program(edit shapes, "(define (f) (define a 1) (define b 2) (a b))", ["f"])
  second = intern_program(edit shapes, "(define (f) (define b 2) (define a 1) (a b))", ["f"])
  expect first[0].shape != second[0].shape
}
