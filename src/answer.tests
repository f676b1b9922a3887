import ./respelling { Change, respelled }

// Writes out an answer, with each helper as #N, where it's the Nth to be bound.
fn answer_of(text: Str, asked: [Text]) -> Text {
  tree = syntax.parse(text)
  found = resolve(tree, asked)
  var definitions = List<Text>()
  for form in found.answer {
    var changes = List<Change>()
    for index in Int(form)..tree.after(form) {
      :binder(local) | :variable(local) = found.roles[index] else continue
      if found.locals[local].form != syntax.root { continue }
      changes.push(Change { node: tree.nodes[index], spelling: "#{local + 1}" })
    }

    node = tree.nodes[form]
    definitions.push(respelled(text[..node.end], changes)[node.start..])
  }

  definitions.join(" ")
}

test "an answer has the names asked for, and then its helpers in the order that they're met" {
  text = "(define d 4) (define c b) (define (b) d) (define (a) c) (define p (b a)) (define q (a p))"
  expect answer_of(text, ["q", "p", "q"])
    == "(define q (#1 p)) (define p (#2 #1)) (define (#1) #3) (define (#2) #4) (define #3 #2) "
      + "(define #4 4)"
}

test "helpers are met in the order of the text, and not of scope" {
  expect answer_of("(define a 1) (define b 2) (define f (do ((i 0 b) (j a)) (i)))", ["f"])
    == "(define f (do ((i 0 #1) (j #2)) (i))) (define #1 2) (define #2 1)"
}

test "any mention in code is a use, even of a built-in's name" {
  name = each("g", "length", "if", "set!")
  code = each("?", "(?)", "(map ? x)", "(cond (? 1))", "(case ? (else 1))", "(let ((y ?)) 1)")
  expect answer_of("(define {name} 1) (define (f x) {code.replace("?", name)})", ["f"])
    == "(define (f x) {code.replace("?", "#1")}) (define #1 1)"
}

test "data, a label, a local and code outside the answer aren't uses" {
  code = each("'g", "(quote (g))", `"g"`, "(case 1 ((g) 2))", "(λ (g) g)", "(define (g) g) (g)")
  expect answer_of("(define g 1) (define (f) {code}) (define h g) (set! f g)", ["f"])
    == "(define (f) {code})"
}

test "a name that's asked for has to be defined at the top level" {
  text = each("(f)", "(define (g) (define (f) 1) f)", "'(define f 1)", "(define F 1)")
  expect answer_of("(define e 1) {text}", ["e", "f", "h"]) fails NotDefined { name: "f" }
}

test "a name in the answer can't be defined twice, though any other can" {
  above = "(define f g) (define g 1) (define h 1) (define h 2) (define ("
  name = each("f", "g")
  expect answer_of("{above}{name}) 2) (define {name} 3)", ["f"]) fails syntax.SyntaxError {
    mistake: :defined_twice,
    offset: above.size,
  }

  expect answer_of("{above}h) 3)", ["f"]) == "(define f #1) (define #1 1)"
}

test "a malformed form is refused even outside the answer" {
  form = each("(define)", "(define 'g 1)", "(define ((do)) 1)", "(define g 1 2)")
  expect answer_of("(define f 1) {form}", [each("f", "missing")]) fails syntax.SyntaxError {
    mistake: :bad_define,
    ..,
  }
}
