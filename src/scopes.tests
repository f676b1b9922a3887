import ./model
import ./respelling { Change, respelled }

// Rewrites a program with each local as #N, where its binder is the Nth in the text.
fn numbered(text: Str) -> Text {
  tree = syntax.parse(text)
  Scopes { roles, locals, .. } = resolve(tree)
  var changes = List<Change>()
  for index, node in tree.nodes {
    binder: Int = match roles[index] {
      :binder(_) => index
      :variable(local) => locals[local].binder
      else => continue
    }

    number = roles[..binder + 1].count(role => role is :binder(_))
    changes.push(Change { node, spelling: "#{number}" })
  }

  respelled(text, changes)
}

test "the nearest binder wins, and only until its form ends" {
  expect numbered("(lambda (x y) (lambda (x) x y) x) x")
    == "(lambda (#1 #2) (lambda (#3) #3 #2) #1) x"
}

test "each kind of let brings its names into scope at its own time" {
  expect numbered("(let ((a b) (b a)) a b)") == "(let ((#1 b) (#2 a)) #1 #2)"
  expect numbered("(let* ((a b) (b a) (a a)) a b)") == "(let* ((#1 b) (#2 #1) (#3 #1)) #3 #2)"
  expect numbered("(letrec ((a b) (b a)) a b)") == "(letrec ((#1 #2) (#2 #1)) #1 #2)"
  expect numbered("(letrec* ((a b) (b a)) a b)") == "(letrec* ((#1 #2) (#2 #1)) #1 #2)"
  expect numbered("(let go ((a go)) (go a))") == "(let #1 ((#2 go)) (#1 #2))"
  expect numbered("(let go ((go 1)) go)") == "(let #1 ((#2 1)) #2)"
}

test "a definition is global at the top level, and local to the whole of a body" {
  expect numbered("(define n 1) (define (f x) (f n x))") == "(define n 1) (define (f #1) (f n #1))"
  expect numbered("(define (f h) (define (g x) (h x)) (define h g) x)")
    == "(define (f #1) (define (#2 #3) (#4 #3)) (define #4 #2) x)"
}

test "a quoted name isn't a variable" {
  expect numbered("(lambda (x) 'x (quote (x)) '(lambda (y) y) x)")
    == "(lambda (#1) 'x (quote (x)) '(lambda (y) y) #1)"
}

test "a quotation in a cond isn't a clause, though it can be a clause's test" {
  expect numbered("(lambda (x) (cond (x x) 'x ()))") fails syntax.SyntaxError {
    mistake: :bad_cond,
    offset: 24,
  }

  expect numbered("(lambda (x) (cond ('x x) (quote x)))")
    == "(lambda (#1) (cond ('x #1) (quote #1)))"
}

test "a case's labels are data, and its key and values are code" {
  expect numbered("(lambda (a) (case a ((a (a) define) a) ('a a a) (() a) (else a)))")
    == "(lambda (#1) (case #1 ((a (a) define) #1) ('a #1 #1) (() #1) (else #1)))"
}

test "a malformed case is refused" {
  for text in [
    "(case)",
    "(case x)",
    "(case x y)",
    "(case x ())",
    "(case x ((a)))",
    "(case x (else))",
    "(case x (1 2))",
    "(case x (a 2))",
    "(case x 'a)",
    `(case x ("else" 1))`,
    "(case x ((a) 1) 2)",
    "(lambda (else) (case x (else 1)))",
  ] {
    expect numbered(text) fails syntax.SyntaxError { mistake: :bad_case, .. }
  }
}

test "a case has no body to define anything in" {
  text = each("(case (define a 1) (else a))", "(let () (case x ((b) (define a 1) a)))")
  expect numbered(text) fails syntax.SyntaxError { mistake: :misplaced_define, .. }
}

test "a do's names come into scope after all their first values, until it ends" {
  expect numbered("(do ((a b b) (b a a) (c c)) (a b c) a c) a")
    == "(do ((#1 b #2) (#2 a #1) (#3 c)) (#1 #2 #3) #1 #3) a"
  expect numbered("(lambda (a) (do () (a)))") == "(lambda (#1) (do () (#1)))"
  expect numbered("(do ((let (let () 1) (let))) (let))") == "(do ((#1 (let () 1) (#1))) (#1))"
}

test "a malformed do is refused" {
  for text in [
    "(do)",
    "(do ())",
    "(do () ())",
    "(do () a)",
    "(do a (b))",
    "(do (a) (b))",
    "(do (()) (b))",
    "(do ((a)) (b))",
    "(do ((a 1 2 3)) (b))",
    "(do ((1 2)) (b))",
    "(do (((a) 1)) (b))",
    "(do 'a (b))",
    "(do ('a) (b))",
    "(do ((a 1)) 'a)",
  ] {
    expect numbered(text) fails syntax.SyntaxError { mistake: :bad_do, .. }
  }

  expect numbered("(do ((a 1) (a 2)) (a))") fails syntax.SyntaxError {
    mistake: :bound_twice,
    offset: 12,
  }
}

test "a do has no body to define anything in" {
  parts = each(
    "((a (define b 1))) (a)",
    "((a 1 (define b 1))) (a)",
    "() (a (define b 1))",
    "() (a) (define b 1) b",
  )
  expect numbered("(let () (do {parts}))") fails syntax.SyntaxError {
    mistake: :misplaced_define,
    ..,
  }
}

test "a local hides a keyword, but not a quote mark" {
  expect numbered("(lambda (let x) (let x))") == "(lambda (#1 #2) (#1 #2))"
  expect numbered("(lambda (define x) (define x 1))") == "(lambda (#1 #2) (#1 #2 1))"
  expect numbered("(lambda (quote x) (quote x) 'x)") == "(lambda (#1 #2) (#1 #2) 'x)"
}

test "a malformed binding form is refused" {
  for text in ["(lambda)", "(lambda (x))", "(lambda x x)", "(lambda (1) 1)", "(lambda 'x x)"] {
    expect numbered(text) fails syntax.SyntaxError { mistake: :bad_lambda, .. }
  }

  for text in [
    "(let)", "(let ())", "(let go ())", "(let (a 1) a)", "(let ((a)) a)", "(let ('a) 1)",
    "(let ((a 1 2)) a)", "(let* go () 1)", "(let go on 1)",
  ] {
    expect numbered(text) fails syntax.SyntaxError { mistake: :bad_let, .. }
  }

  for text in [
    "(define)", "(define x)", "(define x 1 2)", "(define () 1)", "(define (f))",
    "(define ((f x)) 1)", "(define (f 1) 1)", "(define 'f 1)",
  ] {
    expect numbered(text) fails syntax.SyntaxError { mistake: :bad_define, .. }
  }

  expect numbered("(if a (define b 1))") fails syntax.SyntaxError {
    mistake: :misplaced_define,
    offset: 6,
  }
}

test "a name can't be bound twice in one place" {
  text = each("(lambda (a a) a)", "(let ((a 1) (a 2)) a)", "(let () (define a 1) (define a 2) a)")
  expect numbered(text) fails syntax.SyntaxError { mistake: :bound_twice, .. }
}

// What can stand for each part of README.md's forms, among the items below. Any can be a VALUE.
const parameter_lists: List<Text> = ["()", "(x)"]
const let_bindings: List<Text> = ["()", "((x 1))"]
const do_bindings: List<Text> = let_bindings + ["((x 1 2))"]
const case_clauses: List<Text> = ["((x) 1)", "(else 1)"]
const clauses: List<Text> = ["(x)", "(x 1)", "((x))", "((x 1))", "((x 1 2))"] + case_clauses
const form_items: List<Text> = ["x", "1", "'x", "()"] + clauses

fn is_in_language(keyword: Str, items: [Text]) -> Bool {
  has_bindings_and_body = items is [bindings, _, ..] and let_bindings.has(bindings)
  match keyword {
    "quote" => items.size == 1
    "cond" => items.all(item => clauses.has(item))
    "case" => items.size >= 2 and items[1..].all(item => case_clauses.has(item))
    "lambda" | "λ" => items is [parameters, _, ..] and parameter_lists.has(parameters)
    "define" => items is ["x", _] | ["(x)", _, ..]
    "let" => has_bindings_and_body or (items is ["x", second, _, ..] and let_bindings.has(second))
    "let*" | "letrec" | "letrec*" => has_bindings_and_body
    "do" => items is [first, ending, ..] and do_bindings.has(first) and clauses.has(ending)
    "else" => true
    else => false
  }
}

fn is_accepted(text: Str) -> Bool {
  _ = resolve(syntax.parse(text)) catch _ { return false }
  true
}

test "every small form is accepted just if it's in the language, or is hidden or quoted" {
  var lists: List<List<Text>> = [[]]
  for first in form_items {
    lists.push([first])
    for second in form_items {
      lists.push([first, second])
      for third in form_items { lists.push([first, second, third]) }
    }
  }

  keyword = each(model.keywords)
  var misjudged = List<Text>()
  for items in lists {
    form = "({keyword} {items.join(" ")})"
    if is_accepted(form) != is_in_language(keyword, items) { misjudged.push(form) }
    expect is_accepted("'{form} (let (({keyword} 1)) {form})")
  }

  expect misjudged == []
}
