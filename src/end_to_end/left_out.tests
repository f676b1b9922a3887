// A submission that can't be read gets a warning, and changes nothing for the others.
import server/scenarios { CommandResult }
import ./tool { File, bad_let, left_out, listing, named_keyword, run_groups, run_remarks, run_tool }

with scenarios

const bad_case =
  "expected a key, and then clauses, each as ((LABEL ...) VALUE ...) or (else VALUE ...)"

const bad_cond = "expected a cond's clause, as (TEST VALUE ...)"
const bad_do = "expected (do ((NAME FIRST STEP) ...) (TEST VALUE ...) COMMAND ...)"
const bad_quote = "expected (quote DATA), with just one item"

const ann: File = ("ann", "(define (f xs)\n  (g (car xs)))\n")
const bo: File = ("bo", "; mine\r\n(define (f ys) (g (car\r\n  ys)))")
const broken: File = ("broken", "(define (f xs)\n  (let ((y)) (car xs)))")

test "a broken or missing file is reported, and changes nothing for the others" {
  expect run_tool("groups ann broken gone bo", [ann, broken, bo]) == CommandResult {
    exit_code: 1,
    stdout: run_groups([ann, bo]).stdout,
    stderr: left_out(["broken:2:9: {bad_let}", "gone: no such file or folder"]),
  }

  expect run_tool("groups gone").stdout == "0 submissions in 0 groups\n"
}

test "remarks reports a broken submission as groups does, and the others still get theirs" {
  remarks = "ann:2:6: Is it empty?"
  expect run_remarks(remarks, [ann, broken, bo]) == CommandResult {
    exit_code: 1,
    stdout: run_remarks(remarks, [ann, bo]).stdout,
    stderr: run_groups([broken]).stderr,
  }
}

test "a form that isn't in the language has its file left out, unless it's hidden or quoted" {
  result = run_groups([
    ("a", "(define (f) (let-values (((a b) (g))) a))\n"),
    ("b", "(define (f x) (quasiquote x))\n"),
    ("c", "(define (f x) (do ((x 0 1 2)) (#t)))\n"),
    ("d", "(define (f x) (case x (1 2)))\n"),
    ("e", "(define (f do quasiquote) (do (quasiquote '(let-values))))\n"),
    ("f", "(define (f g h) (g (h '(let-values))))\n"),
  ])
  expect result == CommandResult {
    exit_code: 1,
    stdout: listing([["e", "f"]]),
    stderr: left_out([
      "a:1:13: this isn't part of the language",
      "b:1:15: this isn't part of the language",
      "c:1:20: {bad_do}",
      "d:1:24: {bad_case}",
    ]),
  }
}

test "a cond that lacks its clauses' brackets is reported, and gets no remarks" {
  class: List<File> = [
    ("a.scm", "(define (f n) (cond (= n 0) 1 else 2))\n"),
    ("b.scm", "(define (f n) (cond ((= 0 n) 1) else 2))\n"),
    ("c.scm", "(define (f n) (cond ((= n 0) 1) (else 2)))\n"),
  ]
  expect run_remarks("c.scm:1:22: Use zero?\n", class, each("", "--for f")) == CommandResult {
    exit_code: 1,
    stdout: "c.scm:1:22-1:28: Use zero?\n    (= n 0)\n",
    stderr: left_out(["a.scm:1:29: {bad_cond}", "b.scm:1:33: {bad_cond}"]),
  }
}

test "a malformed cond or quote has its file left out, unless it's hidden or quoted" {
  class: List<File> = [
    ("a", "(define (f x) (cond ()))\n"),
    ("b", "(define (f x) (cond 'x))\n"),
    ("c", "(define (f x) (quote))\n"),
    ("d", "(define (f x) (quote x y))\n"),
    ("e", "(define (f x) (cond (x) (else (cond))))\n"),
    ("f", "(define (f x) '((cond x) (quote)))\n"),
    ("g", "(define (f cond quote) (cond 1 (quote 2 3)))\n"),
    ("h", "(define (f p q) (p 1 (q 2 3)))\n"),
  ]
  expect run_groups(class, each("", "--for f")) == CommandResult {
    exit_code: 1,
    stdout: listing([["g", "h"], ["e"], ["f"]]),
    stderr: left_out([
      "a:1:21: {bad_cond}",
      "b:1:21: {bad_cond}",
      "c:1:15: {bad_quote}",
      "d:1:15: {bad_quote}",
    ]),
  }
}

test "a body's definition can't be named define, though a parameter can" {
  result = run_groups([
    ("a", "(define (f g) (define h +) (h g 2) g)\n"),
    ("b", "(define (f g) (define define +) (define g 2) g)\n"),
    ("c", "(define (f define) (define 1 2))\n"),
    ("d", "(define (f h) (h 1 2))\n"),
  ])
  expect result == CommandResult {
    exit_code: 1,
    stdout: listing([["c", "d"], ["a"]]),
    stderr: left_out(["b:1:23: a definition in a body can't be named define"]),
  }
}

test "a top-level definition can't be named after a keyword, though a local can" {
  own_quote = "(define (quote s) (string-append \"<\" s \">\"))\n"
  result = run_groups([
    ("a", "{own_quote}(define (f x y) (quote x))\n"),
    ("b", "{own_quote}(define (f y x) (quote x))\n"),
    ("c", "(define (f x) (do x))\n(define (do x) x)\n"),
    ("d", "(define else #t)\n(define (f x) (cond (x 1) (else 2)))\n"),
    ("e", "(define (f x) (define (quote s) s) (quote x))\n"),
    ("f", "(define (f y) (define (wrap t) t) (wrap y))\n"),
  ])
  expect result == CommandResult {
    exit_code: 1,
    stdout: listing([["e", "f"], ["d"]]),
    stderr: left_out([
      "a:1:10: {named_keyword}",
      "b:1:10: {named_keyword}",
      "c:2:10: {named_keyword}",
    ]),
  }
}

test "with --for, a file whose answer is missing or unclear is left out, with one warning" {
  class: List<File> = [
    ("a", "(define (f x) (g x))\n(define (g x) 1)\n(define (g x) 2)\n"),
    ("b", "(define (f x) x)\n(define (do x) 1)\n"),
    ("c", "(define (f x) x)\n(let (y) y)\n"),
    ("d", "(define (g) (define (f x) x) f)\n"),
    ("e", "(define (f x) x)\n"),
  ]
  expect run_groups(class, "--for f") == CommandResult {
    exit_code: 1,
    stdout: listing([["e"]]),
    stderr: left_out([
      "a:3:10: this name is in the answer, and is defined twice",
      "b:2:10: {named_keyword}",
      "c:2:7: {bad_let}",
      "d: there's no top-level definition of f",
    ]),
  }
}

test "with --for, only a local can be named else, and a forbidden name is reported first" {
  class: List<File> = [
    ("a", "(define else #t)\n(define (f x) (cond (x 1) (else 2)))\n"),
    ("b", "(define (f x) (let (y) y))\n(define (case x) x)\n"),
    ("c", "(define (f x) (cond (x (define y 1) y)))\n"),
    ("d", "(define (f x) (define else x) (cond (else 2)))\n"),
    ("e", "(define (f y) (define z y) (cond (z 2)))\n"),
  ]
  expect run_groups(class, "--for f") == CommandResult {
    exit_code: 1,
    stdout: listing([["d", "e"]]),
    stderr: left_out([
      "a:1:9: with --for, a top-level definition can't be named else",
      "b:2:10: {named_keyword}",
      "c:1:24: a define has to be at the top level, or directly in a body",
    ]),
  }
}
