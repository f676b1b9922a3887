// With --for, only the definitions that are asked for and their helpers count.
import server/scenarios { CommandResult }
import ./tool { File, left_out, listing, named_keyword, run_groups, run_remarks }

with scenarios

const ann: File = (
  "ann.scm",
  """
    (define (go xs acc)
      (if (null? xs) acc (go (cdr xs) (+ acc (car xs)))))
    (define (sum xs) (go xs 0))

    """,
)

// This is Ann's answer with other names, in another order, among code that it doesn't use.
const bo: File = (
  "bo.scm",
  """
    (define (square n) (* n n))
    (define (sum l) (loop l 0))
    (display (sum '(1 2 3)))
    (define (loop l total)
      (if (null? l) total (loop (cdr l) (+ total (car l)))))

    """,
)

// This helper counts the items, where Ann's adds them up.
const cy: File = (
  "cy.scm",
  """
    (define (sum xs) (go xs 0))
    (define (go xs acc)
      (if (null? xs) acc (go (cdr xs) (+ acc 1))))

    """,
)

// This has Ann's helper, but in a body.
const di: File = (
  "di.scm",
  """
    (define (sum ns)
      (define (iter ns a)
        (if (null? ns) a (iter (cdr ns) (+ a (car ns)))))
      (iter ns 0))

    """,
)

test "with --for, helpers' names, their order and trial calls don't matter" {
  expect run_groups([cy, ann, di, bo], "--for sum")
    == CommandResult { stdout: listing([["ann.scm", "bo.scm"], ["cy.scm"], ["di.scm"]]) }
}

test "without --for, all of a file counts, and any name but a keyword can be defined twice" {
  result = run_groups([
    ann,
    bo,
    ("do.scm", "(define (do x) 1)\n(define k 1)\n(define k 2)\n"),
    ("k.scm", "(define k 1)\n(define k 2)\n"),
  ])
  expect result == CommandResult {
    exit_code: 1,
    stdout: listing([["ann.scm"], ["bo.scm"], ["k.scm"]]),
    stderr: left_out(["do.scm:1:10: {named_keyword}"]),
  }
}

test "with --for, it counts which helper is used where, and whether a name is defined" {
  a = """
    (define (f xs) (map g xs))
    (define (g x) (h (+ x k)))
    (define (h x) (g (- x 1)))
    (define k 2)

    """
  b = """
    (define two 2)
    (define (length y) (first (- y 1)))
    (define (first y) (length (+ y two)))
    (set! two 3)
    (define (f l) (map first l))

    """
  e = """
    (define (f g) (case g ((h) 'k) (else (g))))
    (define (g) 1)
    (define (h) 2)
    (define k 3)
    (define k 4)

    """
  class: List<File> = [
    ("a", a),
    ("b", b),
    ("c", a.replace("(g (- x 1))", "(h (- x 1))")),
    ("d", a.replace("(define k 2)\n", "")),
    ("e", e),
    ("f", "(define (f x) (case x ((h) 'k) (else (x))))\n"),
  ]
  expect run_groups(class, "--for f")
    == CommandResult { stdout: listing([["a", "b"], ["e", "f"], ["c"], ["d"]]) }
}

test "a name that's asked for isn't a helper, and counts once" {
  sum = "(define (sum xs) (foldl + 0 xs))\n"
  total = "(define (total xs) (foldl + 0 xs))\n"
  class: List<File> = [
    ("a", "{sum}(define (mean xs) (/ (sum xs) (length xs)))\n"),
    ("b", "{total}(define (mean xs) (/ (total xs) (length xs)))\n"),
    ("c", "{sum}{total}(define (mean xs) (/ (total xs) (length xs)))\n"),
    (
      "d",
      "(define (mean l) (/ (sum l) (length l)))\n(mean '(1 2))\n(define (sum l) (foldl + 0 l))\n",
    ),
  ]
  expect run_groups(class, "--for mean --for sum --for mean") == CommandResult {
    exit_code: 1,
    stdout: listing([["a", "d"], ["c"]]),
    stderr: left_out(["b: there's no top-level definition of sum"]),
  }
}

test "a remark on the answer comes first, and one on a helper reaches it in a body" {
  remarks = """
    ann.scm:1: A good accumulator.
    ann.scm: Correct.
    ann.scm:3:18: Say what the 0 is for.

    """
  expect run_remarks(remarks, [ann, bo, cy, di], "--for sum") == CommandResult {
    stdout: """
      ann.scm:3:1-3:27: Correct.
          (define (sum xs) (go xs 0))
      ann.scm:1:1-2:53: A good accumulator.
          (define (go xs acc) ...
      ann.scm:3:18-3:26: Say what the 0 is for.
          (go xs 0)
      bo.scm:2:1-2:27: Correct.
          (define (sum l) (loop l 0))
      bo.scm:2:17-2:26: Say what the 0 is for.
          (loop l 0)
      bo.scm:4:1-5:56: A good accumulator.
          (define (loop l total) ...
      cy.scm:1:18-1:26: Say what the 0 is for.
          (go xs 0)
      di.scm:2:3-3:53: A good accumulator.
          (define (iter ns a) ...

      """,
  }
}

test "code outside an answer can't be remarked on, and gets no copies" {
  class: List<File> = [
    ("a.scm", "(define (g xs) (= (length xs) 0))\n(define (f xs) (g xs))\n(display (f '()))\n"),
    ("b.scm", "(define (old l) (= (length l) 0))\n(define (f l) (if (= (length l) 0) 1 2))\n"),
  ]
  remarks = """
    a.scm:1:16: Use null? instead.
    a.scm:3: Remove this.
    a.scm:2:17: Rename this.
    b.scm:1:17: Not used.

    """
  outside = "that's outside the answer, which is the definitions asked for and their helpers"
  lone = "that's a local variable by itself, or a helper's name, which would match every other one"
  expect run_remarks(remarks, class, "--for f") == CommandResult {
    exit_code: 1,
    stdout: """
      a.scm:1:16-1:32: Use null? instead.
          (= (length xs) 0)
      b.scm:2:19-2:34: Use null? instead.
          (= (length l) 0)

      """,
    stderr: left_out(["r.txt:2: {outside}", "r.txt:3: {lone}", "r.txt:4: {outside}"]),
  }
}

test "the command line orders the helpers, and says where an answer is shown" {
  helpers = "(define (inc x) (+ x 1))\n(define (dbl x) (* x 2))\n"
  reordered = """
    (define (twice n) (* n 2))
    (define (q n) (twice n))
    (define (next n) (+ n 1))
    (define (p n) (next (twice n)))

    """
  class: List<File> = [
    ("a.scm", "(define (p x) (inc (dbl x)))\n(define (q x) (dbl x))\n{helpers}"),
    ("b.scm", reordered),
    ("c.scm", "(define (p x) (inc (dbl x)))\n(define (q x) (inc x))\n{helpers}"),
  ]
  remarks = "a.scm:1:15: Well composed.\nb.scm: Full marks.\n"
  expect run_remarks(remarks, class, "--for q --for p") == CommandResult {
    stdout: """
      a.scm:2:1-2:22: Full marks.
          (define (q x) (dbl x))
      a.scm:1:15-1:27: Well composed.
          (inc (dbl x))
      b.scm:2:1-2:24: Full marks.
          (define (q n) (twice n))
      b.scm:4:15-4:30: Well composed.
          (next (twice n))

      """,
  }
}
