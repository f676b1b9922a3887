// A number can go on either side of +, * or =, and order counts everywhere else.
import server/scenarios { CommandResult }
import ./tool { File, listing, run_groups, run_remarks }

with scenarios

test "the side that a number is on doesn't change the group" {
  result = run_groups([
    ("a", "(define (odd n)\n  (if (= n 0) 1 (+ (* 2 n) 1)))\n"),
    ("b", "(define (odd k)\n  (if (= 0 k) 1 (+ 1 (* k 2))))\n"),
    ("c", "(define (odd n)\n  (if (= n 0) 1 (* (+ 2 n) 1)))\n"),
    ("d", "(define (odd m)\n  (if [= 0 m] 1 (+ (* m 2) 1)))\n"),
  ])
  expect result == CommandResult { stdout: listing([["a", "b", "d"], ["c"]]) }
}

test "order counts in a call of any name but +, * and =" {
  result = run_groups([
    ("a", "(define (f x y) (- x 1))\n"),
    ("b", "(define (f x y) (- 1 x))\n"),
    ("c", "(define (f x y) (< x 1))\n"),
    ("d", "(define (f x y) (< 1 x))\n"),
    ("e", "(define (f x y) (max x 1))\n"),
    ("f", "(define (f x y) (max 1 x))\n"),
    ("g", "(define (f x y) (+ x 1))\n"),
    ("h", "(define (f x y) (+ 1 x))\n"),
    ("i", "(define (f x y) (+ 1 y))\n"),
  ])
  expect result == CommandResult {
    stdout: listing([["g", "h"], ["a"], ["b"], ["c"], ["d"], ["e"], ["f"], ["i"]]),
  }
}

test "order counts in a call that has three arguments, two numbers or no number" {
  result = run_groups([
    ("a", "(define (f x y) (+ x y))\n"),
    ("b", "(define (f x y) (+ y x))\n"),
    ("c", "(define (f x y) (* 2 3))\n"),
    ("d", "(define (f x y) (* 3 2))\n"),
    ("e", "(define (f x y) (+ 1 x y))\n"),
    ("f", "(define (f x y) (+ x 1 y))\n"),
    ("g", "(define (f x y) (= x \"1\"))\n"),
    ("h", "(define (f x y) (= \"1\" x))\n"),
    ("i", "(define (f x y) (= x #t))\n"),
    ("j", "(define (f x y) (= #t x))\n"),
  ])
  expect result == CommandResult {
    stdout: listing([["a"], ["b"], ["c"], ["d"], ["e"], ["f"], ["g"], ["h"], ["i"], ["j"]]),
  }
}

test "a number moves at any depth and keeps its spelling, and '1 isn't one" {
  result = run_groups([
    ("a", "(define (f x y) (* -1 (* 0.5 (+ 1/2 x))))\n"),
    ("b", "(define (f x y) (* (* (+ x 1/2) 0.5) -1))\n"),
    ("c", "(define (f x y) (+ x 1))\n"),
    ("d", "(define (f x y) (+ 1.0 x))\n"),
    ("e", "(define (f x y) (+ '1 x))\n"),
    ("f", "(define (f x y) (+ x '1))\n"),
    ("g", "(define (f x y) (+ 2 '1))\n"),
    ("h", "(define (f x y) (+ '1 2))\n"),
  ])
  expect result
    == CommandResult { stdout: listing([["a", "b"], ["g", "h"], ["c"], ["d"], ["e"], ["f"]]) }
}

test "quoted data is compared as it's written" {
  result = run_groups([
    ("a", "(define (f x y) (g '(+ 1 z)))\n"),
    ("b", "(define (f x y) (g '(+ z 1)))\n"),
    ("c", "(define (f x y) (g (quote (+ z 1))))\n"),
    ("d", "(define (f x y) (g (+ 1 z)))\n"),
    ("e", "(define (f x y) (g (+ z 1)))\n"),
  ])
  expect result == CommandResult { stdout: listing([["b", "c"], ["d", "e"], ["a"]]) }
}

test "a top-level + is still the operator, unless --for makes it a helper" {
  class: List<File> = [
    ("a", "(define (+ a b) a)\n(define (f x) (+ 1 x))\n"),
    ("b", "(define (+ a b) a)\n(define (f x) (+ x 1))\n"),
    ("c", "(define (g a b) a)\n(define (f x) (g 1 x))\n"),
  ]
  expect run_groups(class) == CommandResult { stdout: listing([["a", "b"], ["c"]]) }
  expect run_groups(class, "--for f") == CommandResult { stdout: listing([["a", "c"], ["b"]]) }
  expect run_groups(class[..2], "--for f --for +")
    == CommandResult { stdout: listing([["a", "b"]]) }
}

test "a remark on a call, or around it, reaches both ways of writing it" {
  ann = """
    (define (sum xs)
      (if (= (length xs) 0)
          0
          (+ (car xs) (sum (cdr xs)))))

    """
  bo = """
    (define (sum l)
      (if (= 0
             (length l))
          0
          (+ (car l) (sum (cdr l)))))

    """
  cy = "(define (last l)\n  (if (= 1 (length l)) (car l) (last (cdr l))))\n"
  class: List<File> = [("ann.scm", ann), ("bo.scm", bo), ("cy.scm", cy)]
  remarks = "ann.scm:2:7: Use null? instead.\nbo.scm: Correct.\n"
  expect run_remarks(remarks, class) == CommandResult {
    stdout: """
      ann.scm:1:1-4:35: Correct.
          (define (sum xs) ...
      ann.scm:2:7-2:23: Use null? instead.
          (= (length xs) 0)
      bo.scm:1:1-5:33: Correct.
          (define (sum l) ...
      bo.scm:2:7-3:20: Use null? instead.
          (= 0 ...

      """,
  }
}

test "remarks on a call's arguments follow each student's text, whichever side the number is on" {
  class: List<File> = [
    ("ann.scm", "(define (area r) (* 3.14 (sqr r)))\n"),
    ("bo.scm", "(define (area x) (* (sqr x) 3.14))\n"),
  ]
  remarks = "ann.scm:1:21: Use pi.\nbo.scm:1:21: Good use of sqr.\n"
  expect run_remarks(remarks, class) == CommandResult {
    stdout: """
      ann.scm:1:21-1:24: Use pi.
          3.14
      ann.scm:1:26-1:32: Good use of sqr.
          (sqr r)
      bo.scm:1:21-1:27: Good use of sqr.
          (sqr x)
      bo.scm:1:29-1:32: Use pi.
          3.14

      """,
  }
}

test "with --for, a number can go on either side too" {
  ann = """
    (define (go xs n)
      (if (null? xs) n (go (cdr xs) (+ n 1))))
    (define (len xs) (go xs 0))

    """
  bo = """
    (define (len l) (loop l 0))
    (define (loop l k)
      (if (null? l) k (loop (cdr l) (+ 1 k))))
    (display (+ 1 (len '(a))))

    """
  cy = """
    (define (len l) (loop 0 l))
    (define (loop k l)
      (if (null? l) k (loop (+ 1 k) (cdr l))))

    """
  class: List<File> = [("ann.scm", ann), ("bo.scm", bo), ("cy.scm", cy)]
  remarks = "ann.scm: Correct.\nann.scm:2:33: add1 says this in one word.\n"
  expect run_remarks(remarks, class, "--for len") == CommandResult {
    stdout: """
      ann.scm:3:1-3:27: Correct.
          (define (len xs) (go xs 0))
      ann.scm:2:33-2:39: add1 says this in one word.
          (+ n 1)
      bo.scm:1:1-1:27: Correct.
          (define (len l) (loop l 0))
      bo.scm:3:33-3:39: add1 says this in one word.
          (+ 1 k)
      cy.scm:3:25-3:31: add1 says this in one word.
          (+ 1 k)

      """,
  }
}
