// Which programs share a group, and how the groups are listed.
import server/scenarios { CommandResult }
import ./tool { left_out, listing, run_groups }

with scenarios

// This is written out in full, since the other tests rely on `listing` to lay out the same text.
test "the largest group is first, and ties keep their order" {
  result = run_groups([
    ("di", "(define (f xs) xs)"),
    ("ann", "(define (f xs)\n  (g (car xs)))\n"),
    ("cy", "(define (f n zs)\n  (let ((m 1))\n    (+ (car zs) (car n) (car top))))"),
    ("bo", "; mine\r\n(define (f ys) (g (car\r\n  ys)))"),
  ])
  expect result == CommandResult {
    stdout: """
      4 submissions in 3 groups

      Group 1: 2 submissions
        ann
        bo

      Group 2: 1 submission
        di

      Group 3: 1 submission
        cy

      """,
  }
}

test "a case's label isn't taken for a local that's spelled like it" {
  result = run_groups([
    ("a", "(define (f a x) (case x ((a) 1) (else 2)))\n"),
    ("b", "(define (f b x) (case x ((b) 1) (else 2)))\n"),
    ("c", "(define (f z y) (case y [(a) 1] [else 2]))\n"),
  ])
  expect result == CommandResult { stdout: listing([["a", "c"], ["b"]]) }
}

test "renaming a do loop's variables doesn't change the group" {
  result = run_groups([
    ("a", "(define (f n) (do ((i 0 (+ i 1))) ((= i n) i)))\n"),
    ("b", "(define (f m) (do ((j 0 (+ j 1))) ((= j m) j)))\n"),
    ("c", "(define (f n) (do ((n n (- n 1)) (s 1)) ((= n 0)) (display s)))\n"),
    ("d", "(define (f n) (do ((k n (- k 1)) (t 1)) ((= k 0)) (display t)))\n"),
    ("e", "(define (f n) (do ((k n (- k 1)) (t 1)) ((= n 0)) (display t)))\n"),
  ])
  expect result == CommandResult { stdout: listing([["a", "b"], ["c", "d"], ["e"]]) }
}

test "λ is lambda, and letrec* binds as letrec does but is another word" {
  result = run_groups([
    ("a", "(map (λ (x) (* x x)) xs)\n"),
    ("b", "(map (lambda (y) (* y y)) xs)\n"),
    ("c", "(map (lambda (λ) (* λ λ)) xs)\n"),
    ("d", "(letrec* ((a (g b)) (b 1)) a)\n"),
    ("e", "(letrec* ((p (g q)) (q 1)) p)\n"),
    ("f", "(letrec ((a (g b)) (b 1)) a)\n"),
  ])
  expect result == CommandResult { stdout: listing([["a", "b", "c"], ["d", "e"], ["f"]]) }
}

test "each kind of let has its own scope, and only let* may repeat a name" {
  result = run_groups([
    ("a", "(define (f x) (let ((x 1) (y x)) y))\n"),
    ("b", "(define (f p) (let ((q 1) (r p)) r))\n"),
    ("c", "(define (f x) (let* ((x 1) (x x)) x))\n"),
    ("d", "(define (f p) (let* ((q 1) (r q)) r))\n"),
    ("e", "(define (f x) (let go ((go x)) go))\n"),
    ("f", "(define (f p) (let loop ((n p)) n))\n"),
    ("g", "(define (f p) (let loop ((n p)) loop))\n"),
    ("h", "(define (f x) (let ((y 1) (y 2)) y))\n"),
  ])
  expect result == CommandResult {
    exit_code: 1,
    stdout: listing([["a", "b"], ["c", "d"], ["e", "f"], ["g"]]),
    stderr: left_out(["h:1:28: this name is bound twice in one place"]),
  }
}
