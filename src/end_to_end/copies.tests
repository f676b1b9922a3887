// Where a remark is copied to, and what each copy says.
import server/scenarios { CommandResult }
import ./tool { File, left_out, run_remarks }

with scenarios

const ann: File = ("ann", "(define (f xs)\n  (g (car xs)))\n")
const bo: File = ("bo", "; mine\r\n(define (f ys) (g (car\r\n  ys)))")

test "a remark is copied to each student's own lines and words" {
  class: List<File> = [
    ann,
    bo,
    ("cy", "(define (f n zs)\n  (let ((m 1))\n    (+ (car zs) (car n) (car top))))"),
    ("di", "(define (f xs) xs)"),
  ]
  remarks = "\u{feff}# Week 1\r\n\r\nann:2:6: Is it empty?\r\nbo: Good.\r\n"
  expect run_remarks(remarks, class) == CommandResult {
    stdout: """
      ann:1:1-2:15: Good.
          (define (f xs) ...
      ann:2:6-2:13: Is it empty?
          (car xs)
      bo:2:1-3:7: Good.
          (define (f ys) (g (car ...
      bo:2:19-3:5: Is it empty?
          (car ...
      cy:3:8-3:15: Is it empty?
          (car zs)
      cy:3:17-3:23: Is it empty?
          (car n)

      """,
  }
}

test "a remark follows a do's step into a case, and passes over its labels" {
  class: List<File> = [
    ("a.scm", "(red)\n(define (f n)\n  (do ((i 0 (+ i 1))) ((= i n) i)))\n"),
    ("b.scm", "(define (g c k)\n  (case c\n    ((red) (red))\n    (else (+ k 1))))\n"),
  ]
  expect run_remarks("a.scm:1:1: Don't call it.\na.scm:3:13: Use add1.\n", class) == CommandResult {
    stdout: """
      a.scm:1:1-1:5: Don't call it.
          (red)
      a.scm:3:13-3:19: Use add1.
          (+ i 1)
      b.scm:3:12-3:16: Don't call it.
          (red)
      b.scm:4:11-4:17: Use add1.
          (+ k 1)

      """,
  }
}

test "a fragment can have several remarks, but gets each only once" {
  remarks = "ann:2:6: One.\nbo:2:19: Two.\nbo:2:19: One.\n"
  expect run_remarks(remarks, [ann, bo]) == CommandResult {
    stdout: """
      ann:2:6-2:13: One.
          (car xs)
      ann:2:6-2:13: Two.
          (car xs)
      bo:2:19-3:5: One.
          (car ...
      bo:2:19-3:5: Two.
          (car ...

      """,
  }
}

test "a remark reaches locals that are bound in the same order, but can't be about just one" {
  class: List<File> = [
    ("a.scm", "(define (f a b) (- a b))\n"),
    ("b.scm", "(define (g x y z) (list (- y x) (- x z) (- x x)))\n"),
  ]
  remarks = """
    a.scm:1:17: One.
    b.scm:1:33: Two.
    b.scm:1:33: One.
    a.scm:1:20: Rename it.
    a.scm:1:17 Three.

    """
  expect run_remarks(remarks, class) == CommandResult {
    exit_code: 1,
    stdout: """
      a.scm:1:17-1:23: One.
          (- a b)
      a.scm:1:17-1:23: Two.
          (- a b)
      b.scm:1:33-1:39: One.
          (- x z)
      b.scm:1:33-1:39: Two.
          (- x z)

      """,
    stderr: left_out([
      "r.txt:4: that's a local variable by itself, which would match every other one",
      "r.txt:5: expected FILE:LINE:COLUMN: REMARK, FILE:LINE: REMARK or FILE: REMARK",
    ]),
  }
}

test "a call, a clause and a quotation that look alike each get just their own remarks" {
  class: List<File> = [
    ("a.scm", "(lambda (g) (g 0))\n"),
    ("b.scm", "(lambda (h)\n  (let ((k 0))\n    (cond (h 0) (else (list '(h 0) (k 0))))))\n"),
  ]
  remarks = "a.scm:1:13: A call.\nb.scm:3:11: A clause.\nb.scm:3:29: A quotation.\n"
  expect run_remarks(remarks, class) == CommandResult {
    stdout: """
      a.scm:1:13-1:17: A call.
          (g 0)
      b.scm:3:11-3:15: A clause.
          (h 0)
      b.scm:3:29-3:34: A quotation.
          '(h 0)
      b.scm:3:36-3:40: A call.
          (k 0)

      """,
  }
}

test "blanks around a remark and after a line of code aren't printed" {
  expect run_remarks(" ed:   Hm. ", [("ed", "(f \t\n 1)")]).stdout
    == "ed:1:1-2:3: Hm.\n    (f ...\n"
}

test "a # or a colon inside a remark is one of its words" {
  remarks = "a.scm:1: Just return the test, not #t or #f.\na.scm:1:15: Hint: use null?\n"
  result = run_remarks(remarks, [("a.scm", "(define (e l) (if (= (length l) 0) #t #f))\n")])
  expect result == CommandResult {
    stdout: """
      a.scm:1:1-1:42: Just return the test, not #t or #f.
          (define (e l) (if (= (length l) 0) #t #f))
      a.scm:1:15-1:41: Hint: use null?
          (if (= (length l) 0) #t #f)

      """,
  }
}

// Most of these mean something elsewhere, in a remarks file or in a program.
const remark_pieces: List<Text> = [
  "#",
  " #t",
  ": ",
  ":",
  "ed:1: ",
  "1",
  " ",
  ";",
  "\"",
  "\\",
  "(",
  "'",
  "\{}",
  "%s",
  "λ",
  "\u{feff}",
  "\u{200f}",
  "\u{2067}",
  "Why?",
]

type Pieces = List<u8> where it.size <= 12

test "every copy of a remark has all of its words" (drawn: [Pieces; 3], has_mark: Bool) {
  remarks = drawn.map(pieces => {
    words = pieces.map(piece => "{remark_pieces[Int(piece) % remark_pieces.size]}").join("")
    if words.is_blank() { "Hm." } else { "{words.trim()}" }
  })

  mark = if has_mark { "\u{feff}" } else { "" }
  written = "{mark}ed: {remarks[0]}\ned:1: {remarks[1]}\ned:1:4: {remarks[2]}"
  copies = ["ed", "flo"].map(name => {
    "{name}:1:1-1:5: {remarks[0]}\n    (f 1)\n"
      + "{name}:1:1-1:5: {remarks[1]}\n    (f 1)\n"
      + "{name}:1:4-1:4: {remarks[2]}\n    1\n"
  })

  expect run_remarks(written, [("ed", "(f 1)"), ("flo", "(f 1)")])
    == CommandResult { stdout: copies.join("") }
}
