// Byte-order marks, control characters and direction marks, wherever they can turn up.
import server/scenarios { CommandResult }
import ./tool { File, bad_let, left_out, listing, run_groups, run_remarks }

with scenarios

// One program, with no byte-order mark, with one below a heading, and with two at its start.
const marked_class: List<File> = [
  ("a.scm", "(define (f x) (car x))\n"),
  ("b.scm", "; Bo\n\u{feff}(define (f x) (car x))\n"),
  ("c.scm", "\u{feff}\u{feff}(define (f x) (car x))\n"),
]

const copies_despite_marks = """
  a.scm:1:1-1:22: Correct.
      (define (f x) (car x))
  a.scm:1:15-1:21: Is it empty?
      (car x)
  b.scm:2:1-2:22: Correct.
      (define (f x) (car x))
  b.scm:2:15-2:21: Is it empty?
      (car x)
  c.scm:1:1-1:22: Correct.
      (define (f x) (car x))
  c.scm:1:15-1:21: Is it empty?
      (car x)

  """

test "a byte-order mark at a submission's start or further down keeps its remarks and columns" {
  remarks = "a.scm: Correct.\nb.scm:2:15: Is it empty?\n"
  expect run_remarks(remarks, marked_class, each("", "--for f"))
    == CommandResult { stdout: copies_despite_marks }
}

test "a byte-order mark separates words, but is part of a string" {
  class: List<File> = [
    ("a", "(define (f x) (g x \"ab\"))\n"),
    ("b", "(define (f y)\u{feff}(g\u{feff}y \"ab\"\u{feff}))\n\u{feff}"),
    ("c", "(define (f x) (g x \"a\u{feff}b\"))\n"),
    ("d", "\u{feff}\n\u{feff}"),
    ("e", "(f \"\u{feff}\" \u{feff}(let))"),
  ]
  expect run_groups(class, each("", "--for f")) == CommandResult {
    exit_code: 1,
    stdout: listing([["a", "b"], ["c"]]),
    stderr: left_out(["d:1:1: there's no code in the file", "e:1:7: {bad_let}"]),
  }
}

// A tool that adds a mark without looking leaves two.
test "the first remark isn't lost to a byte-order mark, or to two" {
  class: List<File> = [("a.scm", "(lambda (x) (car x))\n"), ("b.scm", "(lambda (y)\n  (car y))\n")]
  remarks = "\u{feff}".repeat(each(1, 2)) + "a.scm:1:13: Is it empty?\n"
  expect run_remarks(remarks, class) == CommandResult {
    stdout: """
      a.scm:1:13-1:19: Is it empty?
          (car x)
      b.scm:2:3-2:9: Is it empty?
          (car y)

      """,
  }
}

test "remarks files that were saved with byte-order marks can be joined" {
  remarks = """
    \u{feff}a.scm: Correct.
    \u{feff}b.scm:2:15: Is it empty?
    \u{feff}\u{feff}# More to come
    \u{feff}

    """
  expect run_remarks(remarks, marked_class, each("", "--for f"))
    == CommandResult { stdout: copies_despite_marks }
}

const kinds_of_line: List<Text> = [
  "di: One.", " di:1:15: Two.", "", " ", "# di: Three.", "di:9: Four.", "gone: Five.", "Six.",
]

type MarkedLines = List<(u8, u8)> where it.size <= 8

test "byte-order marks at the start of any lines of remarks change nothing" (drawn: MarkedLines) {
  var plain = "", marked = ""
  ending = each("\n", "\r\n", "\r")
  for (kind, marks) in drawn {
    line = kinds_of_line[Int(kind) % kinds_of_line.size] + ending
    plain.add(line)
    marked.add("\u{feff}".repeat(marks % 5) + line)
  }

  di: File = ("di", "(define (f xs) xs)")
  expect run_remarks(marked, [di]) == run_remarks(plain, [di])
}

test "control characters in a student's code don't reach the terminal" {
  expect run_remarks("ed:1: Hm.", [("ed", "\u{feff}(f\t\"\x1b[2J\")")]).stdout
    == "ed:1:1-1:10: Hm.\n    (f \"\u{fffd}[2J\")\n"
}

test "control characters in a file's name don't reach the terminal" {
  sound: File = ("e\x1bd", "1")
  expect run_groups([sound, ("f\x1bi", "(")]) == CommandResult {
    exit_code: 1,
    stdout: listing([["e\u{fffd}d"]]),
    stderr: left_out(["f\u{fffd}i:1:1: this bracket is never closed"]),
  }

  expect run_remarks("e\x1bd: Hm.", [sound]).stdout == "e\u{fffd}d:1:1-1:1: Hm.\n    1\n"
}

test "in code and in a remark, a tab is printed as a space and other controls are replaced" {
  submission: File = ("a.scm", "(f\t\"\x1b[2J\u{2028}\" \t\n 1)\n")
  expect run_remarks(" a.scm:   Tab\there, bell\x07 there. \n", [submission]) == CommandResult {
    stdout: """
      a.scm:1:1-2:3: Tab here, bell\u{fffd} there.
          (f "\u{fffd}[2J\u{fffd}" ...

      """,
  }
}

test "a remark keeps its direction marks, though a student's code doesn't" {
  words = "\u{5d4}\u{5e9}\u{5ea}\u{5de}\u{5e9}\u{5d5} \u{5d1}\u{200e}null?\u{200e}\u{200f}, "
    + "\u{2066}(car x)\u{2069}"
  result = run_remarks("a.scm: {words} \x1b[0m\n", [("a.scm", "(null? \"\u{202e}x\")\n")])
  expect result
    == CommandResult { stdout: "a.scm:1:1-1:12: {words} \u{fffd}[0m\n    (null? \"\u{fffd}x\")\n" }
}
