import ./model
import ./occurrences { occurrences_in }

fn class_of(files: [(Str, Str)], asked: [Text] = []) -> Classroom {
  var class = Classroom.new(asked)
  for (name, text) in files { class.add(name, text) }
  class
}

// Returns each place that a remark is copied to.
fn copies(class: Classroom, line: Str) -> List<Text> {
  var remarks = Remarks.new(), places = List<Text>()
  remarks.add_line(class, line)
  for submission in class.submissions {
    for found in occurrences_in(submission, remarks) {
      start = "{found.start.line}:{found.start.column}"
      places.push("{submission.name}:{start}-{found.end.line}:{found.end.column - 1}")
    }
  }

  places
}

test "a remark is about a whole file, the first fragment on a line, or an exact place" {
  class = class_of([("a", "(f\n  (g 1) 2)"), ("b", "(f (g 1) 2) 3")])
  expect copies(class, "a: why?") == ["a:1:1-2:10"]
  expect copies(class, "a:1: why?") == ["a:1:1-2:10", "b:1:1-1:11"]
  expect copies(class, "a:2: why: 1?") == ["a:2:3-2:7", "b:1:4-1:8"]
  expect copies(class, "a:2:9: why?") == ["a:2:9-2:9", "b:1:10-1:10"]
}

test "a remark that can't be placed is refused, and not moved to something nearby" {
  class = class_of([("a", "(lambda (x)\n\n  (car x))")])
  for line in ["a", "a:1:", "a:1: ", "a:1 why?"] {
    expect copies(class, line) fails Problem.malformed
  }

  for place in ["0", "2", "4", "1:0", "1:3", "3:1", "3:9", "3:99"] {
    expect copies(class, "a:{place}: why?") fails Problem.no_fragment
  }

  expect copies(class, each("a:1:10: why?", "a:3:8: why?")) fails Problem.lone_variable
}

test "a remark on a list that lacks its quote mark isn't copied to lists that are right" {
  class = class_of([("a", "(f () (1 2))"), ("b", "(f '() '(1 2) (lambda () 1) (let () 2))")])
  expect copies(class, "a:1:4: Quote it.") == ["a:1:4-1:5"]
  expect copies(class, "a:1:7: Quote it.") == ["a:1:7-1:11"]
}

test "a function's heading isn't taken for a call or for a lambda's parameters" {
  class = class_of([("a", "(main)\n(lambda (a b) 1)"), ("b", "(define (main) (define (g x) 1) g)")])
  expect copies(class, "a:1: Don't call it.") == ["a:1:1-1:6"]
  expect copies(class, "a:2:9: Why two?") == ["a:2:9-2:13"]
}

test "a line's first fragment is its place, even if only a later one is in the answer" {
  class = class_of([("a", "1 (define f 1)\n(define g f)")], ["f"])
  for place in ["1", "1:1", "2", "2:11"] {
    expect copies(class, "a:{place}: why?") fails Problem.outside_answer
  }

  expect copies(class, "a:1:2: why?") fails Problem.no_fragment
  expect copies(class, "a:1:13: why?") == ["a:1:13-1:13"]
}

test "a remark can be about a name that's asked for, but not about a helper's" {
  class = class_of([("a", "(define f (g f))\n(define g 1)")], ["f"])
  expect copies(class, "a:1:9: why?") == ["a:1:9-1:9", "a:1:14-1:14"]
  expect copies(class, each("a:1:12: why?", "a:2:9: why?")) fails Problem.lone_name
}

test "a helper matches a local that's bound before the others, and not a built-in" {
  class = class_of(
    [
      ("a", "(define (f x) (length x))\n(define length 1)"),
      ("b", "(define (f g x) (g x) (x g))"),
      ("c", "(define (f x) (length x))"),
    ],
    ["f"],
  )
  expect copies(class, "a:1:15: why?") == ["a:1:15-1:24", "b:1:17-1:21"]
}

test "a remark is copied to just the places that the model gives" (seed: u32, choice: u16) {
  programs = List.filled_by(5, student => model.program(Int(seed) * 5 + student, 3))
  var class = Classroom.new()
  for student, program in programs { class.add("s{student}", program.text) }

  chosen = programs[0].pick_part(choice)
  line = "s0:{chosen.start()}: why?"
  if chosen.is_lone_name() {
    expect copies(class, line) fails Problem.lone_variable
    return
  }

  var expected = List<Text>()
  for student, program in programs {
    for part in program.parts {
      if part.meaning == chosen.meaning { expected.push("s{student}:{part.span}") }
    }
  }

  expect copies(class, line) == expected
}
