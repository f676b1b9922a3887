// These tests run the real main on a simulated machine.
import random { Rng }
import server/scenarios { CommandResult, run_command, write_file }
import ./model

fn with_tool(scene: fn()) {
  scenarios.run(
    main,
    autostart: false,
    files: [
      ("ann", "(define (f xs)\n  (g (car xs)))\n"),
      ("bo", "; mine\r\n(define (f ys) (g (car\r\n  ys)))"),
      ("cy", "(define (f n zs)\n  (let ((m 1))\n    (+ (car zs) (car n) (car top))))"),
      ("di", "(define (f xs) xs)"),
      ("broken", "(define (f xs)\n  (let ((y)) (car xs)))"),
    ],
    scene,
  )
}

// Groups these programs, as the files a.scm, b.scm and so on.
fn run_groups(programs: [Str], options: Str = "") -> CommandResult {
  var command = "groups {options}"
  for at, program in programs {
    name = "{Char(u8('a' + at))}.scm"
    write_file(name, program)
    command.add(" {name}")
  }

  run_command(command)
}

test "a file that's named twice counts once" with scenarios {
  with_tool(() => {
    expect run_command("groups ann bo ann") == run_command("groups ann bo")
  })
}

test "a byte-order mark isn't code" with scenarios {
  with_tool(() => {
    write_file("ed", "\u{feff}(define (f x) x)")
    expect run_command("groups di ed").stdout.starts_with("2 submissions in 1 group\n")
  })
}

test "a byte-order mark further down keeps a submission's remarks and columns" with scenarios {
  with_tool(() => {
    write_marked_submissions()
    write_file("r.txt", "a.scm: Correct.\nb.scm:2:15: Is it empty?\n")
    expect run_command("remarks {each("", "--for f")} r.txt a.scm b.scm c.scm")
      == CommandResult { stdout: copies_despite_marks }
  })
}

fn write_marked_submissions() {
  write_file("a.scm", "(define (f x) (car x))\n")
  write_file("b.scm", "; Bo\n\u{feff}(define (f x) (car x))\n")
  write_file("c.scm", "\u{feff}\u{feff}(define (f x) (car x))\n")
}

const copies_despite_marks = """
  a.scm:1:1-1:22: Correct.
      (define (f x) (car x))
  a.scm:1:15-1:21: Is it empty?
      (car x)
  b.scm:2:1-2:22: Correct.
      (define (f x) (car x))
  b.scm:2:15-2:21: Is it empty?
      (car x)
  c.scm:1:1-1:22: Correct.
      (define (f x) (car x))
  c.scm:1:15-1:21: Is it empty?
      (car x)

  """

test "a byte-order mark separates words, but is part of a string" with scenarios {
  with_tool(() => {
    programs: List<Str> = [
      "(define (f x) (g x \"ab\"))\n",
      "(define (f y)\u{feff}(g\u{feff}y \"ab\"\u{feff}))\n\u{feff}",
      "(define (f x) (g x \"a\u{feff}b\"))\n",
      "\u{feff}\n\u{feff}",
      "(f \"\u{feff}\" \u{feff}(let))",
    ]
    expect run_groups(programs, each("", "--for f")) == CommandResult {
      exit_code: 1,
      stdout: "3 submissions in 2 groups\n\nGroup 1: 2 submissions\n  a.scm\n  b.scm\n"
        + "\nGroup 2: 1 submission\n  c.scm\n",
      stderr: "shapes: left out d.scm:1:1: there's no code in the file\n"
        + "shapes: left out e.scm:1:7: expected a list of bindings, each as (NAME VALUE), "
        + "and then a body\n",
    }
  })
}

// A tool that adds a mark without looking leaves two.
test "the first remark isn't lost to a byte-order mark, or to two" with scenarios {
  with_tool(() => {
    write_file("a.scm", "(lambda (x) (car x))\n")
    write_file("b.scm", "(lambda (y)\n  (car y))\n")
    write_file("r.txt", "\u{feff}".repeat(each(1, 2)) + "a.scm:1:13: Is it empty?\n")
    expect run_command("remarks r.txt a.scm b.scm") == CommandResult {
      stdout: "a.scm:1:13-1:19: Is it empty?\n    (car x)\nb.scm:2:3-2:9: Is it empty?\n    (car y)\n",
    }
  })
}

test "remarks files that were saved with byte-order marks can be joined" with scenarios {
  with_tool(() => {
    write_marked_submissions()
    write_file(
      "r.txt",
      "\u{feff}a.scm: Correct.\n\u{feff}b.scm:2:15: Is it empty?\n"
        + "\u{feff}\u{feff}# More to come\n\u{feff}\n",
    )
    expect run_command("remarks {each("", "--for f")} r.txt a.scm b.scm c.scm")
      == CommandResult { stdout: copies_despite_marks }
  })
}

const kinds_of_line: List<Text> = [
  "di: One.", " di:1:15: Two.", "", " ", "# di: Three.", "di:9: Four.", "gone: Five.", "Six.",
]

type MarkedLines = List<(u8, u8)> where it.size <= 8

test "byte-order marks at the start of any lines of remarks change nothing" (drawn: MarkedLines)
    with scenarios {
  var plain = "", marked = ""
  ending = each("\n", "\r\n", "\r")
  for (kind, marks) in drawn {
    line = kinds_of_line[Int(kind) % kinds_of_line.size] + ending
    plain.add(line)
    marked.add("\u{feff}".repeat(marks % 5) + line)
  }

  with_tool(() => {
    write_file("notes", plain)
    expected = run_command("remarks notes di")
    write_file("notes", marked)
    expect run_command("remarks notes di") == expected
  })
}

test "a student's control characters don't reach the terminal" with scenarios {
  with_tool(() => {
    write_file("ed", "\u{feff}(f\t\"\x1b[2J\")")
    write_file("notes", "ed:1: Hm.")
    expect run_command("remarks notes ed").stdout == "ed:1:1-1:10: Hm.\n    (f \"\u{fffd}[2J\")\n"
  })
}

test "nor do those in a file's name" with scenarios {
  with_tool(() => {
    write_file("e\x1bd", "1")
    write_file("f\x1bi", "(")
    write_file("notes", "e\x1bd: Hm.")
    expect run_command("groups e\x1bd f\x1bi") == CommandResult {
      exit_code: 1,
      stdout: "1 submission in 1 group\n\nGroup 1: 1 submission\n  e\u{fffd}d\n",
      stderr: "shapes: left out f\u{fffd}i:1:1: this bracket is never closed\n",
    }

    expect run_command("remarks notes e\x1bd").stdout == "e\u{fffd}d:1:1-1:1: Hm.\n    1\n"
  })
}

test "a remark keeps its direction marks, though a student's code doesn't" with scenarios {
  with_tool(() => {
    words = "\u{5d4}\u{5e9}\u{5ea}\u{5de}\u{5e9}\u{5d5} \u{5d1}\u{200e}null?\u{200e}\u{200f}, "
      + "\u{2066}(car x)\u{2069}"
    write_file("a.scm", "(null? \"\u{202e}x\")\n")
    write_file("r.txt", "a.scm: {words} \x1b[0m\n")
    expect run_command("remarks r.txt a.scm") == CommandResult {
      stdout: "a.scm:1:1-1:12: {words} \u{fffd}[0m\n    (null? \"\u{fffd}x\")\n",
    }
  })
}

test "it needs a command and a file" with scenarios {
  with_tool(() => {
    expect run_command("").exit_code == 2
    expect run_command("groups").exit_code == 2
    expect run_command("--help").stdout.contains("usage")
  })
}

// With so few approaches and students, groups often tie and files are often named twice.
type Approach = u8 where it < 3
type Work = original(Approach) | renamed(Approach) | broken(Approach) | missing
type Student = u8 where it < 6
type Roll = List<Student> where 1 <= it.size <= 10

data Accepted { name: Text, approach: Approach }

// Writes the students' files, and returns those that should be read and the names of the rest.
fn hand_in(
  programs: [model.Program],
  works: [Work],
  roll: [Student],
) -> (List<Accepted>, List<Text>) {
  var accepted = List<Accepted>(), left_out = List<Text>()
  for student in roll {
    name = "s{student}"
    match works[student] {
      :original(approach) => {
        write_file(name, programs[approach].text)
        accepted.push_unique(Accepted { name, approach })
      }
      :renamed(approach) => {
        write_file(name, programs[approach].renamed)
        accepted.push_unique(Accepted { name, approach })
      }
      :broken(approach) => {
        write_file(name, "{programs[approach].text} (lambda)")
        left_out.push_unique(name)
      }
      :missing => left_out.push_unique(name)
    }
  }

  (accepted, left_out)
}

// What should be printed for these groups, which have at most six members each.
fn listing_of(groups: [List<Text>]) -> Text {
  var listed = List<Text>()
  for size in reverse 1..7 {
    for names in groups {
      if names.size != size { continue }
      heading = "Group {listed.size + 1}: {size.with_noun("submission", "submissions")}"
      listed.push("\n{heading}\n  {names.join("\n  ")}\n")
    }
  }

  "{groups.sum(names => names.size).with_noun("submission", "submissions")} in "
    + "{groups.size.with_noun("group", "groups")}\n{listed.join("")}"
}

test "everyone is printed in the group that the model gives, or reported" (
  seed: u32,
  works: [Work; 6],
  roll: Roll,
) with scenarios {
  programs = List.filled_by(3, approach => model.program(Int(seed) * 3 + approach, 2))
  with_tool(() => {
    (accepted, left_out) = hand_in(programs, works, roll)
    var groups = Map<Text, List<Text>>()
    for one in accepted {
      groups.get_or_insert(programs[one.approach].parts[0].meaning, []).push(one.name)
    }

    result = run_command("groups {roll.map(student => "s{student}").join(" ")}")
    expect result.stdout == listing_of(groups.values())
    expect result.exit_code == if left_out.is_empty() { 0 } else { 1 }
    expect result.stderr.lines().map(line => "{line.trim_prefix("shapes: left out ").cut(':').0}")
      == left_out
  })
}

test "--for needs a name, which may be any that a program can define" with scenarios {
  with_tool(() => {
    expect run_command("groups ann --for").exit_code == 2

    name = each("->list", "-", "μ")
    expect run_groups(["(define {name} 1)"], "--for {name}")
      == CommandResult { stdout: "1 submission in 1 group\n\nGroup 1: 1 submission\n  a.scm\n" }
  })
}

// `warnings` has how the warning for each student who's left out should begin and end.
data DrawnClass {
  options: Text,
  accepted: Map<Text, model.Program> = Map(),
  warnings: List<(Text, Text)> = [],
}

const drawn_students = "s0 s1 s2 s3 s4 s5"

// Everyone starts from the same forms, and shuffles them. Some rewrite one, or swap two names.
fn hand_in_solutions(edit rng: Rng) -> DrawnClass {
  asked = List.filled_by(1 + rng.below(3), _ => model.globals[rng.below(model.globals.size)])
  var class = DrawnClass { options: asked.map(name => "--for {name}").join(" ") }
  original = model.draw_forms(edit rng)
  for student in drawn_students.words() {
    var forms = copy original
    (one, other) = (rng.below(forms.size), rng.below(forms.size))
    if rng.chance(0.3) { forms[one].seed = rng.below(1 << 30) }
    if rng.chance(0.2) {
      (forms[one].name, forms[other].name) = (original[other].name, original[one].name)
    }

    rng.shuffle(edit forms)

    match model.solution(forms, asked) {
      :accepted(program, _) => {
        write_file(student, program.text)
        class.accepted[student] = program
      }
      :refused(text, warning_end) => {
        write_file(student, text)
        class.warnings.push(("shapes: left out {student}:", warning_end))
      }
    }
  }

  class
}

fn expect_warnings(result: CommandResult, warnings: [(Text, Text)]) {
  expect result.exit_code == if warnings.is_empty() { 0 } else { 1 }
  expect result.stderr.lines().size == warnings.size
  for at, line in result.stderr.lines() {
    expect line.starts_with(warnings[at].0) and line.ends_with(warnings[at].1)
  }
}

test "with --for, everyone is in the group that the model gives, or is reported" (seed: u32)
    with scenarios {
  with_tool(() => {
    var rng = random.new(seed), groups = Map<Text, List<Text>>()
    class = hand_in_solutions(edit rng)
    for name, program in class.accepted {
      groups.get_or_insert(program.parts[0].meaning, []).push(name)
      if rng.chance(0.5) { write_file(name, program.renamed) }
      if rng.chance(0.3) { write_file(name, program.moved) }
    }

    result = run_command("groups {class.options} {drawn_students}")
    expect result.stdout == listing_of(groups.values())
    expect_warnings(result, class.warnings)
  })
}

test "with --for, remarks reach just the places that the model gives, in order" (seed: u32)
    with scenarios {
  with_tool(() => {
    var rng = random.new(seed)
    class = hand_in_solutions(edit rng)
    var notes = "", warnings = copy class.warnings, by_meaning = Map<Text, List<Text>>()
    for number, name in class.accepted.keys().flat_map(name => [name, name, name]) {
      parts = class.accepted[name].parts
      start = parts[1 + rng.below(parts.size - 1)].span.cut('-').0
      is_whole = rng.chance(0.15)
      notes.add(if is_whole { "{name}: R{number}\n" } else { "{name}:{start}: R{number}\n" })

      there = parts[1..].filter(part => part.span.starts_with("{start}-"))
      meaning = if is_whole { parts[0].meaning } else { there[0].meaning }
      prefix = "shapes: left out notes:{number + 1}: "
      if meaning == model.outside {
        warnings.push(("{prefix}that's outside the answer", ""))
      } else if meaning is "outer0 " | "binds:outer0 " {
        warnings.push(("{prefix}that's a local variable by itself, or a helper's name", ""))
      } else {
        by_meaning.get_or_insert(meaning, []).push("R{number}")
      }
    }

    var expected = List<Text>()
    for name, program in class.accepted {
      for part in program.parts {
        remarks = by_meaning.get(part.meaning) else continue
        for remark in remarks { expected.push("{name}:{part.span}: {remark}") }
      }
    }

    write_file("notes", notes)
    result = run_command("remarks {class.options} notes {drawn_students}")
    expect result.stdout.lines().filter(line => not line.starts_with(" ")).join("\n")
      == expected.join("\n")
    expect_warnings(result, warnings)
  })
}
