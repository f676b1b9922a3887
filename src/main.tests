// These tests run the real main on a simulated machine.
import random { Rng }
import server/scenarios { CommandResult, run_command, write_file }
import ./model

fn with_tool(scene: fn()) {
  scenarios.run(
    main,
    autostart: false,
    files: [
      ("ann", "(define (f xs)\n  (g (car xs)))\n"),
      ("bo", "; mine\r\n(define (f ys) (g (car\r\n  ys)))"),
      ("cy", "(define (f n zs)\n  (let ((m 1))\n    (+ (car zs) (car n) (car top))))"),
      ("di", "(define (f xs) xs)"),
      ("broken", "(define (f xs)\n  (let ((y)) (car xs)))"),
    ],
    scene,
  )
}

// Groups these programs, as the files a.scm, b.scm and so on.
fn run_groups(programs: [Str], options: Str = "") -> CommandResult {
  var command = "groups {options}"
  for at, program in programs {
    name = "{Char(u8('a' + at))}.scm"
    write_file(name, program)
    command.add(" {name}")
  }

  run_command(command)
}

test "a file that's named twice counts once" with scenarios {
  with_tool(() => {
    expect run_command("groups ann bo ann") == run_command("groups ann bo")
  })
}

test "it needs a command and a file" with scenarios {
  with_tool(() => {
    expect run_command("").exit_code == 2
    expect run_command("groups").exit_code == 2
    expect run_command("--help").stdout.contains("usage")
  })
}

// With so few approaches and students, groups often tie and files are often named twice.
type Approach = u8 where it < 3
type Work = original(Approach) | renamed(Approach) | broken(Approach) | missing
type Student = u8 where it < 6
type Roll = List<Student> where 1 <= it.size <= 10

data Accepted { name: Text, approach: Approach }

// Writes the students' files, and returns those that should be read and the names of the rest.
fn hand_in(
  programs: [model.Program],
  works: [Work],
  roll: [Student],
) -> (List<Accepted>, List<Text>) {
  var accepted = List<Accepted>(), left_out = List<Text>()
  for student in roll {
    name = "s{student}"
    match works[student] {
      :original(approach) => {
        write_file(name, programs[approach].text)
        accepted.push_unique(Accepted { name, approach })
      }
      :renamed(approach) => {
        write_file(name, programs[approach].renamed)
        accepted.push_unique(Accepted { name, approach })
      }
      :broken(approach) => {
        write_file(name, "{programs[approach].text} (lambda)")
        left_out.push_unique(name)
      }
      :missing => left_out.push_unique(name)
    }
  }

  (accepted, left_out)
}

// What should be printed for these groups, which have at most six members each.
fn listing_of(groups: [List<Text>]) -> Text {
  var listed = List<Text>()
  for size in reverse 1..7 {
    for names in groups {
      if names.size != size { continue }
      heading = "Group {listed.size + 1}: {size.with_noun("submission", "submissions")}"
      listed.push("\n{heading}\n  {names.join("\n  ")}\n")
    }
  }

  "{groups.sum(names => names.size).with_noun("submission", "submissions")} in "
    + "{groups.size.with_noun("group", "groups")}\n{listed.join("")}"
}

test "everyone is printed in the group that the model gives, or reported" (
  seed: u32,
  works: [Work; 6],
  roll: Roll,
) with scenarios {
  programs = List.filled_by(3, approach => model.program(Int(seed) * 3 + approach, 2))
  with_tool(() => {
    (accepted, left_out) = hand_in(programs, works, roll)
    var groups = Map<Text, List<Text>>()
    for one in accepted {
      groups.get_or_insert(programs[one.approach].parts[0].meaning, []).push(one.name)
    }

    result = run_command("groups {roll.map(student => "s{student}").join(" ")}")
    expect result.stdout == listing_of(groups.values())
    expect result.exit_code == if left_out.is_empty() { 0 } else { 1 }
    expect result.stderr.lines().map(line => "{line.trim_prefix("shapes: left out ").cut(':').0}")
      == left_out
  })
}

test "--for needs a name, which may be any that a program can define" with scenarios {
  with_tool(() => {
    expect run_command("groups ann --for").exit_code == 2

    name = each("->list", "-", "μ")
    expect run_groups(["(define {name} 1)"], "--for {name}")
      == CommandResult { stdout: "1 submission in 1 group\n\nGroup 1: 1 submission\n  a.scm\n" }
  })
}

// `warnings` has how the warning for each student who's left out should begin and end.
data DrawnClass {
  options: Text,
  accepted: Map<Text, model.Program> = Map(),
  warnings: List<(Text, Text)> = [],
}

const drawn_students = "s0 s1 s2 s3 s4 s5"

// Everyone starts from the same forms, and shuffles them. Some rewrite one, or swap two names.
fn hand_in_solutions(edit rng: Rng) -> DrawnClass {
  asked = List.filled_by(1 + rng.below(3), _ => model.globals[rng.below(model.globals.size)])
  var class = DrawnClass { options: asked.map(name => "--for {name}").join(" ") }
  original = model.draw_forms(edit rng)
  for student in drawn_students.words() {
    var forms = copy original
    (one, other) = (rng.below(forms.size), rng.below(forms.size))
    if rng.chance(0.3) { forms[one].seed = rng.below(1 << 30) }
    if rng.chance(0.2) {
      (forms[one].name, forms[other].name) = (original[other].name, original[one].name)
    }

    rng.shuffle(edit forms)

    match model.solution(forms, asked) {
      :accepted(program, _) => {
        write_file(student, program.text)
        class.accepted[student] = program
      }
      :refused(text, warning_end) => {
        write_file(student, text)
        class.warnings.push(("shapes: left out {student}:", warning_end))
      }
    }
  }

  class
}

fn expect_warnings(result: CommandResult, warnings: [(Text, Text)]) {
  expect result.exit_code == if warnings.is_empty() { 0 } else { 1 }
  expect result.stderr.lines().size == warnings.size
  for at, line in result.stderr.lines() {
    expect line.starts_with(warnings[at].0) and line.ends_with(warnings[at].1)
  }
}

test "with --for, everyone is in the group that the model gives, or is reported" (seed: u32)
    with scenarios {
  with_tool(() => {
    var rng = random.new(seed), groups = Map<Text, List<Text>>()
    class = hand_in_solutions(edit rng)
    for name, program in class.accepted {
      groups.get_or_insert(program.parts[0].meaning, []).push(name)
      if rng.chance(0.5) { write_file(name, program.renamed) }
      if rng.chance(0.3) { write_file(name, program.moved) }
    }

    result = run_command("groups {class.options} {drawn_students}")
    expect result.stdout == listing_of(groups.values())
    expect_warnings(result, class.warnings)
  })
}

test "with --for, remarks reach just the places that the model gives, in order" (seed: u32)
    with scenarios {
  with_tool(() => {
    var rng = random.new(seed)
    class = hand_in_solutions(edit rng)
    var notes = "", warnings = copy class.warnings, by_meaning = Map<Text, List<Text>>()
    for number, name in class.accepted.keys().flat_map(name => [name, name, name]) {
      parts = class.accepted[name].parts
      start = parts[1 + rng.below(parts.size - 1)].span.cut('-').0
      is_whole = rng.chance(0.15)
      notes.add(if is_whole { "{name}: R{number}\n" } else { "{name}:{start}: R{number}\n" })

      there = parts[1..].filter(part => part.span.starts_with("{start}-"))
      meaning = if is_whole { parts[0].meaning } else { there[0].meaning }
      prefix = "shapes: left out notes:{number + 1}: "
      if meaning == model.outside {
        warnings.push(("{prefix}that's outside the answer", ""))
      } else if meaning is "outer0 " | "binds:outer0 " {
        warnings.push(("{prefix}that's a local variable by itself, or a helper's name", ""))
      } else {
        by_meaning.get_or_insert(meaning, []).push("R{number}")
      }
    }

    var expected = List<Text>()
    for name, program in class.accepted {
      for part in program.parts {
        remarks = by_meaning.get(part.meaning) else continue
        for remark in remarks { expected.push("{name}:{part.span}: {remark}") }
      }
    }

    write_file("notes", notes)
    result = run_command("remarks {class.options} notes {drawn_students}")
    expect result.stdout.lines().filter(line => not line.starts_with(" ")).join("\n")
      == expected.join("\n")
    expect_warnings(result, warnings)
  })
}
