// Whole classes that are drawn at random, against what src/model.tests says of them.
import random { Rng }
import server/scenarios { CommandResult }
import /src/model
import ./tool { File, listing, run_tool }

with scenarios

// What was handed in, and what should come of it. `roll` has the names on the command line, which
// may repeat, or have no file.
data DrawnClass {
  options: Text = "",
  roll: List<Text> = [],
  files: Map<Text, Text> = Map(),
  accepted: Map<Text, model.Program> = Map(),
  warnings: List<Warning> = [],
}

// How a warning should begin, after "left out", and how it should end.
data Warning { start: Text, end: Text = "" }

fn DrawnClass.accept(edit self, name: Str, text: Str, program: model.Program) {
  @files[name] = text
  @accepted[name] = program
}

fn DrawnClass.refuse(edit self, name: Str, text: Str?, warning_end: Str) {
  if text is some(written) { @files[name] = written }
  @warnings.push_unique(Warning { start: "{name}:", end: warning_end })
}

// `command` is all that comes before the options and the submissions.
fn DrawnClass.run(self, command: Str) -> CommandResult {
  files: List<File> = @files.map((name, text) => (name, text))
  run_tool("{command} {@options} {@roll.join(" ")}", files)
}

fn expect_warnings(result: CommandResult, warnings: [Warning]) {
  expect result.exit_code == if warnings.is_empty() { 0 } else { 1 }
  expect result.stderr.lines().size == warnings.size
  for at, line in result.stderr.lines() {
    expect line.starts_with("shapes: left out {warnings[at].start}")
    expect line.ends_with(warnings[at].end)
  }
}

fn expect_groups(class: DrawnClass) {
  var by_meaning = Map<Text, List<Text>>()
  for name, program in class.accepted {
    by_meaning.get_or_insert(program.whole().meaning, []).push(name)
  }

  // The program sorts them, so this finds their order another way.
  var largest_first = List<List<Text>>()
  for size in reverse 1..class.accepted.size + 1 {
    largest_first.extend(by_meaning.values().filter(names => names.size == size))
  }

  result = class.run("groups")
  expect result.stdout == listing(largest_first)
  expect_warnings(result, class.warnings)
}

// With so few approaches and students, groups often tie and files are often named twice.
type Approach = u8 where it < 3
type Work = original(Approach) | renamed(Approach) | broken(Approach) | missing
type Student = u8 where it < 6
type Roll = List<Student> where 1 <= it.size <= 10

fn class_of_programs(seed: u32, works: [Work], roll: [Student]) -> DrawnClass {
  programs = List.filled_by(3, approach => model.program(Int(seed) * 3 + approach, 2))
  var class = DrawnClass {}
  for student in roll {
    name = "s{student}"
    class.roll.push(name)
    match works[student] {
      :original(approach) => class.accept(name, programs[approach].text, programs[approach])
      :renamed(approach) => class.accept(name, programs[approach].renamed, programs[approach])
      :broken(approach) => class.refuse(name, "{programs[approach].text} (lambda)", "BODY ...)")
      :missing => class.refuse(name, none, "no such file or folder")
    }
  }

  class
}

// Everyone starts from the same forms, and shuffles them. Some rewrite one, or swap two names.
fn class_of_answers(edit rng: Rng) -> DrawnClass {
  asked = List.filled_by(1 + rng.below(3), _ => model.globals[rng.below(model.globals.size)])
  var class = DrawnClass { options: asked.map(name => "--for {name}").join(" ") }
  original = model.draw_forms(edit rng)
  for student in 0..6 {
    var forms = copy original
    (one, other) = (rng.below(forms.size), rng.below(forms.size))
    if rng.chance(0.3) { forms[one].seed = rng.below(1 << 30) }
    if rng.chance(0.2) {
      (forms[one].name, forms[other].name) = (original[other].name, original[one].name)
    }

    rng.shuffle(edit forms)

    name = "s{student}"
    class.roll.push(name)
    match model.solution(forms, asked) {
      :accepted(program, _) => class.accept(name, program.text, program)
      :refused(text, warning_end) => class.refuse(name, text, warning_end)
    }
  }

  class
}

test "everyone is printed in the group that the model gives, or reported" (
  seed: u32,
  works: [Work; 6],
  roll: Roll,
) {
  expect_groups(class_of_programs(seed, works, roll))
}

test "with --for, everyone is in the group that the model gives, or is reported" (seed: u32) {
  var rng = random.new(seed)
  var class = class_of_answers(edit rng)
  for name, program in class.accepted {
    if rng.chance(0.5) { class.files[name] = program.renamed }
    if rng.chance(0.3) { class.files[name] = program.moved }
  }

  expect_groups(class)
}

test "with --for, remarks reach just the places that the model gives, in order" (seed: u32) {
  var rng = random.new(seed)
  var class = class_of_answers(edit rng)
  var remarks = "", by_meaning = Map<Text, List<Text>>()
  for number, name in class.accepted.keys().flat_map(name => [name, name, name]) {
    program = class.accepted[name]
    is_whole = rng.chance(0.15)
    chosen = if is_whole { program.whole() } else { program.pick_part(rng.below(1 << 30)) }
    location = if is_whole { "{name}" } else { "{name}:{chosen.start()}" }
    remarks.add("{location}: R{number}\n")

    line = "r.txt:{number + 1}"
    if chosen.is_outside_answer() {
      class.warnings.push(Warning { start: "{line}: that's outside the answer" })
    } else if chosen.is_lone_name() {
      class.warnings.push(Warning {
        start: "{line}: that's a local variable by itself, or a helper's name",
      })
    } else {
      by_meaning.get_or_insert(chosen.meaning, []).push("R{number}")
    }
  }

  var expected = List<Text>()
  for name, program in class.accepted {
    for part in program.parts {
      copied = by_meaning.get(part.meaning) else continue
      for remark in copied { expected.push("{name}:{part.span}: {remark}") }
    }
  }

  class.files["r.txt"] = remarks
  result = class.run("remarks r.txt")
  expect result.stdout.lines().filter(line => not line.starts_with(" ")).join("\n")
    == expected.join("\n")
  expect_warnings(result, class.warnings)
}
