// shapes groups [--for NAME]... FILE...
// shapes remarks [--for NAME]... REMARKS FILE...
import cli
import io
import system
import ./answer
import ./classroom { Classroom, Submission }
import ./remarks { Remarks }
import ./remarks_file
import ./report
import ./syntax

// Groups students' programs by their shape, whatever their local variables are named.
type Command =
  | groups(files: Files, Exercise)  // list the groups of equivalent submissions
  // copy each remark to wherever its fragment occurs
  | remarks(remarks: cli.File, files: Files, Exercise)

data Exercise {
  names: List<cli.AnyText>,  // compare just the definition of NAME, and the helpers that it uses
}

Command is cli.Cli
Exercise is cli.Cli { names as "--for NAME" }

fn Exercise.asked(self) -> List<Text> { @names.map(name => name.text()) }

type Files = List<cli.File> where it.size > 0

const some_left_out: u8 = 1
const could_not_start: u8 = 2
const output_lost: u8 = 3

fn warn(message: Str) { Log.line("shapes: {system.unquoted_line(message)}") }

// Returns the submissions that could be read, and the exit code. The others are reported.
fn read_submissions(files: [cli.File], asked: [Text]) -> (Classroom, u8) {
  claim result.0.asked == asked

  // Every file is a submission or is known to be left out, and no name counts twice.
  claim every file in files { has_name(result.0, file.text()) }
  claim result.0.submissions.all_distinct(one => one.name)

  // The exit code says whether any was left out, and each of those has a warning.
  claim result.1 == if result.0.left_out.is_empty() { 0 } else { some_left_out }
  claim if succeeds { warn.calls.size == result.0.left_out.size }

  // Every file that it tries to read ends as a submission or as a warning.
  claim if succeeds {
    io.read.calls.size == result.0.submissions.size + warn.calls.size
  }

  // A submission's text is all that was just read.
  claim before Classroom.add(_, _, given) { last io.read returned contents and contents == given }

  var class = Classroom.new(asked), names = Set<Text>()
  for file in files {
    invariant every name in names { has_name(class, name) }

    if names.has(file.text()) { continue }
    names.add(file.text())

    text = io.read(file.path(), max_bytes: syntax.max_text_bytes) catch error {
      warn("left out {error.unquoted()}")
      class.leave_out(file.text())
      continue
    }

    class.add(file.text(), text) catch error {
      reason = match error {
        syntax.SyntaxError(mistake) => report.syntax_error(file.text(), text, mistake)
        answer.NotDefined(missing) => report.not_defined(file.text(), missing)
      }

      warn("left out {reason}")
      class.leave_out(file.text())
    }
  }

  exit_code = if class.left_out.is_empty() { 0 } else { some_left_out }
  (class, exit_code)
}

spec fn has_name(class: Classroom, name: Str) -> Bool {
  class.left_out.has(name) or any one in class.submissions { one.name == name }
}

fn print_groups(files: [cli.File], asked: [Text]) -> u8 {
  claim if succeeds {
    any read_submissions(given, names) returned outcome {
      identical(given, files)
        and names == asked
        and io.printed() == report.groups(outcome.0).bytes
        and result == outcome.1
    }
  }

  (class, exit_code) = read_submissions(files, asked)
  io.with_stdout(print => print(report.groups(class)))
  exit_code
}

fn print_remarks(source: cli.File, files: [cli.File], asked: [Text]) -> u8 {
  // Everyone who was read gets their feedback.
  claim before print_feedback(submissions, _) {
    last read_submissions(given, names) returned outcome
      and identical(given, files)
      and names == asked
      and submissions == outcome.0.submissions
  }

  claim if succeeds { io.read_text failed _ or print_feedback.calls.size == 1 }

  // A remark that's refused is never passed over with exit code 0.
  claim if succeeds and Remarks.add_line failed _ { result == some_left_out }

  written = io.read_text(source.path()) catch error {
    warn(error.unquoted())
    return could_not_start
  }

  (class, reading_code) = read_submissions(files, asked)
  var attached = Remarks.new(), exit_code = reading_code
  for index, line in remarks_file.split_lines(written) {
    attached.add_line(class, line) catch problem {
      warn("left out {source.text()}:{index + 1}: {problem.message}")
      exit_code = some_left_out
    }
  }

  print_feedback(class.submissions, attached)
  exit_code
}

fn print_feedback(submissions: [Submission], attached: Remarks) {
  claim if succeeds {
    io.printed() == submissions.flat_map(one => report.feedback(one, attached).bytes)
  }

  io.with_stdout(print => {
    for submission in submissions { print(report.feedback(submission, attached)) }
  })
}

fn run(command: Command) -> u8 {
  match command {
    :groups(files, exercise) => print_groups(files, exercise.asked())
    :remarks(source, files, exercise) => print_remarks(source, files, exercise.asked())
  }
}

fn main() -> u8 {
  // A failure that escaped would exit with 1, which says that the rest was printed.
  claim succeeds
  claim if io.with_stdout failed _ { succeeds and result == output_lost }

  command = cli.read<Command>("shapes") catch error { return cli.report(error) }
  run(command) catch error {
    warn(error.unquoted())
    output_lost
  }
}
