// What the command prints. Students choose their files' names and contents, so neither reaches the
// terminal with its control characters.
import printf { replace_control_chars }
import ./classroom { Classroom, Submission }
import ./position { Position }
import ./remarks { Remarks }
import ./syntax { SyntaxError }

pub fn groups(class: Classroom) -> Text {
  found = class.groups()
  var report = "{count_submissions(class.submissions.size)} in "
  report.add("{found.size.with_noun("group", "groups")}\n")
  for number, members in found {
    report.add("\nGroup {number + 1}: {count_submissions(members.size)}\n")
    for member in members {
      report.add("  {replace_control_chars(class.submissions[member].name)}\n")
    }
  }

  report
}

fn count_submissions(count: Int) -> Text { count.with_noun("submission", "submissions") }

pub fn feedback(submission: Submission, attached: Remarks) -> Text {
  name = replace_control_chars(submission.name)
  var report = ""
  for found in attached.occurrences_in(submission) {
    span = "{found.start.line}:{found.start.column}-{found.end.line}:{found.end.column - 1}"
    code = excerpt(submission.text[found.start.offset..found.end.offset])
    for remark in attached.by_shape[found.shape] {
      report.add("{name}:{span}: {printable(remark)}\n    {code}\n")
    }
  }

  report
}

// Returns the fragment's first line, in the student's own words.
fn excerpt(fragment: [u8]) -> Text {
  (first_line, rest) = fragment.cut_in(syntax.line_ends)
  printable(first_line.trim_end().utf8_lossy()) + if rest is none { "" } else { " ..." }
}

fn printable(text: Str) -> Text { replace_control_chars(text.replace("\t", " ")) }

pub fn syntax_error(name: Str, text: [u8], error: SyntaxError) -> Text {
  place = Position {}.moved_to(text, error.offset)
  "{replace_control_chars(name)}:{place.line}:{place.column}: {error.mistake.message}"
}
