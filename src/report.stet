// What the command prints. Students choose their files' names and contents, so neither reaches the
// terminal with its control characters.
import printf { replace_control_chars }
import ./classroom { Classroom, Submission }
import ./position { Position }
import ./remarks { Remarks }
import ./syntax { SyntaxError }

pub fn groups(class: Classroom) -> Text {
  // Each group has a heading and then a line for each member, and there's nothing else but the
  // totals.
  claim result
    == totals(class.submissions.size, class.groups().size) + listing(class, class.groups())

  found = class.groups()
  var report = totals(class.submissions.size, found.size)
  for number, members in found {
    invariant report == totals(class.submissions.size, found.size) + listing(class, found[..number])

    report.add(heading(number + 1, members.size))
    spec before = report
    for at, member in members {
      invariant report == before + members[..at].flat_map(one => member_line(class, one).bytes)

      report.add(member_line(class, member))
    }
  }

  report
}

spec fn listing(class: Classroom, found: [List<Size>]) -> [u8] {
  members = found.last() else return []
  listing(class, found[..found.size - 1])
    + heading(found.size, members.size).bytes
    + members.flat_map(one => member_line(class, one).bytes)
}

fn totals(submissions: Int, groups: Int) -> Text {
  "{count_submissions(submissions)} in {groups.with_noun("group", "groups")}\n"
}

fn heading(number: Int, members: Int) -> Text { "\nGroup {number}: {count_submissions(members)}\n" }

fn member_line(class: Classroom, member: Size) -> Text {
  "  {replace_control_chars(class.submissions[member].name)}\n"
}

fn count_submissions(count: Int) -> Text { count.with_noun("submission", "submissions") }

pub fn feedback(submission: Submission, attached: Remarks) -> Text {
  name = replace_control_chars(submission.name)
  var report = ""
  for found in attached.occurrences_in(submission) {
    span = "{found.start.line}:{found.start.column}-{found.end.line}:{found.end.column - 1}"
    code = excerpt(submission.text[found.start.offset..found.end.offset])
    for remark in attached.by_shape[found.shape] {
      report.add("{name}:{span}: {printable(remark)}\n    {code}\n")
    }
  }

  report
}

// Returns the fragment's first line, in the student's own words.
fn excerpt(fragment: [u8]) -> Text {
  (first_line, rest) = fragment.cut_in(syntax.line_ends)
  printable(first_line.trim_end().utf8_lossy()) + if rest is none { "" } else { " ..." }
}

fn printable(text: Str) -> Text { replace_control_chars(text.replace("\t", " ")) }

pub fn syntax_error(name: Str, text: [u8], error: SyntaxError) -> Text {
  place = Position {}.moved_to(text, error.offset)
  "{replace_control_chars(name)}:{place.line}:{place.column}: {error.mistake.message}"
}
