// What the command prints. Each name, piece of code and remark goes through `printable`.
import printf
import ./answer { NotDefined }
import ./classroom { Classroom, Submission }
import ./occurrences { Occurrence, occurrences_in, with_remarks }
import ./position { Position, columns, line_at, line_start }
import ./printable { printable }
import ./remarks { Remarks }
import ./shapes { Fragment }
import ./syntax { SyntaxError }

pub fn groups(class: Classroom) -> Text {
  // Each group has a heading and then a line for each member, and there's nothing else but the
  // totals.
  claim result
    == totals(class.submissions.size, class.groups().size) + listing(class, class.groups())

  found = class.groups()
  var report = totals(class.submissions.size, found.size)
  for number, members in found {
    invariant report == totals(class.submissions.size, found.size) + listing(class, found[..number])

    report.add(heading(number + 1, members.size))
    spec before = report
    for at, member in members {
      invariant report == before + members[..at].flat_map(one => member_line(class, one).bytes)

      report.add(member_line(class, member))
    }
  }

  report
}

spec fn listing(class: Classroom, found: [List<Size>]) -> [u8] {
  members = found.last() else return []
  listing(class, found[..found.size - 1])
    + heading(found.size, members.size).bytes
    + members.flat_map(one => member_line(class, one).bytes)
}

fn totals(submissions: Int, groups: Int) -> Text {
  "{count_submissions(submissions)} in {groups.with_noun("group", "groups")}\n"
}

fn heading(number: Int, members: Int) -> Text { "\nGroup {number}: {count_submissions(members)}\n" }

fn member_line(class: Classroom, member: Size) -> Text {
  "  {printable(class.submissions[member].name, :name)}\n"
}

fn count_submissions(count: Int) -> Text { count.with_noun("submission", "submissions") }

pub fn feedback(submission: Submission, attached: Remarks) -> Text {
  // Each fragment gets the remarks on its shape, with its own place and code, and that's all.
  claim result == copies(submission, attached, with_remarks(submission.fragments, attached))

  name = printable(submission.name, :name)
  spec marked = with_remarks(submission.fragments, attached)
  var report = ""
  for done, found in occurrences_in(submission, attached) {
    invariant report == copies(submission, attached, marked[..done])

    place = span_of(found)
    prove place == span_in(submission.text, marked[done])
    code = excerpt(submission.text[found.start.offset..found.end.offset])
    remarks = attached.by_shape[found.shape]
    spec before = report
    for at, remark in remarks {
      invariant report
        == before + remarks[..at].flat_map(one => copy_of(submission, marked[done], one))

      report.add("{name}:{place}: {printable(remark, :remark)}\n    {code}\n")
    }
  }

  report
}

fn span_of(found: Occurrence) -> Text {
  "{found.start.line}:{found.start.column}-{found.end.line}:{found.end.column - 1}"
}

spec fn copies(submission: Submission, attached: Remarks, fragments: [Fragment]) -> [u8] {
  last = fragments.last() else return []
  earlier = copies(submission, attached, fragments[..fragments.size - 1])
  remarks = attached.by_shape.get(last.shape) else return earlier
  earlier + remarks.flat_map(one => copy_of(submission, last, one))
}

spec fn copy_of(submission: Submission, fragment: Fragment, remark: Str) -> [u8] {
  code = submission.text.slice(fragment.start, fragment.end) else return []
  printf.replace_control_chars(submission.name).bytes
    + ":"
    + span_in(submission.text, fragment)
    + ": "
    + printable(remark, :remark)
    + "\n    "
    + excerpt(code)
    + "\n"
}

// The line and column of a fragment's first character, and those of its last.
spec fn span_in(text: [u8], fragment: Fragment) -> [u8] {
  (first, last) = (Int(fragment.start), Int(fragment.end) - 1)
  first_column = columns(text, line_start(text, first), first) + 1
  last_column = columns(text, line_start(text, last), last + 1)
  signed_decimal(line_at(text, first))
    + ":"
    + signed_decimal(first_column)
    + "-"
    + signed_decimal(line_at(text, last))
    + ":"
    + signed_decimal(last_column)
}

// Returns the fragment's first line, in the student's own words.
fn excerpt(fragment: [u8]) -> Text {
  (first_line, rest) = fragment.cut_in(syntax.line_ends)
  printable(first_line.trim_end().utf8_lossy(), :code) + if rest is none { "" } else { " ..." }
}

pub fn syntax_error(name: Str, text: [u8], error: SyntaxError) -> Text {
  place = Position {}.moved_to(text, error.offset)
  "{printable(name, :name)}:{place.line}:{place.column}: {error.mistake.message}"
}

pub fn not_defined(name: Str, error: NotDefined) -> Text {
  "{printable(name, :name)}: there's no top-level definition of {printable(error.name, :name)}"
}
