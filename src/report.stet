// What the command prints. Students choose their files' names and contents, so neither reaches the
// terminal with its control characters.
import printf { replace_control_chars }
import ./classroom { Classroom }
import ./position { Position }
import ./syntax { SyntaxError }

pub fn groups(class: Classroom) -> Text {
  found = class.groups()
  var report = "{count_submissions(class.submissions.size)} in "
  report.add("{found.size.with_noun("group", "groups")}\n")
  for number, members in found {
    report.add("\nGroup {number + 1}: {count_submissions(members.size)}\n")
    for member in members {
      report.add("  {replace_control_chars(class.submissions[member].name)}\n")
    }
  }

  report
}

fn count_submissions(count: Int) -> Text { count.with_noun("submission", "submissions") }

pub fn syntax_error(name: Str, text: [u8], error: SyntaxError) -> Text {
  place = Position {}.moved_to(text, error.offset)
  "{replace_control_chars(name)}:{place.line}:{place.column}: {error.mistake.message}"
}
