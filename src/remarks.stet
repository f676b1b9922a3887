// An instructor's remarks. Each is written about one place in one submission, and is kept under the
// shape of the fragment that's there.
import ./classroom { Classroom, Submission }
import ./file_names { submission_named }
import ./position { Position, columns, line_at, line_start }
import ./problems { Problem }
import ./remarks_file { Place }
import ./shape_table { Shape }
import ./shapes { Fragment }

pub type Remarks { pub readonly by_shape: Map<Shape, List<Text>> }

pub fn Remarks.new() -> Remarks { Remarks { by_shape: Map() } }

// Takes one line of a remarks file.
pub fn Remarks.add_line(edit self, class: Classroom, line: Str) {
  spec meant = remarks_file.read_line(line)

  // A line that isn't skipped is attached or refused.
  claim if meant is :skipped {
    succeeds and identical(self, old self)
  } else {
    fails or Remarks.attach returned _
  }

  // The file, the place and the words are the line's own.
  claim before submission_named(_, name) { meant is :remark(file, _, _) and name == file }
  claim before Remarks.attach(_, _, _, at, remark) {
    meant is :remark(_, place, words) and at == place and remark == words
  }

  match remarks_file.read_line(line) {
    :skipped => {}
    :malformed => fail Problem.malformed
    :remark(file, place, words) => @attach(class, submission_named(class, file), place, words)
  }
}

fn Remarks.attach(edit self, class: Classroom, submission: Submission, place: Place, remark: Str) {
  // The remark is kept under the shape of the fragment that's there, and no other shape's change.
  claim if succeeds {
    fragment_at(submission, place) is some(fragment)
      and @by_shape.get(fragment.shape) is some(kept)
      and kept == with_remark((old @by_shape).get(fragment.shape) else [], remark)
      and every other: Shape {
        other == fragment.shape or @by_shape.get(other) == (old @by_shape).get(other)
      }
  }

  // No earlier remark is lost.
  claim every shape, earlier in old @by_shape {
    @by_shape.get(shape) is some(kept) and earlier.is_prefix_of(kept)
  }

  // It's refused only if no fragment is there, or one that's outside the answer, or just the name
  // of a local or a helper.
  claim succeeds
    == (fragment_at(submission, place) is some(found)
      and not class.is_outside_answer(found.shape)
      and not class.is_lone_variable(found.shape))
  claim if fails { identical(self, old self) }

  fragment = fragment_at(submission, place) else fail Problem.no_fragment
  if class.is_outside_answer(fragment.shape) { fail Problem.outside_answer }
  if class.is_lone_variable(fragment.shape) {
    fail if class.asked.is_empty() { Problem.lone_variable } else { Problem.lone_name }
  }

  @by_shape.get_or_insert(fragment.shape, []).push_unique(remark)
}

spec fn with_remark(earlier: [Text], remark: Str) -> [Text] {
  if earlier.has(remark) { earlier } else { earlier + [remark] }
}

fn fragment_at(submission: Submission, place: Place) -> Fragment? {
  // It's the first fragment that starts there, and none only if none does.
  spec parts = submission.parts()
  claim if place is :whole_file {
    result == submission.whole()
  } else {
    match parts.find_where(one => starts_at(submission.text, one, place)) {
      some(index) => result == parts[index]
      none => result is none
    }
  }

  if place is :whole_file { return submission.whole() }

  var start = Position {}
  for fragment in submission.parts() {
    start = start.moved_to(submission.text, fragment.start)
    if place == :line(start.line) or place == :exact(start.line, start.column) { return fragment }
  }

  none
}

spec fn starts_at(text: [u8], fragment: Fragment, place: Place) -> Bool {
  columns_before = columns(text, line_start(text, fragment.start), fragment.start)
  match place {
    :whole_file => false
    :line(line) => line == line_at(text, fragment.start)
    :exact(line, column) => line == line_at(text, fragment.start) and column == columns_before + 1
  }
}
