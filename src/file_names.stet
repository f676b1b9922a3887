// Finds the submission that a remark names.
import ./classroom { Classroom, Submission }
import ./problems { Problem }

// A name may add ./ in front, or leave out leading folders as long as only one file fits it.
pub fn submission_named(class: Classroom, name: Str) -> read Submission {
  spec meant = if is_given(class, name) { name } else { name.trim_prefix("./") }

  // A file that's given by that name is always found if it was read, and no other is in its place.
  claim if is_given(class, meant) {
    if was_read(class, meant) { succeeds and result.name == meant } else { fails }
  }

  // Otherwise it's never a guess: no other file could be meant, not even one that was left out.
  claim if succeeds and not is_given(class, meant) {
    fits(result.name, name)
      and (every other in class.submissions { other == result or not fits(other.name, name) })
      and every other in class.left_out { not fits(other, name) }
  }

  match file_given_as(class, name) else file_given_without_dot(class, name) {
    some(:accepted(index)) => class.submissions[index]
    some(:left_out) => fail Problem.unknown_file
    none => only_submission_ending_with(class, "/{name}")
  }
}

// What became of a file on the command line. One that's left out still holds on to its name.
type GivenFile = accepted(index: Int) | left_out

fn file_given_as(class: Classroom, path: Str) -> GivenFile? {
  if class.submissions.find_where(one => one.name == path) is some(index) {
    return :accepted(index)
  }

  if class.left_out.has(path) { :left_out } else { none }
}

fn file_given_without_dot(class: Classroom, name: Str) -> GivenFile? {
  file_given_as(class, try name.strip_prefix("./"))
}

fn only_submission_ending_with(class: Classroom, ending: Str) -> read Submission {
  submissions = class.submissions
  index = submissions.find_where(one => one.name.ends_with(ending)) else fail Problem.unknown_file
  if submissions[index + 1..].any(one => one.name.ends_with(ending))
      or class.left_out.any(other => other.ends_with(ending)) {
    fail Problem.ambiguous_file
  }

  submissions[index]
}

spec fn was_read(class: Classroom, name: Str) -> Bool {
  any one in class.submissions { one.name == name }
}

spec fn is_given(class: Classroom, name: Str) -> Bool {
  was_read(class, name) or class.left_out.has(name)
}

spec fn fits(path: Str, name: Str) -> Bool {
  path == name or path.bytes.ends_with("/".bytes + name.bytes)
}
