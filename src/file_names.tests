fn found_by(class: Classroom, name: Str) -> Text { submission_named(class, name).name }

test "a file's name may leave out folders, unless that fits several" {
  var class = Classroom.new()
  for path in ["in/ann/x", "in/joann/x", "in/y", "y"] { class.add(path, "1") }
  expect found_by(class, "ann/x") == "in/ann/x"
  expect found_by(class, "y") == "y"
  expect found_by(class, "x") fails Problem.ambiguous_file
  expect found_by(class, "nn/x") fails Problem.unknown_file
}

// Each name, with the files that it could mean. The first list that has any of them decides.
const meanings: List<(Text, List<List<Text>>)> = [
  ("x", [["x"], ["./x", "././x", "../x", "a/x", "a/./x"]]),
  ("./x", [["./x"], ["x"], ["././x", "a/./x"]]),
  ("././x", [["././x"], ["./x"]]),
  ("../x", [["../x"]]),
  ("./a/x", [["a/x"]]),
]

test "a name with or without ./ finds the file that it means, whichever are read or left out" {
  var class = Classroom.new(), given = List<Text>()
  for number, path in ["x", "./x", "././x", "../x", "a/x", "a/./x"] {
    if each(false, true) { continue }
    given.push(path)
    if each(false, true) { class.add(path, "{number}") } else { class.leave_out(path) }
  }

  for (name, choices) in meanings {
    fitting = choices.map(paths => paths.filter(path => given.has(path)))
    if fitting.first_where(paths => not paths.is_empty()) is some([meant])
        and not class.left_out.has(meant) {
      expect found_by(class, name) == meant
    } else {
      expect found_by(class, name) fails :unknown_file | :ambiguous_file
    }
  }
}
