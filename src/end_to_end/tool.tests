// Helpers for the tests in this folder, which run the real main on a simulated machine.
import server/scenarios { CommandResult }
import /src/main

// A file's name and its text.
pub type File = (Text, Text)

// Runs one command on a new machine that has just these files.
pub fn run_tool(arguments: Str, files: [File] = []) -> CommandResult {
  var result = CommandResult {}
  on_disk = files.map(file => (file.0[..], file.1.bytes))
  scenarios.run(main.main, autostart: false, files: on_disk, () => {
    result = scenarios.run_command(arguments)
  })

  result
}

pub fn run_groups(submissions: [File], options: Str = "") -> CommandResult {
  run_tool("groups {options} {quoted_names(submissions)}", submissions)
}

// The remarks are written to the file r.txt.
pub fn run_remarks(remarks: Str, submissions: [File], options: Str = "") -> CommandResult {
  remarks_file: File = ("r.txt", remarks)
  run_tool("remarks {options} r.txt {quoted_names(submissions)}", submissions + [remarks_file])
}

fn quoted_names(files: [File]) -> Text { files.map(file => "'{file.0}'").join(" ") }

// What `groups` prints for these groups, in this order.
pub fn listing(groups: [List<Text>]) -> Text {
  total = groups.sum(names => names.size).with_noun("submission", "submissions")
  var printed = "{total} in {groups.size.with_noun("group", "groups")}\n"
  for index, names in groups {
    printed.add("\nGroup {index + 1}: {names.size.with_noun("submission", "submissions")}\n")
    for name in names { printed.add("  {name}\n") }
  }

  printed
}

// The warnings for the files or remarks that are left out, each given as PLACE: REASON.
pub fn left_out(reports: [Text]) -> Text {
  reports.map(report => "shapes: left out {report}\n").join("")
}

// These reasons are expected in several files.
pub const bad_let = "expected a list of bindings, each as (NAME VALUE), and then a body"
pub const named_keyword = "a top-level definition can't be named after a keyword"
