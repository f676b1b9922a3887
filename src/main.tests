// How the arguments are read, and the exit codes. The other tests that run main are in end_to_end/.
import server/scenarios { CommandResult }
import ./end_to_end/tool { File, left_out, listing, run_groups, run_tool }

with scenarios

const ann: File = ("ann", "(define (f xs)\n  (g (car xs)))\n")
const di: File = ("di", "(define (f xs) xs)")

test "the tool needs a command and a file" {
  expect run_tool("").exit_code == 2
  expect run_tool("groups").exit_code == 2
  expect run_tool("--help").stdout.contains("usage")
}

test "a file that's named twice counts once" {
  class: List<File> = [ann, ("bo", "; mine\r\n(define (f ys) (g (car\r\n  ys)))")]
  expect run_tool("groups ann bo ann", class) == run_tool("groups ann bo", class)
}

test "--for needs a name, which may be any that a program can define" {
  expect run_tool("groups ann --for", [ann]).exit_code == 2

  name = each("->list", "-", "μ")
  expect run_groups([("a", "(define {name} 1)")], "--for {name}")
    == CommandResult { stdout: listing([["a"]]) }
}

test "a remark that can't be placed is reported, and the others are still copied" {
  // Ann's file is there, but isn't among the submissions.
  remarks_file: File = ("r.txt", "di:9: Where?\n\ndi: Good.\nann: Who?\n")
  expect run_tool("remarks r.txt di", [remarks_file, di, ann]) == CommandResult {
    exit_code: 1,
    stdout: "di:1:1-1:18: Good.\n    (define (f xs) xs)\n",
    stderr: left_out([
      "r.txt:1: no fragment starts there",
      "r.txt:4: no submission that was read has that name",
    ]),
  }
}

test "a remarks file that's missing stops the run" {
  expect run_tool("remarks gone di", [di])
    == CommandResult { exit_code: 2, stderr: "shapes: gone: no such file or folder\n" }
}
