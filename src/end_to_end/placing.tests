// How a remarks file is read, and which submission each of its lines is about.
import server/scenarios { CommandResult }
import ./tool { File, left_out, run_groups, run_remarks, run_tool }

with scenarios

const no_fragment = "no fragment starts there"
const unknown_file = "no submission that was read has that name"

const di: File = ("di", "(define (f xs) xs)")

test "a remarks file can end its lines as a student's can" {
  remarks = ["di: One.", "di:1: Two.", "di:9: Three."].join(each("\n", "\r\n", "\r"))
  expect run_remarks(remarks, [di]) == CommandResult {
    exit_code: 1,
    stdout: """
      di:1:1-1:18: One.
          (define (f xs) xs)
      di:1:1-1:18: Two.
          (define (f xs) xs)

      """,
    stderr: left_out(["r.txt:3: {no_fragment}"]),
  }
}

test "a remark on a file that's left out doesn't move to another with a similar name" {
  broken: File = ("broken", "(define (f xs)\n  (let ((y)) (car xs)))")
  result = run_remarks("broken:2: y needs a value.", [broken, ("late/broken", "(g\n  (cdr ys))")])
  expect result == CommandResult {
    exit_code: 1,
    stderr: run_groups([broken]).stderr + left_out(["r.txt:1: {unknown_file}"]),
  }
}

test "./NAME in a remark finds the file that's given as NAME" {
  class: List<File> = [
    ("a.scm", "(f 1)\n"),
    ("late/a.scm", "(f 2)\n"),
    ("#7.scm", "(f 3)\n"),
    ("late/b.scm", "(f 4)\n"),
  ]
  remarks = """
    ./a.scm:1: Good.
    ./#7.scm: Seven.
    #7.scm: A comment.
    ./b.scm: Nobody.
    ./late/b.scm:1:4: Why 4?

    """
  expect run_remarks(remarks, class) == CommandResult {
    exit_code: 1,
    stdout: """
      a.scm:1:1-1:5: Good.
          (f 1)
      #7.scm:1:1-1:5: Seven.
          (f 3)
      late/b.scm:1:4-1:4: Why 4?
          4

      """,
    stderr: left_out(["r.txt:4: {unknown_file}"]),
  }
}

// Each of these is the end of another, or ends with one.
const similar_paths: List<Text> = ["x", "a/x", "b/x", "b/a/x", "ba/x"]

type Fate = not_named | sound | broken | missing

test "a remark reaches the file that it names or is reported, whichever files are left out" (
  fates: [Fate; 5],
) {
  var files: List<File> = [di], named = List<Size>()
  for index, path in similar_paths {
    if fates[index] is not :not_named { named.push(index) }
    if fates[index] is :sound { files.push((path, "{index}")) }
    if fates[index] is :broken { files.push((path, "(")) }
  }

  arguments = named.map(index => "{similar_paths[index]}").join(" ")
  for name in similar_paths {
    remarks_file: File = ("r.txt", "{name}: Hm.")
    result = run_tool("remarks r.txt di {arguments}", files + [remarks_file])

    exact = named.filter(index => similar_paths[index] == name)
    longer = named.filter(index => similar_paths[index].ends_with("/{name}"))
    fitting = if exact.is_empty() { longer } else { exact }
    if fitting is [meant] and fates[meant] is :sound {
      expect result.stdout == "{similar_paths[meant]}:1:1-1:1: Hm.\n    {meant}\n"
    } else {
      expect result.stdout == "" and result.stderr.contains("left out r.txt:1: ")
    }
  }
}

test "lines and columns are counted through mixed line endings, tabs and wide characters" {
  class: List<File> = [
    ("a.scm", "(define (f xs)\n  (car xs))\n"),
    ("b.scm", "; é\r\n(define (g λx)\r\t(list \"€😀\" (car\r\n λx)))"),
  ]
  remarks = "# Week 3\ra.scm:2: Is it empty?\r\n\rb.scm:9: Nothing here.\nb.scm:3:8: Why these?"
  expect run_remarks(remarks, class) == CommandResult {
    exit_code: 1,
    stdout: """
      a.scm:2:3-2:10: Is it empty?
          (car xs)
      b.scm:3:8-3:11: Why these?
          "€😀"
      b.scm:3:13-4:4: Is it empty?
          (car ...

      """,
    stderr: left_out(["r.txt:4: {no_fragment}"]),
  }
}

test "a shortened name has to fit whole folders of just one file, counting those left out" {
  ann: File = ("in/ann/sum.scm", "(f 1)\n")
  class: List<File> = [
    ann,
    ("in/joann/sum.scm", "(f 2)\n"),
    ("in/bo/len.scm", "(f 3)\n"),
    ("in/cy/len.scm", "(f 4\n"),
    ann,
  ]
  remarks = """
    ann/sum.scm: For Ann.
    sum.scm: For whom?
    len.scm: Bo or Cy?
    bo/len.scm:1:4: For Bo.
    nn/sum.scm: Nobody.

    """
  ambiguous = "several submissions have that name, so give more of its path"
  expect run_remarks(remarks, class) == CommandResult {
    exit_code: 1,
    stdout: """
      in/ann/sum.scm:1:1-1:5: For Ann.
          (f 1)
      in/bo/len.scm:1:4-1:4: For Bo.
          3

      """,
    stderr: left_out([
      "in/cy/len.scm:1:1: this bracket is never closed",
      "r.txt:2: {ambiguous}",
      "r.txt:3: {ambiguous}",
      "r.txt:5: {unknown_file}",
    ]),
  }
}
