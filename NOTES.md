# Notes

## Open questions
None.

## Rules that must always hold
1. **What doesn't count never changes a submission's group.** That covers:
   - consistently renaming the locals of any known form;
   - putting a byte-order mark between words;
   - moving the number to the other side in a call of `+`, `*` or `=` with two arguments, just one of which
     is a number. A local or a helper that has one of those names isn't that operator, since its name
     mustn't matter;
   - with `--for`, and as long as the submission is still accepted, consistently renaming helpers,
     reordering top-level definitions or changing code outside the answer.
2. **What does count is never merged,** even if hashes collide. Programs or answers that differ in anything
   else, such as a `case`'s labels, are never in one group, and calls or other fragments that do are never
   the same fragment.
3. **A remark is copied to every place where its fragment occurs, and to no other.** With `--for`, only
   places inside an answer count. So everyone in a group gets the same remarks.
4. **Every copy of a remark has all of its words,** and points to the right lines in that student's
   original text.
5. **No submission is lost.** Each is in exactly one group, or is reported as left out. One with a
   malformed known form is always left out, and a broken one never spoils the results for the others.

## Other rules

### The command line and the output
- A path that's given twice, spelled the same way, counts once. So does a name after `--for`.
- `--for` takes the next argument as its name, even one that starts with a dash, as `->list` does.
- Groups of one size, and the files that remarks are copied to, follow the command line's order. Within a
  file, remarks on the whole submission come first, and the rest are in the order that their fragments start.
- A line ends with LF, CR LF or CR, in the remarks file as in a submission.
- A column counts characters from 1. A tab is one, and a byte-order mark is none even in a string.
- U+2028 and U+2029 are printed as control characters are. A tab in code or a remark is printed as a space.

### Reading a submission
- A file with no code is left out. So is one that binds a name twice in one place (`let*` may), or has a
  `define` that's neither at the top level nor directly in a body.
- Scheme's other notation is refused: a lone dot, `` ` ``, `,`, `|`, braces, and a word that starts with
  `#` other than `#t` and `#f`.
- All of Unicode's white space separates words, so a no-break space does. A zero-width space isn't
  white space, and is part of a name.
- In a `cond`, `(quote x)` is a clause whose test is `quote`.
- A `case` has one or more clauses, each with one or more expressions, and no body. Its labels are
  quoted data, so a list of them that's written `'a` is `(quote a)`. Any clause may start with `else`,
  but a local can hide that word as it does a keyword, and then the clause is malformed.
- A `do`'s names have to differ. They come into scope after all the FIRSTs, for the steps, the test, the
  values and the commands. It has no body, and a quotation such as `'x` isn't a `(TEST VALUE ...)`.
- Nothing hides a quote mark.

### Warnings about a submission
- A file that has several faults is warned of the first of these: text that can't be read as lists, a
  top-level definition that's named after a keyword (or `else`, with `--for`), a malformed form, a name
  that's asked for and missing, and a name in the answer that's defined twice. Of several missing or
  repeated names, it's the first that's asked for or met.
- The warning for a malformed `cond` points at its first bad clause. The one for a malformed `quote`, or a
  form that isn't part of the language, points at its opening bracket.
- The warning for a definition with a forbidden name points at that name, and the one for a name that's
  defined twice points at the second definition's name.

### Comparing
- A renaming that hides a keyword or a name in use isn't consistent.
- Global names and strings are compared by their spelling, so a CR LF inside a string isn't an LF. A quoted
  name differs from an unquoted one, but a number, a string, `#t` or `#f` doesn't.
- Lists with different purposes never match. Code, quoted data, a `cond` clause, a `case` clause, its
  labels, a function's heading, a `lambda`'s parameters, a `let`'s bindings, one of those, a `do`'s
  bindings, one of those, and its `(TEST VALUE ...)` all differ. Only code has calls, so order counts in a
  clause that's written `(= 0 n)`.
- Locals count as bound in the order that they come into scope. So the names of a body's definitions or
  a `letrec` come before all that's bound inside it, even if they're written further down.
- With `--for`, helpers are met as the definitions asked for are read, in the command line's order and each
  from start to end, and then as each helper is read, in the order met.

### Placing a remark
- A remark's file has to be among the submissions. Its name may leave out leading folders, if only one
  file fits, counting those that were left out.
- Only one `./` is taken off a remark's file name, so `././a.scm` finds `./a.scm`, but not `a.scm`.
- A remark that's placed on a quote mark is about the whole quotation.
- A remark can't be about a local variable by itself, since that would match every other one.
- With `--for`, a remark on a line is refused if the line's first fragment is outside the answer, even if
  a later one is inside it.
- The same words, attached twice to equal fragments, are printed once.
- A byte-order mark that follows anything else on its line, even a blank, is kept.
