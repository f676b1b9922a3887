# Notes

## Open questions
None.

## Rules that must always hold
1. Consistently renaming the locals of any known form never changes a submission's group.
2. Two different trees are never merged, even if their hashes collide.
3. A remark is copied to every place where its fragment occurs, and to no other. With `--for`, only
   places inside an answer count.
4. Every copied remark points to the right lines in that student's original text.
5. No submission is lost: each is in exactly one group, or is reported as left out. A broken one never
   spoils the results for the others.
6. Programs whose `case` labels differ are never in one group.
7. Every copy of a remark has all of its words.
8. With `--for`, consistently renaming helpers, reordering top-level definitions or changing code outside
   the answer never moves an accepted submission to another group.
9. Answers that differ in anything that still counts are never in one group.
10. Everyone in a group gets the same remarks, each pointing to their own lines.
11. In a call of `+`, `*` or `=` with two arguments, just one of which is a number, moving the number to the
    other side never changes a submission's group, or which remarks it gets. A local or a helper that has
    one of those names isn't that operator, or renaming it would break rule 1 or 8.
12. Calls that differ in anything else that counts are never the same fragment.
13. A file with a malformed known form is always reported, and never grouped.
14. A byte-order mark between a submission's words never changes its group.

## Other rules
- The largest group is first. Ties, a group's members and the copied remarks follow the command line's
  order. Within a file, remarks on the whole submission come first, and the rest are in the order that
  their fragments start.
- A path that's given twice, spelled the same way, counts once. So does a name after `--for`.
- `--for` takes the next argument as its name, even one that starts with a dash, as `->list` does.
- A file with no code is left out. So is one that binds a name twice in one place (`let*` may), or has a
  `define` that's neither at the top level nor directly in a body.
- Scheme's other notation is refused: a lone dot, `` ` ``, `,`, `|`, braces, and a word that starts with
  `#` other than `#t` and `#f`.
- All of Unicode's white space separates words, so a no-break space does. A zero-width space isn't
  white space, and is part of a name.
- The warning for a malformed `cond` points at its first bad clause, and the one for a malformed `quote`
  at its opening bracket. In a `cond`, `(quote x)` is a clause whose test is `quote`.
- A `case` has one or more clauses, each with one or more expressions, and no body. Its labels are
  quoted data, so a list of them that's written `'a` is `(quote a)`. Any clause may start with `else`,
  but if a local hides that word, the clause is malformed.
- A `do`'s names have to differ. They come into scope after all the FIRSTs, for the steps, the test, the
  values and the commands. It has no body, and a quotation such as `'x` isn't a `(TEST VALUE ...)`.
- Global names, numbers and strings are compared by their spelling, so `1.0` isn't `1`, and a CR LF
  inside a string isn't an LF. The order of definitions counts, except at the top level with `--for`.
- The number can go on either side even if the program defines `+`, `*` or `=` at its top level, unless
  `--for` makes that a helper.
- A `cond` clause, a `case`'s labels and a `do`'s `(TEST VALUE ...)` aren't calls, so order counts in one
  that's written `(= 0 n)`.
- A local named `else` hides it, as one with a keyword's name does. Nothing hides a quote mark. A
  renaming that hides a keyword or a name in use isn't consistent.
- The warning for a form that isn't part of the language points at its opening bracket.
- A definition in a body can't be named `define`. Its file is left out, with a warning at that name. Any
  other local can have that name.
- A file that has several faults is warned of the first of these: text that can't be read as lists, a
  top-level definition that's named after a keyword (or `else`, with `--for`), a malformed form, a name
  that's asked for and missing, and a name in the answer that's defined twice. The keyword comes before
  the forms because a call of that definition usually looks malformed. Of several missing or repeated
  names, it's the first that's asked for or met.
- The warning for a definition that's named after a keyword points at that name, and the one for a name
  that's defined twice points at the second definition's name.
- Locals count as bound in the order that they come into scope. So the names of a body's definitions or
  a `letrec` come before all that's bound inside it, even if they're written further down.
- With `--for`, helpers count as bound before all locals, in the order that they're first met. The
  definitions asked for are read in the command line's order, each from start to end, and then each
  helper in the order met.
- A remark on a list is copied only to lists with the same purpose. Code, quoted data, a `cond` clause,
  a `case` clause, its labels, a function's heading, a `lambda`'s parameters, a `let`'s bindings, one
  of those, a `do`'s bindings, one of those, and its `(TEST VALUE ...)` all differ. A quoted name
  differs from an unquoted one, but a number, a string, `#t` or `#f` doesn't.
- A remark that's placed on a quote mark is about the whole quotation.
- A remark can't be about a local variable or a helper's name by itself, since that would match every
  other one.
- With `--for`, a remark on a line is refused if the line's first fragment is outside the answer, even if
  a later one is inside it.
- A remark's file has to be among the submissions. Its name may leave out leading folders, if only one
  file fits, counting those that were left out. The location ends at the line's first `: `.
- Only one `./` is taken off a remark's file name, so `././a.scm` finds `./a.scm`, but not `a.scm`.
- The same words, attached twice to equal fragments, are printed once.
- A line ends with LF, CR LF or CR, in a submission or in the remarks file.
- In a remarks file, a byte-order mark that follows anything else on its line, even a blank, is kept.
- A column counts characters from 1. A tab is one, and a byte-order mark is none, even in a string.
- Control characters, U+2028 and U+2029 in names, code and remarks are printed as U+FFFD, but a tab in
  code or a remark is printed as a space. Direction marks are replaced in names and code, but not in a
  remark's words.
