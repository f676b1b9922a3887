# Homework Shape Grouper

`shapes` sorts students' solutions into groups that differ only in local names, layout, comments and the side of `+`, `*` or `=` that a number is on. It also copies a remark on one fragment to everywhere that fragment occurs. Build it with `stet build -o tmp/shapes`.

    $ cd examples/sum
    $ ../../tmp/shapes groups *.scm
    4 submissions in 3 groups

    Group 1: 2 submissions
      ann.scm
      bo.scm

    Group 2: 1 submission
      cy.scm

    Group 3: 1 submission
      di.scm

## Remarks
Write one on each line of a file, as in examples/remarks.txt. Blank lines and those that start with `#` are skipped. So are any byte-order marks at the start of a line, as when two files are joined.

| Line | What the remark is about |
|-|-|
| `ann.scm:2:7: TEXT` | The fragment that starts at line 2, column 7 |
| `ann.scm:2: TEXT` | The first fragment that starts on line 2 |
| `ann.scm: TEXT` | The whole submission, so it goes to everyone in that group |

`./NAME` means the file that's given as exactly `./NAME`, or else the one that's given as exactly `NAME`, counting files that were left out. Failing both, it's matched with the ends of paths as any name is, `./` and all, so `./b.scm` doesn't find `late/b.scm`. Copies show the name as the command line gave it.

A file's name can't be quoted. So one with `: ` in it can't be written, and one that starts with `#` makes the line a comment, unless you write it as `./#7.scm`. One that ends like `bo-10:30` needs both a line and a column, or it's read as a place in `bo-10`.

Each copy gives the fragment's first and last line and column, and quotes the student's own code.

    $ ../../tmp/shapes remarks ../remarks.txt *.scm
    ann.scm:1:1-4:35: Correct. Can you make it tail-recursive?
        (define (sum xs) ...
    ann.scm:2:7-2:23: length walks the whole list. Use null? instead.
        (= (length xs) 0)
    bo.scm:2:1-7:31: Correct. Can you make it tail-recursive?
        (define (sum numbers) ...
    bo.scm:3:7-4:11: length walks the whole list. Use null? instead.
        (= (length numbers) ...
    cy.scm:3:12-3:30: length walks the whole list. Use null? instead.
        (= (length rest) 0)

A remark's words keep their direction marks, which Hebrew and Arabic text has around pieces of code: U+061C, U+200E, U+200F, U+202A to U+202E and U+2066 to U+2069. In a file's name or a student's code, those are printed as U+FFFD, as control characters are.

Locals that are bound outside a fragment match any locals that were bound in the same order. So `(car xs)` matches the `car` of any local, but in `(lambda (a b) …)`, `(- a b)` matches neither `(- b a)` nor `(- a a)`.

A submission that can't be read, or a remark that can't be placed, is reported on standard error and left out. The rest are still printed, and the exit code is 1. It's 2 for a wrong command line, or a remarks file that can't be read, and 3 if the output couldn't all be written.

## A number on either side
A call of `+`, `*` or `=` that has exactly two arguments, just one of which is a number, is the same fragment whichever side the number is on. So `(= n 0)` is `(= 0 n)`, and `(+ 1 (len rest))` is `(+ (len rest) 1)`, at any depth and with or without `--for`. A remark on such a call, or on code around it, reaches both. Its place, and each copy's place and code, are still those of the student's own text.

- A number is a word such as `0`, `-1`, `0.5` or `1/2`: digits, with any points or slashes, after an optional sign. A string, `#t`, `'1` or `1e3` isn't one. Numbers are compared by their spelling, so `(+ x 1)` isn't `(+ 1.0 x)`.
- Order counts in every other call, such as `(- x 1)`, `(< x 1)`, `(+ x y)`, `(* 2 3)` and `(+ 1 x y)`, and in quoted data.
- It also counts in a call of a local or a helper that's named `+`, `*` or `=`, since its name mustn't matter. Any other top-level definition of one of those makes no difference: the number can go on either side, whatever that definition does.

## Comparing just the answer
Give either command `--for NAME`, once for each definition that the exercise asks for. A submission's *answer* is its top-level definitions of those names, and every other that they mention in code, directly or through others. Those others are its *helpers*. Helpers' names and the order of top-level definitions then don't matter, and nor does anything outside the answer.

Here Ann's helper is `go`, above `sum`. Bo's is `loop`, below it, beside a trial call and an unused definition. Di's is inside `sum`.

    $ cd ../helpers
    $ ../../tmp/shapes groups --for sum *.scm
    3 submissions in 2 groups

    Group 1: 2 submissions
      ann.scm
      bo.scm

    Group 2: 1 submission
      di.scm
    $ cat remarks.txt
    ann.scm: Correct.
    ann.scm:1: A good accumulator.
    $ ../../tmp/shapes remarks --for sum remarks.txt *.scm
    ann.scm:3:1-3:27: Correct.
        (define (sum xs) (go xs 0))
    ann.scm:1:1-2:53: A good accumulator.
        (define (go xs acc) ...
    bo.scm:2:1-2:27: Correct.
        (define (sum l) (loop l 0))
    bo.scm:4:1-5:56: A good accumulator.
        (define (loop l total) ...
    di.scm:2:3-3:53: A good accumulator.
        (define (iter ns a) ...

A remark on the whole submission comes first, at the definition of the first name that's asked for. One that's placed outside the answer is refused, and nothing is copied to code outside one.

The whole file still has to be well formed. It's also left out if a name that's asked for isn't defined at its top level, if a name in its answer is defined there twice, or if any top-level definition is named `else`.

There are two limits:
- Every top-level expression is ignored, even `set!`. So two programs that set a helper to different values there can share a group.
- In a remark, a helper's name matches as a local that's bound outside the fragment does, whatever the helper's own code is. So one on `(go xs 0)` reaches every call of a helper on a local and 0, even if that helper does something else, and one on a helper's name alone is refused. Helpers count as bound before all locals, in the order that they're first met.

## The language
It's a small part of Scheme, in UTF-8: names, numbers, `"strings"`, `#t`, `#f`, `; comments`, and lists in `( )` or `[ ]`. A byte-order mark separates words as a space does, except in a string, where it's part of the spelling. It never takes a column. These forms are known:

    (define NAME VALUE)                 (let ((NAME VALUE) ...) BODY ...)
    (define (NAME NAME ...) BODY ...)   (let NAME ((NAME VALUE) ...) BODY ...)
    (lambda (NAME ...) BODY ...)        (let* ((NAME VALUE) ...) BODY ...)
    (cond (TEST VALUE ...) ...)         (letrec ((NAME VALUE) ...) BODY ...)
    (quote DATA), or 'DATA
    (case KEY ((LABEL ...) VALUE ...) ... (else VALUE ...))
    (do ((NAME FIRST STEP) ...) (TEST VALUE ...) COMMAND ...), where any STEP may be missing

A file with a malformed one is left out. Each clause of a `cond` is a list in brackets with at least a test, so `x`, `()` and `'x` aren't clauses, but `(cond (x))` and `(cond)` are accepted. A `quote` takes exactly one item.

A `define` at the top level is global, and its name counts, unless `--for` makes it a helper. One in a body is local, and can't be named `define`. A form that starts with `λ` is the same as one that starts with `lambda`, and anywhere else `λ` is an ordinary name. `letrec*` binds as `letrec` does, but is a different word.

A form that starts with `let-values`, `let*-values`, `define-values`, `case-lambda`, `define-syntax`, `let-syntax`, `letrec-syntax` or `quasiquote` isn't part of the language, and its file is left out. A local hides any keyword that it's named after, and in quoted data they're all just data. But a file with a top-level definition that's named after any keyword, of a known form or one of these, is left out, with or without `--for`.

Any other list is read as a call, which binds and quotes nothing, and there's no warning. So renaming a variable of `match` or `for/list` can change a submission's group.

## How it works
src/syntax.stet reads a program into a flat list of nodes, and src/scopes.stet finds each local's binder. With `--for`, src/answer.stet then makes the helpers locals too, and marks what's ignored. src/shapes.stet numbers the variables and interns each subtree in the hash table of src/shape_table.stet. From there on, a fragment is one 32-bit number.

A thousand submissions of 2 KB each take about 60 ms, and a gigabyte takes a minute. A file can have up to 2 GiB, and needs about 14 times its size in memory, or 40 if it's all brackets. There's no other limit on size or nesting, but each level costs time for every variable or helper that's used across it: 50,000 nested `let`s take 3 seconds. So a file that's made to be slow can hold up a run: 20,000 variables inside 200,000 brackets (0.7 MB) take 13 seconds, and 100,000 strings with one hash (1.8 MB) take 25.

## What's proved
These hold for every input, in a run that doesn't panic or run out of memory. Two fragments *match* if the table gives them the same entry, and two submissions match if their whole programs or answers do.

- **Matching.** Two fragments match exactly when they're the same tree, with variables numbered by where they're bound, even if hashes collide. src/resolved.stet says what a fragment's tree is.
- **A number on either side.** Two lists are the same tree exactly when they have the same purpose, such as a call or a `cond` clause, and the same items in the same order. The only exception is the side that a number is on in a call of `+`, `*` or `=`. That's proved of one list at a time. That moving a number keeps the whole submission's group and remarks is only tested.
- **Renaming.** Layout and the names of locals and helpers never change a tree, as long as each name is found to be bound in the same place. That it still is after a renaming is only tested.
- **Groups.** Every submission that was read is listed exactly once, with just those that it matches. Members are in the order that they were read, and no group follows a smaller one.
- **Files.** Every file that's named becomes one submission, or is left out with a warning. One that's left out doesn't change how the others are grouped.
- **Fragments.** Every word, string, list and quotation in a submission is a fragment, with the right start and end. With `--for`, the whole answer is shown at a definition of the first name that's asked for.
- **Remarks.** A remark is attached to the first fragment that starts at its place, or to the whole program or answer. It's copied to every fragment that matches that one, and to no other. Each copy has the right first and last line and column in that student's text, with any mix of LF, CR LF and CR.
- **A remark's words.** A line of remarks is skipped just if it's blank or starts with `#`, after any byte-order marks at its start. Any other is refused, or else all that follows its first `: ` is attached, apart from the blanks around it.
- **Names in remarks.** A file that's given under exactly the name in a remark, or else under that name without its `./`, is always the one that's found, and the remark is refused if it was left out. A shortened name is accepted only if no other file fits it, even one that was left out.
- **Exit codes.** If writing the output fails, the code is 3, unless a closed pipe has already ended the run with 141. Otherwise, `groups` picks 1 exactly when a file was left out, and `remarks` picks 1 if a remark was refused.

The rules share three gaps, which rest on tests:
- **What the code means.** The proofs take it as given which names are locals or quoted, what each list is for, and what's in an answer.
- **The steps between.** Each rule is proved of one step, and not of a whole run. It's only tested that a remark's file and place are read rightly, that the attached remarks are the ones passed on to be printed, and that the program exits with the code that was picked.
- **The printed text.** It's only tested that a member's line names the right file, and that a copy shows all of the remark's words and the right code.

A few claims call the program's own functions, such as the parser and the formatters, and assume that those return.

## What's only tested
- All of src/scopes.stet: which names are locals or quoted, which `λ` is a `lambda`, where each local is bound and in what order, and what each list is for. So it rests on tests that renaming never changes a group, that different `case` labels always do, and which tree a program has.
- Which definitions are in an answer, which names are uses of helpers, their order, and the marking of what's outside. So it rests on tests that reordering definitions or changing code outside the answer never changes a group, that a remark on such code is refused, that nothing is copied to it, and that everyone in a group gets the same remarks.
- Which texts and remarks are accepted or refused, and whether a word is a name or a literal. So it rests on tests that a malformed form is always reported. Those give each keyword every list of up to three items, out of eleven kinds.
- Reading the command line, and splitting the remarks file into lines.
- That a file's name goes with its own text, the order of groups of one size, and the other exit codes.
- What a heading or a warning says, and which characters are replaced when they're printed. That's tried for all of Unicode.

The tests compare generated programs with a separate model (src/model.tests), also with a hash under which everything collides. Those programs have every known form, top-level and inner definitions, quoted and empty lists, both kinds of bracket, spaces from outside ASCII, byte-order marks, and locals, arguments and data that are named as keywords or operators. Some are given a student's slips, and some have their numbers moved, both where order counts and where it doesn't. For `--for`, classes are drawn with up to five helpers, which are shuffled, renamed and rewritten. slow/huge.sh, which is run by hand, tries a class of over 4 GiB.

Adding to the table is proved to panic only at its own check for being full. That check is set at 4 billion distinct fragments, a figure that isn't proved. Elsewhere, indexes and arithmetic are checked at run time. No input is known to fail such a check, but that or running out of memory would end the whole run.
