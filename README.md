# Homework Shape Grouper

`shapes` is a command for an instructor who has many solutions to one Scheme exercise, and keeps writing the same remarks on them. It does two things:

- `shapes groups` sorts the submissions into groups that take the same approach, so that you only have to read one from each group.
- `shapes remarks` takes a remark that you wrote on one student's code, and copies it to every student who wrote the same code. Each copy points to that student's own lines.

Two pieces of code are the same if they differ only in the names of local variables, in layout and comments, or in the side of `+`, `*` or `=` that a number is on.

## Marking a class
You can type these examples as they are, in order. Start in the project's folder, and build the command.

    $ stet build -o tmp/shapes
    $ export PATH="$PWD/tmp:$PATH"

### Group the submissions
Four students were asked to add up a list. Each submission is one file.

    $ cd examples/sum
    $ shapes groups *.scm
    4 submissions in 3 groups

    Group 1: 2 submissions
      ann.scm
      bo.scm

    Group 2: 1 submission
      cy.scm

    Group 3: 1 submission
      di.scm

The largest group comes first. Ann and Bo used different names and layout, but wrote the same program, so it's enough to read Ann's.

    $ cat ann.scm
    (define (sum xs)
      (if (= (length xs) 0)
          0
          (+ (car xs) (sum (cdr xs)))))

### Write your remarks
Put them in a text file, one on each line. A line says where the remark belongs, and then has a colon, a space and your words. A *fragment* is any word, string, list or quotation in a student's code.

| Line | What the remark is about |
|-|-|
| `ann.scm:2:7: TEXT` | The fragment that starts at line 2, column 7 |
| `ann.scm:2: TEXT` | The first fragment that starts on line 2 |
| `ann.scm: TEXT` | The whole submission, so it goes to everyone in that group |

Blank lines and lines that start with `#` are skipped.

    $ cat remarks.txt
    # FILE:LINE:COLUMN is one fragment, FILE:LINE is the first on that line, and FILE is all of it.
    ann.scm:2:7: length walks the whole list. Use null? instead.
    ann.scm: Correct. Can you make it tail-recursive?

### Copy them to the class
Each copy gives the first and last line and column of the fragment, and quotes the first line of the student's own code. Cy is in another group, but made the same use of `length`, and so gets that remark too.

    $ shapes remarks remarks.txt *.scm
    ann.scm:1:1-4:35: Correct. Can you make it tail-recursive?
        (define (sum xs) ...
    ann.scm:2:7-2:23: length walks the whole list. Use null? instead.
        (= (length xs) 0)
    bo.scm:2:1-7:31: Correct. Can you make it tail-recursive?
        (define (sum numbers) ...
    bo.scm:3:7-4:11: length walks the whole list. Use null? instead.
        (= (length numbers) ...
    cy.scm:3:12-3:30: length walks the whole list. Use null? instead.
        (= (length rest) 0)

### Compare just the answer, with `--for`
So far, everything in a file has counted, including the names and the order of its top-level definitions. But students choose their own names for helper functions, and leave trial code in their files. To ignore all that, give either command `--for NAME`, once for each definition that the exercise asks for.

A submission's *answer* is then its top-level definitions of those names, and every other top-level definition that their code mentions, directly or through others. Those others are its *helpers*. Helpers' names and the order of top-level definitions don't matter, and nor does anything outside the answer.

In this class, Ann's helper is `go`, above `sum`. Bo's is `loop`, below it, beside a trial call and an unused definition. Di's is inside `sum`.

    $ cd ../helpers
    $ shapes groups --for sum *.scm
    3 submissions in 2 groups

    Group 1: 2 submissions
      ann.scm
      bo.scm

    Group 2: 1 submission
      di.scm

Remarks are written and copied as before. One on the whole submission comes first, at the definition of the first name that you asked for.

    $ cat remarks.txt
    ann.scm: Correct.
    ann.scm:1: A good accumulator.
    $ shapes remarks --for sum remarks.txt *.scm
    ann.scm:3:1-3:27: Correct.
        (define (sum xs) (go xs 0))
    ann.scm:1:1-2:53: A good accumulator.
        (define (go xs acc) ...
    bo.scm:2:1-2:27: Correct.
        (define (sum l) (loop l 0))
    bo.scm:4:1-5:56: A good accumulator.
        (define (loop l total) ...
    di.scm:2:3-3:53: A good accumulator.
        (define (iter ns a) ...

A remark that's placed outside the answer, or on a helper's name alone, is refused. Nothing is copied to code outside an answer.

### If something is left out
A submission that can't be read, or a remark that can't be placed, gets a warning on standard error and is left out. The rest are still printed.

| Exit code | What it means |
|-|-|
| 0 | Nothing was left out. |
| 1 | A submission or a remark was left out. |
| 2 | The command line is wrong, or the remarks file can't be read. |
| 3 | The output couldn't all be written. |

With `--for`, the whole file still has to be well formed. It's also left out if a name that you asked for isn't defined at its top level, if a name in its answer is defined there twice, or if any top-level definition is named `else`.

## The rules in detail
NOTES.md has the smaller rules that aren't given here.

### The language
Submissions are written in a small part of Scheme, in UTF-8. It has names, numbers, `"strings"`, `#t`, `#f`, `; comments`, and lists in `( )` or `[ ]`. These forms are known:

    (define NAME VALUE)                 (let ((NAME VALUE) ...) BODY ...)
    (define (NAME NAME ...) BODY ...)   (let NAME ((NAME VALUE) ...) BODY ...)
    (lambda (NAME ...) BODY ...)        (let* ((NAME VALUE) ...) BODY ...)
    (cond (TEST VALUE ...) ...)         (letrec ((NAME VALUE) ...) BODY ...)
    (quote DATA), or 'DATA
    (case KEY ((LABEL ...) VALUE ...) ... (else VALUE ...))
    (do ((NAME FIRST STEP) ...) (TEST VALUE ...) COMMAND ...), where any STEP may be missing

A file with a malformed one is left out. Each clause of a `cond` is a list in brackets with at least a test, so `x`, `()` and `'x` aren't clauses, but `(cond (x))` and `(cond)` are accepted. A `quote` takes exactly one item.

A `define` at the top level is global, and its name counts, unless `--for` makes it a helper. One in a body is local, and is the only kind of local that can't be named `define`. A form that starts with `λ` is the same as one that starts with `lambda`, and anywhere else `λ` is an ordinary name. `letrec*` binds as `letrec` does, but is a different word.

A form that starts with `let-values`, `let*-values`, `define-values`, `case-lambda`, `define-syntax`, `let-syntax`, `letrec-syntax` or `quasiquote` isn't part of the language, and its file is left out. Any other list is read as a call.

A local hides any keyword that it's named after, and in quoted data keywords are just data. But a file is left out, with or without `--for`, if it has a top-level definition that's named after the keyword of a known form or of one that isn't part of the language.

### A number on either side
A call of `+`, `*` or `=` that has exactly two arguments, just one of which is a number, is the same fragment whichever side the number is on. So `(= n 0)` is `(= 0 n)`, and `(+ 1 (len rest))` is `(+ (len rest) 1)`, at any depth and with or without `--for`. A remark on such a call, or on code around it, reaches both. Its place, and each copy's place and code, are still those of the student's own text.

- A number is a word such as `0`, `-1`, `0.5` or `1/2`: digits, with any points or slashes, after an optional sign. A string, `#t`, `'1` or `1e3` isn't one. Numbers are compared by their spelling, so `(+ x 1)` isn't `(+ 1.0 x)`.
- Order counts in every other call, such as `(- x 1)`, `(< x 1)`, `(+ x y)`, `(* 2 3)` and `(+ 1 x y)`, and in quoted data.
- Order also counts in a call of a local or a helper that's named `+`, `*` or `=`, since its name mustn't matter. Any other top-level definition of one of those makes no difference: the number can go on either side, whatever that definition does.

### Variables from outside a fragment
Locals that are bound outside a fragment match any locals that were bound in the same order. So a remark on `(car xs)` reaches the `car` of any local. But in `(lambda (a b) …)`, one on `(- a b)` reaches neither `(- b a)` nor `(- a a)`.

With `--for`, a helper's name matches as such a local does. Helpers count as bound before all locals, in the order that they're first met.

### File names in remarks
The file and the place end at the line's first `: `. Copies show a file's name as the command line gave it.

`./NAME` means the file that's given as exactly `./NAME`, or else the one that's given as exactly `NAME`, counting files that were left out. Failing both, it's matched with the ends of paths as any name is, `./` and all, so `./b.scm` doesn't find `late/b.scm`.

### Invisible characters
In a submission, a byte-order mark separates words as a space does, except in a string, where it's part of the spelling. It never takes a column. In a remarks file, any byte-order marks at the start of a line are skipped, so you can join two files that were saved with them.

Control characters are printed as U+FFFD. So are direction marks in a file's name or a student's code. A remark's words keep their direction marks, which Hebrew and Arabic text has around pieces of code. Those are U+061C, U+200E, U+200F, U+202A to U+202E and U+2066 to U+2069.

## Limits
### Results that can mislead you
None of these gives a warning.

- A form that isn't known, such as `match` or `for/list`, is read as a call, which binds and quotes nothing. So renaming one of its variables can change a submission's group.
- With `--for`, a helper that's defined by an unknown form such as `define/contract` is ignored, so different programs can share a group.
- With `--for`, every top-level expression is ignored, even `set!`. So two programs that set a helper to different values there can share a group.
- A remark on a call of a local function reaches calls of any other with matching arguments. One on `(loop (cdr l))` also goes to `(g (cdr l))`, where `g` is a parameter.
- With `--for`, the same goes for a helper, whatever its own code is. A remark on `(go xs 0)` reaches every call of a helper on a local and 0, even if that helper does something else.
- With `--for`, a remark on code that mentions two helpers misses the same text in a file where they're met in the other order.
- File names that aren't UTF-8 can be printed alike.

### File names that are hard to use in a remark
A name can't be quoted, so one with `: ` in it can't be written. One that starts with `#` makes the line a comment, unless you write it as `./#7.scm`. One that ends like `bo-10:30` needs both a line and a column, or it's read as a place in `bo-10`.

### Size and speed
- A thousand submissions of 2 KB each take about 60 ms, and a gigabyte takes a minute.
- A file can have up to 2 GiB, and a larger one is left out with a warning. It needs about 14 times its size in memory, or 40 if it's all brackets. Running out of memory ends the whole run, and so would a class with 4 billion distinct fragments.
- Nesting has no limit, but each level costs time for every variable or helper that's used across it: 50,000 nested `let`s take 3 seconds.
- A file that's made to be slow can hold up a run. 20,000 variables inside 200,000 brackets (0.7 MB) take 13 seconds, and 100,000 strings with one hash (1.8 MB) take 25.

## What's proved
The compiler proves these for every input, in a run that doesn't crash or run out of memory. Each is proved of one step of the work, and relies on the steps that are only tested, which the next section lists. Above all, the proofs take it as given that the program has rightly worked out what each name refers to, what each list is for, and what's in an answer.

- **Different code is never taken for the same.** Two fragments or submissions are treated as the same exactly when they have the same structure and words, with each local known only by where it's bound. That holds even if their hashes collide.
- **Names and layout don't count.** Changing the layout, or the names of locals and helpers, never makes code different, as long as each name is still found to be bound in the same place.
- **Order counts, except for the side that a number is on.** Two lists are the same exactly when they have the same purpose, such as a call or a `cond` clause, and the same items in the same order. The only exception is the side that a number is on in a call of `+`, `*` or `=`. This is proved of one list at a time.
- **No submission is lost.** Every file that you name becomes one submission, or is left out with a warning. One that's left out doesn't change how the others are grouped.
- **The groups are right.** Every submission that was read is listed exactly once, with just those that are the same as it. Members are in the order that they were read, and no group follows a smaller one.
- **No fragment is overlooked.** Every word, string, list and quotation in a submission is found, with the right start and end. With `--for`, the whole answer is shown at a definition of the first name that you asked for.
- **A remark keeps its words.** A line of remarks is skipped exactly when it's blank or starts with `#`, after any byte-order marks at its start. Any other line is refused, or else all that follows its first `: ` is kept as the remark, apart from the blanks around it.
- **The file that a remark names is never a guess.** If a file was given under exactly that name, or else under that name without its `./`, it's the one that's used, and the remark is refused if that file was left out. A shortened name is accepted only if no other file fits it, even one that was left out.
- **A remark goes to the right places.** It's attached to the first fragment that starts at its place, or to the whole program or answer. It's copied to every fragment that's the same as that one, and to no other. Each copy has the right first and last line and column in that student's text, with any mix of LF, CR LF and CR line endings.
- **Trouble shows in the exit code.** If writing the output fails, the code is 3, unless a closed pipe has already ended the run with 141. Otherwise, `groups` picks 1 exactly when a file was left out, and `remarks` picks 1 if a remark was refused.

A few of the proofs also assume that some of the program's own steps, such as reading a submission and formatting text, come to an end without a crash.

## What's only tested
- **Working out what the code means.** The program has to find which names are locals or quoted, where and in what order each local is bound, which `λ` is a `lambda`, and what each list is for. So it's only tested that renaming a local or moving a number keeps a whole submission's group and remarks, and that different `case` labels always change the group.
- **Finding the answer, with `--for`.** That covers which definitions are in it, where helpers are used, and their order. So it's only tested that reordering definitions or changing code outside the answer never changes a group, that such code gets no remarks, and that everyone in a group gets the same ones.
- **Deciding what to refuse.** It's only tested that a malformed form or line of remarks is always reported, that a sound one is accepted, and that names are told from numbers and other literals.
- **Reading what you wrote.** That covers the command line, splitting the remarks file into lines, and picking out each remark's file, line and column.
- **Passing results from one step to the next.** It's only tested that a file's name stays with its own text, that the remarks which were attached are the ones that get printed, and that the program exits with the code that it picked. So are the exit codes that aren't listed as proved.
- **The printed text.** It's only tested that a group's lines name the right files, that groups of one size keep their order, and that a copy shows all of the remark's words and the right code. So are the words of headings and warnings, and which characters are replaced when they're printed.
- **That the program doesn't crash.** Its indexes and arithmetic are checked as it runs, and a failed check would end the whole run. No input is known to fail one. Storing a fragment is proved to crash only at its own check that there's no room for more. That the check allows 4 billion isn't proved.

Besides worked examples, the tests make up programs and whole classes at random, and compare the results with a separate, slow model. Those programs have every known form, both kinds of bracket, unusual spaces, and locals that are named after keywords or operators. Some are given a student's slips, have their numbers moved, or have up to five helpers shuffled, renamed and rewritten. They're also run with a hash under which everything collides. Other tests give each keyword every list of up to three items out of eleven kinds, and print every character of Unicode.

## Working on the code
A submission is read into a flat list of nodes, and each distinct subtree is stored once in a hash table. From there on, a fragment is one 32-bit number.

| Job | Modules in src/ |
|-|-|
| Run the two commands | main |
| Read a program, and count its lines and columns | syntax, position |
| Find where each local is bound, and refuse malformed forms | scopes, keywords, definitions |
| With `--for`, make the helpers locals too, and mark what's ignored | answer |
| Number the variables, and store each subtree once | shapes, list_key, shape_table |
| Keep the submissions, and group them | classroom |
| Read a line of remarks, find its file, and keep the remark or refuse it | remarks_file, file_names, remarks, problems |
| Find where remarks are copied to, and print the results | occurrences, report, printable |
| Say what the results should be, for the proofs | notation, resolved, trees, and those in proofs/ |

A module's tests are beside it, and the model is src/model.tests. The tests in src/end_to_end/ run whole commands on a simulated machine, and the scripts in test/ run the built program on large inputs. To check a change, run `stet prove --thorough` and then `stet test --thorough --scripts`. slow/huge.sh tries a class of over 4 GiB, and is run by hand.
