# Reviews

## 2027-01-09, of b0a1f2e
One bug was found, and it's a small one.

### What was tried
- About 22,000 drawn classes of 14 files, against a new model that was written for this review. They had every known form, renamings, moved numbers, locals named as keywords or operators, slips and mixed line endings. Both commands were run, with and without `--for`. Every group, exit code and copied remark (3 million) agreed. The model accepted the files of bug 1, which was found by hand.
- Odd command lines and file names, names that aren't UTF-8, links, a named pipe, files cut short, the same file twice, odd lines of remarks, the output fed back in, a full disk and a closed pipe.
- 30,000 files with 10,000 remarks (2 s), a file of exactly the largest size (7 s) and one a byte larger (left out), ten million quote marks (4 s, 1.2 GB), and very deep or wide `let`s, `cond`s and helpers. Nothing panicked.

### Bugs
**1. A malformed `cond` or `quote` is accepted with no warning, and the code in such a `cond` misses its remarks.** Here two students leave out the brackets around their clauses:

    a.scm   (define (f n) (cond (= n 0) 1 else 2))
    b.scm   (define (f n) (cond (= 0 n) 1 else 2))
    c.scm   (define (f n) (cond ((= n 0) 1) (else 2)))
    r.txt   c.scm:1:22: Use zero?

- The right answer: a.scm and b.scm are left out, each with a warning, and the exit code is 1. README.md gives the form as `(cond (TEST VALUE ...) ...)`, which `1`, `else` and `2` don't fit, and NOTES.md says that a file with a malformed form is left out. The same slip in a `case` is reported.
- What it did: `shapes groups a.scm b.scm c.scm` printed three groups of one. `shapes remarks r.txt a.scm b.scm c.scm` printed the remark for c.scm alone, and exited with 0. Neither gave a warning, so nothing tells the instructor that two files are broken.
- It also accepts `(cond ((= n 0) 1) else 2)`, `(cond x)`, `(cond ())`, `(quote)` and `(quote a b)`.

### For the owner to decide
README.md or NOTES.md gives each of these, so they aren't bugs. Each was tried, and could hurt a user. Only the last two give a warning.

1. **With `--for`, a remark reaches calls of unrelated helpers.** "This walks the whole list", placed on `(= (len xs) 0)`, went to `(= 0 (head xs))`, where `head` is just `car`. It also went to `(= 0 (g xs))`, where `g` is a parameter. Those students get feedback that's false.
2. **With `--for`, a remark can miss the very same code.** Two files have the same text for the helpers `sq` and `sum`, and `sum` calls `sq` and itself. One has `(define (f xs) (sum xs))`, and the other has `(define (f xs) (sq (sum xs)))`. A remark on the first one's definition of `sum` reaches both without `--for`, but only the first with `--for f`, since the helpers are met in another order.
3. **With `--for`, programs that behave differently can share a group,** and so a remark such as "Correct". That happened with a top-level `(set! k 1)` against `(set! k 2)`, and with `(define j 1) (define k j)` against the opposite order, which can't run. It also happened with different helpers that were written with `define/contract`, and a third file that had no helper at all.
4. **A program's own `+`, `*` or `=` follows two rules.** After `(define (+ a b) (- a b))`, `(+ 1 x)` and `(+ x 1)` share a group. But if `--for` makes a program's own `*` a helper, `(* n 2)` and `(* 2 n)` don't, though the ticket says that moving the number never changes a group.
5. **Renaming a variable of an unknown form changes the group,** as in `(for/list ([x l]) x)` against `(for/list ([y l]) y)`.
6. **A remark on a file such as `#1.scm` is dropped as a comment.** And one on the whole of a file named `bo-10:2` goes to line 2 of `bo-10`, if that's a submission too.
7. **Some everyday files are left out:** one that starts with `#lang racket`, has a `define` in a `cond` clause or a `begin`, or has one Latin-1 letter in a comment.
8. **One Latin-1 letter in the remarks file stops the run,** and the warning doesn't say which line it's on.

## 2027-01-09, of d6fc6f2
This second review looked where the first didn't. One more bug was found, and it's small too. The code hasn't changed, so the bug above is still open.

### What was tried
- Every tree of up to five parts, made of 13 words that include the main keywords (75,110 trees), beside a renamed copy with other brackets and line endings, with and without `--for`. Nothing panicked, each copy was accepted or refused as its original was, and no wrong group was seen.
- The words and place of the warning for 42 broken files, the order of ties among 2,856 groups, and README.md's examples of remarks.
- Every Unicode character in a remark, stray invisible characters in submissions, remarks files that were joined together, and odd names after `--for`.
- 20,000 warnings and 20,000 copies, sent to a slow pipe, socket and terminal, both blocking and not. Nothing was lost. Also closed streams, a limit on file size, and 1,000 runs while a submission was being replaced or rewritten.
- 120,000 files (1 s), 5,000 names after `--for` (1 s), and files of up to 70 MB of regular keys that might crowd the hash table (under 2 s each). The slowest was 20,000 remarks on one 2 MB file (15 s), which no instructor would write.

### Bugs
**1. A byte-order mark that isn't a submission's first character is read as code, with no warning.** It happens when a heading or a starter file is put in front of a file that was saved with one:

    printf '(define (f x) (car x))\n' > a.scm
    printf '\357\273\277(define (f x) (car x))\n' > bom.scm
    { echo '; Bo'; cat bom.scm; } > b.scm
    printf 'a.scm: Correct.\na.scm:1:15: Is it empty?\n' > r.txt

- The right answer: b.scm is bom.scm with a comment added, so all three share a group, and all get "Correct." Its `(car x)` is at 2:15-2:21, since NOTES.md says that a byte-order mark takes no column. Leaving b.scm out with a warning would at least tell the instructor.
- What it did: `shapes groups a.scm bom.scm b.scm` put b.scm in a group of its own. `shapes remarks r.txt a.scm bom.scm b.scm` didn't give it "Correct.", put its `(car x)` at 2:16-2:22, and exited with 0. Nothing that's visible in the file shows why.
- A submission that starts with two marks goes the same way, though a remarks file may start with two. With `--for f` it gets its remarks, but the columns are still off by one.
- NOTES.md says that a zero-width space is part of a name. If that's meant to cover a later byte-order mark as well, this is a limit instead, and its line on columns says too much.

### For the owner to decide
These are in addition to the eight above. Each was tried, and could be deliberate. Only the last gives a warning.

1. **Students whose file names aren't UTF-8 can't be told apart.** `Иван.scm` and `Олег.scm` in Windows-1251, as an old zip file may give them, are grouped rightly, but both are printed as `����.scm`. A remark that uses the printed name is refused.
2. **Without `--for`, a top-level definition doesn't hide a keyword.** After a student's own `(define (quote s) (string-append "<" s ">"))`, `(define (f x y) (quote x))` shares a group with `(define (f y x) (quote x))`, which uses the other argument. It doesn't share one with its own renaming, `(define (f p q) (quote p))`.
3. **A remark on a call of a local function reaches calls of any other,** even without `--for`. "Good tail call", placed on a named `let`'s `(loop (cdr l))`, went to `(g (cdr l))`, where `g` is a parameter.
4. **Direction marks in a remark are printed as U+FFFD.** Hebrew or Arabic text often has them around a piece of code, so the student reads `�null?�`.
5. **`1e-3` isn't a number,** so `(* x 1e-3)` and `(* 1e-3 x)` are in different groups.
6. **When two remarks files are joined, a byte-order mark on the second loses its first remark.** The warning says that no submission has that name, though the name looks right.
