# Reviews

## 2027-01-09, of b0a1f2e
One bug was found, and it's a small one.

### What was tried
- About 22,000 drawn classes of 14 files, against a new model that was written for this review. They had every known form, renamings, moved numbers, locals named as keywords or operators, slips and mixed line endings. Both commands were run, with and without `--for`. Every group, exit code and copied remark (3 million) agreed. The model accepted the files of bug 1, which was found by hand.
- Odd command lines and file names, names that aren't UTF-8, links, a named pipe, files cut short, the same file twice, odd lines of remarks, the output fed back in, a full disk and a closed pipe.
- 30,000 files with 10,000 remarks (2 s), a file of exactly the largest size (7 s) and one a byte larger (left out), ten million quote marks (4 s, 1.2 GB), and very deep or wide `let`s, `cond`s and helpers. Nothing panicked.

### Bugs
**1. A malformed `cond` or `quote` is accepted with no warning, and the code in such a `cond` misses its remarks.** Here two students leave out the brackets around their clauses:

    a.scm   (define (f n) (cond (= n 0) 1 else 2))
    b.scm   (define (f n) (cond (= 0 n) 1 else 2))
    c.scm   (define (f n) (cond ((= n 0) 1) (else 2)))
    r.txt   c.scm:1:22: Use zero?

- The right answer: a.scm and b.scm are left out, each with a warning, and the exit code is 1. README.md gives the form as `(cond (TEST VALUE ...) ...)`, which `1`, `else` and `2` don't fit, and NOTES.md says that a file with a malformed form is left out. The same slip in a `case` is reported.
- What it did: `shapes groups a.scm b.scm c.scm` printed three groups of one. `shapes remarks r.txt a.scm b.scm c.scm` printed the remark for c.scm alone, and exited with 0. Neither gave a warning, so nothing tells the instructor that two files are broken.
- It also accepts `(cond ((= n 0) 1) else 2)`, `(cond x)`, `(cond ())`, `(quote)` and `(quote a b)`.

### For the owner to decide
README.md or NOTES.md gives each of these, so they aren't bugs. Each was tried, and could hurt a user. Only the last two give a warning.

1. **With `--for`, a remark reaches calls of unrelated helpers.** "This walks the whole list", placed on `(= (len xs) 0)`, went to `(= 0 (head xs))`, where `head` is just `car`. It also went to `(= 0 (g xs))`, where `g` is a parameter. Those students get feedback that's false.
2. **With `--for`, a remark can miss the very same code.** Two files have the same text for the helpers `sq` and `sum`, and `sum` calls `sq` and itself. One has `(define (f xs) (sum xs))`, and the other has `(define (f xs) (sq (sum xs)))`. A remark on the first one's definition of `sum` reaches both without `--for`, but only the first with `--for f`, since the helpers are met in another order.
3. **With `--for`, programs that behave differently can share a group,** and so a remark such as "Correct". That happened with a top-level `(set! k 1)` against `(set! k 2)`, and with `(define j 1) (define k j)` against the opposite order, which can't run. It also happened with different helpers that were written with `define/contract`, and a third file that had no helper at all.
4. **A program's own `+`, `*` or `=` follows two rules.** After `(define (+ a b) (- a b))`, `(+ 1 x)` and `(+ x 1)` share a group. But if `--for` makes a program's own `*` a helper, `(* n 2)` and `(* 2 n)` don't, though the ticket says that moving the number never changes a group.
5. **Renaming a variable of an unknown form changes the group,** as in `(for/list ([x l]) x)` against `(for/list ([y l]) y)`.
6. **A remark on a file such as `#1.scm` is dropped as a comment.** And one on the whole of a file named `bo-10:2` goes to line 2 of `bo-10`, if that's a submission too.
7. **Some everyday files are left out:** one that starts with `#lang racket`, has a `define` in a `cond` clause or a `begin`, or has one Latin-1 letter in a comment.
8. **One Latin-1 letter in the remarks file stops the run,** and the warning doesn't say which line it's on.
