# Notes

## Open questions
- **Which teaching language?** SPEC.md doesn't define one. This reads a small part of Scheme.
- **Is a top-level helper's name a local variable?** Taken as no, since an exercise asks for its
  functions by name. Two submissions that name a top-level helper differently are in different groups.
- **When are two fragments equal, if they use variables that are bound outside them?** Taken as: when
  those variables were bound in the same order, whatever else is in scope. So a remark on `(- b a)`
  follows it into a `let`, but isn't copied to `(- a b)`.

## Rules that must always hold
1. Consistently renaming local variables never changes a submission's group.
2. Two different trees are never merged, even if their hashes collide.
3. A remark is copied to every place where its fragment occurs, and to no other.
4. Every copied remark points to the right lines in that student's original text.
5. No submission is lost: each is in exactly one group, or is reported as left out. A broken one never
   spoils the results for the others.
