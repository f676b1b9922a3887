ann.scm: Correct.
ann.scm:1: A good accumulator.
