# FILE:LINE:COLUMN is one fragment, FILE:LINE is the first on that line, and FILE is all of it.
ann.scm:2:7: length walks the whole list. Use null? instead.
ann.scm: Correct. Can you make it tail-recursive?
