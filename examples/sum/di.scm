(define (sum xs) (foldl + 0 xs))
