(define (go xs acc)
  (if (null? xs) acc (go (cdr xs) (+ acc (car xs)))))
(define (sum xs) (go xs 0))
