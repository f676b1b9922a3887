(define (square n) (* n n))
(define (sum l) (loop l 0))
(display (sum '(1 2 3)))
(define (loop l total)
  (if (null? l) total (loop (cdr l) (+ total (car l)))))
