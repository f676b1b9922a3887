(define (sum ns)
  (define (iter ns a)
    (if (null? ns) a (iter (cdr ns) (+ a (car ns)))))
  (iter ns 0))
