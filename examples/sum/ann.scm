(define (sum xs)
  (if (= (length xs) 0)
      0
      (+ (car xs) (sum (cdr xs)))))
