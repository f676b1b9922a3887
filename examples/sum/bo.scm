; Exercise 3: add up a list
(define (sum numbers)
  (if (= (length numbers)
         0)
      0 ; nothing left
      (+ (car numbers)
         (sum (cdr numbers)))))
