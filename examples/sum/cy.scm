(define (sum items)
  (let loop ([rest items] [total 0])
    (cond [(= (length rest) 0) total]
          [else (loop (cdr rest) (+ total (car rest)))])))
