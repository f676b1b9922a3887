// The words that start a form which isn't a call, unless a local hides them.

// A foreign form is one of Scheme's that binds or quotes, and so would be misread as a call.
pub type Keyword = quote | cond | case | lambda | define | let | let_star | letrec | do | foreign

pub table keyword_named(name: [u8]) -> Keyword? {
  "quote"               => :quote
  "cond"                => :cond
  "case"                => :case
  "lambda" or "λ"       => :lambda
  "define"              => :define
  "let"                 => :let
  "let*"                => :let_star
  "letrec" or "letrec*" => :letrec
  "do"                  => :do
  "let-values"          => :foreign
  "let*-values"         => :foreign
  "define-values"       => :foreign
  "case-lambda"         => :foreign
  "define-syntax"       => :foreign
  "let-syntax"          => :foreign
  "letrec-syntax"       => :foreign
  "quasiquote"          => :foreign
  else                  => none
}
