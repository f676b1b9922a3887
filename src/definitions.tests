import random
import ./answer
import ./model
import ./scopes { Role }

// Which fault is reported depends on the order of the checks, so these tests run them all.
fn roles_in(text: Str, asked: [Text] = []) -> List<Role> {
  answer.resolve(syntax.parse(text), asked).roles
}

test "a top-level definition can't be named after a keyword, whether it's called or not" {
  keyword = each(model.keywords)
  above = "(define (f x) {each("x", "({keyword} x)", "(let)")}) (define "
  asked: List<Text> = if keyword == "else" or each(false, true) { ["f"] } else { [] }
  mistake: syntax.Mistake = if keyword == "else" { :named_else } else { :named_keyword }
  expect roles_in("{above}{keyword} 1)", asked) fails syntax.SyntaxError {
    mistake,
    offset: above.size,
  }

  expect roles_in("{above}({keyword} y) y)", asked) fails syntax.SyntaxError {
    mistake,
    offset: above.size + 1,
  }
}

test "a global can't be named define, even where its heading looks like a definition" {
  text = each("(define (define x y) x) (define (f z) z)", "(define (define) 1)")
  expect roles_in(text) fails syntax.SyntaxError { mistake: :named_keyword, offset: 9 }
}

test "whatever a top-level definition is named, it's refused at that name or is read as any other" (
  seed: u32,
) {
  var rng = random.new(seed)
  :accepted(program, _) = model.solution(model.draw_forms(edit rng), ["c"]) else return

  // Its locals and helpers are v0, v1 and so on, so none of them can hide the new name.
  words = program.renamed.split(' ').list()
  with_for = each(false, true)
  asked: List<Text> = if with_for { ["c"] } else { [] }
  roles = roles_in(program.renamed, asked)
  for name in model.keywords + ["if", "set!", "quote*"] {
    changed = words.map(word => if word == "c" { "{name}" } else { "{word}" }).join(" ")
    found = roles_in(changed, asked.map(_ => "{name}")) catch syntax.SyntaxError(error) {
      expect model.keywords.has(name) and (with_for or name != "else")
      expect changed[..error.offset].trim_suffix("( ").ends_with("( define ")

      // A call such as (c let) can become such a definition too, further up.
      refused = changed[error.offset..].cut(' ').0
      expect refused == name or (name == "define" and model.keywords.has(refused))
      continue
    }

    expect found == roles
  }
}

test "a body's definition can't be named define, whatever is beside it" {
  program = each(
    "(define (f) (define h 1) (define g 2) g)",
    "(define (f) (define g 2) (define h 1) g)",
    "(let () (define (h x) x) (define (g y) (h y)) (define k 2) (g k))",
    "(lambda (a) (define h g) (h a 1))",
  )
  expect roles_in(program) succeeds
  expect roles_in(program.replace("h", "define")) fails syntax.SyntaxError {
    mistake: :named_define,
    ..,
  }
}

test "a definition that's named define gets the warning, even if it's called further up" {
  call = each("(define g 2)", "(define 1 2)", "(define)")
  above = "(let () (define g 1) {call} (define "
  expect roles_in("{above}define +) g)") fails syntax.SyntaxError {
    mistake: :named_define,
    offset: above.size,
  }
}

// If the word at this index stands where a definition has its name, says how deep that definition
// is.
fn definition_depth(words: [Text], at: Size) -> Int? {
  start = if words[..at].last_items(2).join(" ") is "( define" {
    at - 2
  } else if words[..at].last_items(3).join(" ") is "( define (" {
    at - 3
  } else {
    return none
  }

  words[..start].count(word => word == "(") - words[..start].count(word => word == ")")
}

test "naming any body's definition define is refused at that name" (seed: u32) {
  words = model.program(seed, 3).renamed.split(' ').map(word => "{word}")
  for at, word in words {
    depth = definition_depth(words, at) else continue
    if not word.starts_with("v") { continue }

    // Further up the same body, (h h 1) or (h define) becomes such a definition too, and is first.
    changed = words.map(one => if one == word { "define" } else { "{one}" })
    var first = at
    for earlier in reverse 0..at {
      is_in_call = words[..earlier].last_items(2).has(word)
      if is_in_call
          and changed[earlier] == "define"
          and definition_depth(changed, earlier) == depth {
        first = earlier
      }
    }

    offset = changed[..first].join(" ").size + 1
    expect roles_in(changed.join(" ")) fails syntax.SyntaxError { mistake: :named_define, offset }
  }
}
