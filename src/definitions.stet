// Finds the name in a `define`, and says which names one can't have.
import ./keywords { keyword_named }
import ./syntax { Mistake, Syntax }

// Both are nodes. Only (define (NAME NAME ...) BODY ...) has a heading, which is its inner list.
pub data Signature { name: Int, heading: Int? }

// Reads the item after the keyword, and fails if it has no name. The rest isn't checked.
pub fn signature_of(tree: Syntax, definition: Int) -> Signature {
  second = tree.item(definition, 1) else fail tree.error(:bad_define, definition)
  signature = match tree.item(second, 0) {
    some(name) => Signature { name, heading: second }
    none => Signature { name: second, heading: none }
  }

  if tree.token(signature.name) is not :name { fail tree.error(:bad_define, signature.name) }
  signature
}

// Where a definition is. With --for, one at the top level may become a helper.
pub type Level = body | top_level | top_level_with_for

// Fails if the definition has a forbidden name. One with no name at all passes this check.
pub fn check_name(tree: Syntax, definition: Int, level: Level) {
  signature = signature_of(tree, definition) catch _ { return }
  if mistake_in_name(tree.spelling(signature.name), level) is some(mistake) {
    fail tree.error(mistake, signature.name)
  }
}

fn mistake_in_name(name: [u8], level: Level) -> Mistake? {
  match level {
    // Its calls would look like the body's other definitions.
    :body if name == "define".bytes => :named_define
    // Only a local hides a keyword, so its calls would be read as that keyword's form.
    :top_level | :top_level_with_for if keyword_named(name) is not none => :named_keyword
    // Each else clause would be taken for a use of this helper.
    :top_level_with_for if name == "else".bytes => :named_else
    else => none
  }
}
