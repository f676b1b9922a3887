// Rewrites a program at some of its nodes, for tests.
import ./syntax { Node }

pub data Change { node: Node, spelling: Text }

// The changes have to be in the order of the text. All that's between them is kept.
pub fn respelled(text: Str, changes: [Change]) -> Text {
  var rewritten = "", copied = 0
  for change in changes {
    rewritten.add("{text[copied..change.node.start]}{change.spelling}")
    copied = change.node.end
  }

  rewritten + text[copied..]
}
