// What's true of a Reader between two tokens.
part of syntax

// The span that a node will have once it's closed.
spec fn final_span(text: [u8], token: Token, start: Int) -> Span {
  Span { start, end: if token is :quote_mark { start + 1 } else { item_end(text, start) } }
}

spec fn is_closed(text: [u8], node: Node) -> Bool {
  node.end == final_span(text, node.token, node.start).end
    and notation.ends_with_code(text, node.end)
}

// This leaves out the root, which is filled in last.
spec fn final_spans(text: [u8], nodes: [Node]) -> [Span] {
  nodes[min(1, nodes.size)..].map(node => final_span(text, node.token, node.start))
}

// Where the list or quotation at `start` ends, if one of its items ends at `end`.
spec fn end_after_item(text: [u8], start: Int, end: Int) -> Int {
  if text.get(start) == '\'' { end } else { list_end(text, end) }
}

// Every node that isn't open has its final end, and each open list is an item of the one before it.
spec fn Reader.is_sound(self) -> Bool {
  @nodes.size > 0
    and (every list in @open { 0 < list < @nodes.size and @nodes[list].token is :list })
    and (every index in 1..@nodes.size {
      node = @nodes[index]
      is_closed(@text, node) or any list in @open { list == index }
    })
    and (every depth in 1..@open.size {
      outer = @start_of(@open[depth - 1])
      item_end(@text, outer)
        == end_after_item(@text, outer, item_end(@text, @start_of(@open[depth])))
    })
}

spec fn Reader.start_of(self, list: Int) -> Int { @nodes.get(list)?.start else 0 }

spec fn Reader.innermost_start(self) -> Int? { @start_of(try @open.last()) }

// Reading on from `at` leads to the end of the innermost open list.
spec fn Reader.is_read_to(self, at: Int) -> Bool {
  @is_sound()
    and if @innermost_start() is some(start) {
      item_end(@text, start)
        == if @text.get(start) == '\'' {
          item_end(@text, next_code(@text, at))
        } else {
          list_end(@text, at)
        }
    } else {
      true
    }
}

spec fn Reader.has_item_ending_at(self, end: Int) -> Bool {
  start = @innermost_start() else return true
  item_end(@text, start) == end_after_item(@text, start, end)
}

// An open list counts as empty until it's closed, and no earlier node reaches past its start.
spec fn Reader.is_nested_before(self, at: Int) -> Bool {
  is_nested(@nodes)
    and (every node in @nodes { node.end <= at })
    and (every index in 1..@nodes.size { @nodes[index].start < at })
    and (every depth, list in @open {
      every outer in 0..depth { @open[outer] < list }
    })
    and every list in @open {
      every index, node in @nodes { index >= list or node.after <= list }
    }
}
