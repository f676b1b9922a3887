// What's on a Builder's stacks, as it goes from a program's last node to its first.
part of shapes

// The stacks have the fragments from the node `from` on that aren't inside one another.
spec fn Builder.is_built_to(self, stored: [Stored], program: Program, from: Int) -> Bool {
  are_items(@items, stored, program, from, program.nodes.size)
    and @variables == program.locals_of_items(from, program.nodes.size)
}

// These stand for the items that are the nodes from..to, with the first on top.
spec fn are_items(items: [Item], stored: [Stored], program: Program, from: Int, to: Int) -> Bool {
  decreases items.size
  claim if result { items.size == item_count(program, from, to) }
  claim if result {
    variable_total(items) == program.locals_of_items(from, to).size
  }

  if not 0 <= from < to <= program.nodes.size { return items.is_empty() }
  top = items.last() else return false
  trees.shape_of(stored, program.tree_at(from)) == top.shape
    and top.variable_count == program.outer_locals(from).size
    and are_items(items[..items.size - 1], stored, program, program.after(from), to)
}

spec fn item_count(program: Program, from: Int, to: Int) -> Int {
  decreases to - from
  claim result >= 0

  if 0 <= from < to <= program.nodes.size {
    1 + item_count(program, program.after(from), to)
  } else {
    0
  }
}

proof fn items_are_kept(
  items: [Item],
  earlier: [Stored],
  later: [Stored],
  program: Program,
  from: Int,
) {
  require earlier.is_prefix_of(later), are_items(items, earlier, program, from, program.nodes.size)
  decreases items.size
  claim are_items(items, later, program, from, program.nodes.size)

  if items.size > 0 {
    trees.keeps_shape(earlier, later, program.tree_at(from))
    items_are_kept(items[..items.size - 1], earlier, later, program, program.after(from))
  }
}

// A list's items are on top, and below them are those that follow the list.
proof fn stacks_split(items: [Item], stored: [Stored], program: Program, from: Int, to: Int) {
  spec end = program.nodes.size
  spec below = items.size - item_count(program, from, to)

  require 0 <= from <= to <= end, every inner in from..to { program.after(inner) <= to }
  require are_items(items, stored, program, from, end)
  decreases to - from

  claim below >= 0
    and are_items(items[..below], stored, program, to, end)
    and are_items(items[below..], stored, program, from, to)
  claim program.locals_of_items(from, end)
    == program.locals_of_items(to, end) + program.locals_of_items(from, to)

  if from < to {
    stacks_split(items[..items.size - 1], stored, program, program.after(from), to)
  }
}

proof fn parts_agree(
  items: [Item],
  variables: [u32],
  numbered: [u32],
  stored: [Stored],
  program: Program,
  from: Int,
  to: Int,
) {
  require are_items(items, stored, program, from, to),
    program.locals_of_items(from, to).is_prefix_of(variables)
  decreases items.size
  claim trees.parts_of(stored, program.items(from, to, numbered))
    == parts_of(items, variables, numbered)

  if items.size > 0 {
    parts_agree(
      items[..items.size - 1],
      variables,
      numbered,
      stored,
      program,
      program.after(from),
      to,
    )
  }
}

// With the first on top, these are an operator, a number, and something else.
spec fn is_number_first(items: [Item], stored: [Stored]) -> Bool {
  items.size == 3
    and word_in(stored, items[2].shape) is some(head)
    and resolved.spells_operator(head)
    and is_number_in(stored, items[1])
    and not is_number_in(stored, items[0])
}

spec fn is_number_in(stored: [Stored], item: Item) -> Bool {
  word_in(stored, item.shape) is some(word) and resolved.spells_number(word)
}

// Putting a call's number last on the stack does the same to its tree.
proof fn call_parts_agree(
  items: [Item],
  variables: [u32],
  numbered: [u32],
  stored: [Stored],
  program: Program,
  from: Int,
  to: Int,
) {
  require are_items(items, stored, program, from, to),
    program.locals_of_items(from, to).is_prefix_of(variables)

  spec moved = if is_number_first(items, stored) { [items[1], items[0], items[2]] } else { items }
  claim trees.parts_of(stored, resolved.with_number_last(program.items(from, to, numbered)))
    == parts_of(moved, variables, numbered)

  parts_agree(items, variables, numbered, stored, program, from, to)
  if items.size == 3 {
    left = program.after(from)
    right = program.after(left)
    prove are_items(items[..2], stored, program, left, to)
    prove are_items(items[..1], stored, program, right, to)
    trees.word_is_kept(stored, program.tree_at(from), items[2].shape)
    trees.word_is_kept(stored, program.tree_at(left), items[1].shape)
    trees.word_is_kept(stored, program.tree_at(right), items[0].shape)
  }
}

spec fn variable_total(items: [Item]) -> Int { items.sum(item => item.variable_count) }

// Each item takes the next of `variables`.
spec fn parts_of(items: [Item], variables: [u32], numbered: [u32]) -> [Part] {
  last = items.last() else return []
  earlier = items[..items.size - 1]
  (from, to) = (variable_total(earlier), variable_total(items))
  used = if 0 <= from <= to <= variables.size { variables[from..to] } else { [] }
  parts_of(earlier, variables, numbered)
    + [Part { shape: last.shape, numbers: list_key.numbers_of(used, numbered) }]
}

spec fn have_node_shapes(fragments: [Fragment], stored: [Stored], program: Program) -> Bool {
  every index, one in fragments { trees.shape_of(stored, program.tree_at(index)) == one.shape }
}

spec fn are_outer_locals(locals_of: Map<u32, List<u32>>, program: Program) -> Bool {
  every node, locals in locals_of { locals == program.outer_locals(node) }
}

// These stand for those nodes, with the first on top.
spec fn are_forms(items: [Item], stored: [Stored], program: Program, nodes: [u32]) -> Bool {
  decreases items.size
  claim if result { variable_total(items) == program.locals_of_forms(nodes).size }

  first = nodes.first() else return items.is_empty()
  top = items.last() else return false
  trees.shape_of(stored, program.tree_at(first)) == top.shape
    and top.variable_count == program.outer_locals(first).size
    and are_forms(items[..items.size - 1], stored, program, nodes[1..])
}

proof fn form_parts_agree(
  items: [Item],
  variables: [u32],
  numbered: [u32],
  stored: [Stored],
  program: Program,
  nodes: [u32],
) {
  require are_forms(items, stored, program, nodes),
    program.locals_of_forms(nodes).is_prefix_of(variables)
  decreases items.size
  claim trees.parts_of(stored, program.forms(nodes, numbered))
    == parts_of(items, variables, numbered)

  if items.size > 0 {
    form_parts_agree(items[..items.size - 1], variables, numbered, stored, program, nodes[1..])
  }
}
