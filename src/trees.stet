// The whole trees that shapes stand for. Only claims use these, since the program never builds one.
import ./list_key { Part }
import ./shape_table { Kind, Shape, Stored, number_in, word_in }

// A local's atom has no spelling. Instead, a list has the numbers that it gives each item's locals.
pub spec type Tree = atom(kind: Kind, spelling: List<u8>) | list(kind: Kind, items: Items)
pub spec type Items = no_more | item(tree: Tree, numbers: List<u64>, rest: Items)

// Returns none if the table doesn't have all of this tree.
pub spec fn shape_of(stored: [Stored], tree: Tree) -> Shape? {
  match tree {
    :atom(kind, spelling) if not has_items(kind) => number_in(stored, kind, spelling)
    :list(kind, items) if has_items(kind) =>
      number_in(stored, kind, list_key.key_of(try parts_of(stored, items)))
    else => none
  }
}

spec fn has_items(kind: Kind) -> Bool {
  kind is not :word | :quoted_name | :binder | :variable | :ignored_atom
}

// A key has its list's last item first.
pub spec fn parts_of(stored: [Stored], items: Items) -> List<Part>? {
  :item(tree, numbers, rest) = items else return []
  (try parts_of(stored, rest)) + [Part { shape: try shape_of(stored, tree), numbers }]
}

// Two different trees never have one shape.
pub proof fn never_merged(stored: [Stored], first: Tree, second: Tree) {
  claim if shape_of(stored, first) is some(shape) and shape_of(stored, second) == shape {
    first == second
  }

  if first is :list(_, ours) and second is :list(_, theirs) {
    list_key.keys_differ(parts_of(stored, ours) else [], parts_of(stored, theirs) else [])
    items_never_merged(stored, ours, theirs)
  }
}

proof fn items_never_merged(stored: [Stored], first: Items, second: Items) {
  claim if parts_of(stored, first) is some(parts) and parts_of(stored, second) == parts {
    first == second
  }

  if first is :item(our_tree, _, our_rest) and second is :item(their_tree, _, their_rest) {
    never_merged(stored, our_tree, their_tree)
    items_never_merged(stored, our_rest, their_rest)
  }
}

// The table has a word for a tree's shape just when the tree is that word.
pub proof fn word_is_kept(stored: [Stored], tree: Tree, shape: Shape) {
  require shape_of(stored, tree) == shape
  claim if tree is :atom(:word, word) {
    word_in(stored, shape) == word
  } else {
    word_in(stored, shape) is none
  }
}

// A tree keeps its shape, whatever is added to the table.
pub proof fn keeps_shape(earlier: [Stored], later: [Stored], tree: Tree) {
  require earlier.is_prefix_of(later)
  claim if shape_of(earlier, tree) is some(shape) { shape_of(later, tree) == shape }

  if tree is :list(_, items) { keeps_parts(earlier, later, items) }
}

pub proof fn keeps_parts(earlier: [Stored], later: [Stored], items: Items) {
  require earlier.is_prefix_of(later)
  claim if parts_of(earlier, items) is some(parts) { parts_of(later, items) == parts }

  if items is :item(tree, _, rest) {
    // By induction, the first item keeps its shape, and so do the rest.
    keeps_shape(earlier, later, tree)
    keeps_parts(earlier, later, rest)
  }
}
