// Says what tree each node of a resolved program is, by plain recursion. Only claims use this, and
// it has to share no code with src/shapes.stet, which is proved against it.
import ./list_key
import ./scopes { Role, Scopes }
import ./shape_table { Kind }
import ./syntax { Node }
import ./trees { Items, Tree }

pub data Program { text: List<u8>, nodes: List<Node>, scopes: Scopes }

// If there's an answer, it stands in for the whole program, which is the first node.
pub spec fn Program.fragment_tree(self, index: Int) -> Tree {
  if index == 0 and not @scopes.answer.is_empty() { @answer_tree() } else { @tree_at(index) }
}

// It's the tree of a program that has just the answer's definitions, in the answer's order.
pub spec fn Program.answer_tree(self) -> Tree {
  :list(:program, @forms(@scopes.answer, in_order(@locals_of_forms(@scopes.answer))))
}

// The items that are these nodes, in a list that has numbered these locals.
pub spec fn Program.forms(self, nodes: [u32], numbered: [u32]) -> Items {
  first = nodes.first() else return :no_more
  numbers = list_key.numbers_of(@outer_locals(first), numbered)
  :item(@tree_at(first), numbers, @forms(nodes[1..], numbered))
}

// The last node's come first.
pub spec fn Program.locals_of_forms(self, nodes: [u32]) -> [u32] {
  first = nodes.first() else return []
  @locals_of_forms(nodes[1..]) + @outer_locals(first)
}

pub spec fn Program.tree_at(self, index: Int) -> Tree {
  decreases (@nodes.size - index, 0)

  node = @nodes.get(index) else return :atom(:word, [])
  role = @role(index)
  if node.token is :list | :program {
    items = @items(index + 1, @after(index), in_order(@locals_of_items(index + 1, @after(index))))
    if node.token is :program { return :list(:program, items) }
    kind = list_kind(role)
    return :list(kind, if kind is :list { with_number_last(items) } else { items })
  }

  spelling = @spelling(index)
  match role {
    :binder(_) => :atom(:binder, [])
    :variable(_) => :atom(:variable, [])
    :lambda_word => :atom(:word, "lambda".bytes)
    :ignored => :atom(:ignored_atom, [])
    :quoted if node.token is not :literal => :atom(:quoted_name, spelling)
    else => :atom(:word, spelling)
  }
}

// A call like (+ 1 n) has the tree of (+ n 1).
pub spec fn with_number_last(items: Items) -> Items {
  :item(head, in_head, :item(left, in_left, :item(right, in_right, :no_more))) =
    items else return items
  if not is_operator(head) or not is_number(left) or is_number(right) { return items }
  :item(head, in_head, :item(right, in_right, :item(left, in_left, :no_more)))
}

spec fn is_operator(tree: Tree) -> Bool { tree is :atom(:word, word) and spells_operator(word) }

spec fn is_number(tree: Tree) -> Bool { tree is :atom(:word, word) and spells_number(word) }

pub spec fn spells_operator(word: [u8]) -> Bool {
  word == "+".bytes or word == "*".bytes or word == "=".bytes
}

// A number has a digit, and nothing but digits, points and slashes after any sign.
pub spec fn spells_number(word: [u8]) -> Bool {
  (any byte in word { byte is '0'..='9' }) and every at, byte in word {
    byte is '0'..='9' | '.' | '/' or (at == 0 and byte is '+' | '-')
  }
}

spec fn list_kind(role: Role) -> Kind {
  match role {
    :quoted => :quoted_list
    :clause => :clause
    :case_clause => :case_clause
    :labels => :labels
    :heading => :heading
    :parameters => :parameters
    :bindings => :bindings
    :binding => :binding
    :do_bindings => :do_bindings
    :do_binding => :do_binding
    :do_test => :do_test
    :ignored => :ignored_list
    else => :list
  }
}

// The items that are the nodes from..to, in a list that has numbered these locals.
pub spec fn Program.items(self, from: Int, to: Int, numbered: [u32]) -> Items {
  decreases (@nodes.size - from, 1)

  if not 0 <= from < to <= @nodes.size { return :no_more }
  numbers = list_key.numbers_of(@outer_locals(from), numbered)
  :item(@tree_at(from), numbers, @items(@after(from), to, numbered))
}

// The locals in a fragment whose scope goes beyond it.
pub spec fn Program.outer_locals(self, index: Int) -> [u32] {
  decreases (@nodes.size - index, 0)

  node = @nodes.get(index) else return []
  if node.token is :list | :program {
    inside = in_order(@locals_of_items(index + 1, @after(index)))
    return inside.filter(local => not @is_bound_by(local, index))
  }

  if @role(index) is :binder(local) | :variable(local) { [local] } else { [] }
}

// The last item's come first.
pub spec fn Program.locals_of_items(self, from: Int, to: Int) -> [u32] {
  decreases (@nodes.size - from, 1)

  if not 0 <= from < to <= @nodes.size { return [] }
  @locals_of_items(@after(from), to) + @outer_locals(from)
}

pub spec fn Program.is_bound_by(self, local: u32, form: Int) -> Bool {
  @scopes.locals.get(local) is some(found) and found.form == form
}

pub spec fn Program.after(self, index: Int) -> Int {
  max(Int(@nodes.get(index)?.after else 0), index + 1)
}

spec fn Program.spelling(self, index: Int) -> [u8] {
  node = @nodes.get(index) else return []
  if node.token is :quote_mark { "quote".bytes } else { @text.slice(node.start, node.end) else [] }
}

spec fn Program.role(self, index: Int) -> Role { @scopes.roles.get(index) else :as_written }

// Each of these locals once, in the order that they were bound.
pub spec fn in_order(locals: [u32]) -> [u32] {
  claim list_key.is_rising(result)
  claim every local in result { locals.has(local) }
  claim every local in locals { result.has(local) }

  last = locals.last() else return []
  others = in_order(locals[..locals.size - 1])
  others.filter(local => local < last) + [last] + others.filter(local => local > last)
}

// Two lists are one tree exactly when they have one purpose and the same items, in the same order
// but for the side that a call's number is on.
pub proof fn only_the_side_is_ignored(first: Program, one: Int, second: Program, other: Int) {
  require first.nodes.get(one)?.token == :list, second.nodes.get(other)?.token == :list

  spec kind = list_kind(first.role(one))
  spec ours = first.written_items(one)
  spec theirs = second.written_items(other)
  claim (first.tree_at(one) == second.tree_at(other))
    == (kind == list_kind(second.role(other))
      and (ours == theirs or (kind is :list and differ_in_side(ours, theirs))))
}

spec fn Program.written_items(self, list: Int) -> Items {
  @items(list + 1, @after(list), in_order(@locals_of_items(list + 1, @after(list))))
}

spec fn differ_in_side(ours: Items, theirs: Items) -> Bool {
  ours is :item(head, in_head, :item(left, in_left, :item(right, in_right, :no_more)))
    and theirs == :item(head, in_head, :item(right, in_right, :item(left, in_left, :no_more)))
    and is_operator(head)
    and is_number(left) != is_number(right)
}

// If two programs' locals resolve alike, their names and the layout change no fragment's tree.
pub proof fn names_are_ignored(first: Program, second: Program, index: Int) {
  require differ_only_in_local_names(first, second)
  decreases (first.nodes.size - index, 0)
  claim first.tree_at(index) == second.tree_at(index)
    and first.outer_locals(index) == second.outer_locals(index)

  if 0 <= index < first.nodes.size {
    numbered = in_order(first.locals_of_items(index + 1, first.after(index)))
    items_ignore_names(first, second, index + 1, first.after(index), numbered)
  }
}

proof fn items_ignore_names(first: Program, second: Program, from: Int, to: Int, numbered: [u32]) {
  require differ_only_in_local_names(first, second)
  decreases (first.nodes.size - from, 1)
  claim first.items(from, to, numbered) == second.items(from, to, numbered)
  claim first.locals_of_items(from, to) == second.locals_of_items(from, to)

  if 0 <= from < to <= first.nodes.size {
    // By induction, the first items agree, and so do the rest.
    names_are_ignored(first, second, from)
    items_ignore_names(first, second, first.after(from), to, numbered)
  }
}

// Helpers are locals, so the same goes for their names and an answer's tree.
pub proof fn answer_ignores_names(first: Program, second: Program) {
  require differ_only_in_local_names(first, second)
  claim first.answer_tree() == second.answer_tree()

  nodes = first.scopes.answer
  forms_ignore_names(first, second, nodes, in_order(first.locals_of_forms(nodes)))
}

proof fn forms_ignore_names(first: Program, second: Program, nodes: [u32], numbered: [u32]) {
  require differ_only_in_local_names(first, second)
  decreases nodes.size
  claim first.forms(nodes, numbered) == second.forms(nodes, numbered)
  claim first.locals_of_forms(nodes) == second.locals_of_forms(nodes)

  if nodes.first() is some(node) {
    names_are_ignored(first, second, node)
    forms_ignore_names(first, second, nodes[1..], numbered)
  }
}

spec fn differ_only_in_local_names(first: Program, second: Program) -> Bool {
  first.scopes == second.scopes
    and first.nodes.size == second.nodes.size
    and every index, node in first.nodes {
      is_spelled = node.token is not :list | :program
        and first.role(index) is not :binder(_) | :variable(_) | :ignored
      node.token == second.nodes[index].token
        and node.after == second.nodes[index].after
        and (not is_spelled or first.spelling(index) == second.spelling(index))
    }
}
