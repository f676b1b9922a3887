// Interns every fragment of a program, from the leaves up.
//
// A local variable's leaf has no name and no number. Instead, each list numbers the variables that
// its items use, in the order that they're bound, and its key says which of them each item uses. In
// (lambda (a b c) (- c a)), the subtraction numbers a as 0 and c as 1. Unlike a de Bruijn index,
// that doesn't depend on what else is in scope, so a fragment has one shape wherever it is.
//
// A call such as (+ 1 n) gets the key of (+ n 1). Its nodes stay in the student's order.
import ./answer
import ./list_key { Part }
import ./notation { Span }
import ./resolved { Program, in_order }
import ./scopes { Role, Scopes }
import ./shape_table { Kind, Shape, ShapeTable, Stored, word_in }
import ./syntax { Syntax, Token }
import ./trees

part proofs/shapes

// One occurrence of a shape, whose text is start..end.
pub data Fragment { shape: Shape, start: u32, end: u32 }

// These are all of the text's fragments, each with its own start and end. But the first, which is
// the whole submission, has the start and end of the one at `shown`.
pub spec fn are_fragments_of(text: [u8], fragments: [Fragment], shown: Int) -> Bool {
  spans = notation.spans(text)
  fragments.size == spans.size and every index, one in fragments {
    spans.get(if index == 0 { shown } else { index }) == Span { start: one.start, end: one.end }
      and one.start < one.end
      and notation.ends_with_code(text, one.end)
  }
}

// A remark on an answer is shown at its first definition.
pub spec fn shown_node(program: Program) -> Int { program.scopes.answer.first() else 0 }

// Only claims call this. It returns none for a text that's refused.
pub fn program_of(text: [u8], asked: [Text]) -> Program? {
  if text.size > syntax.max_text_bytes { return none }
  tree = syntax.parse(text) catch _ { return none }
  found = answer.resolve(tree, asked) catch _ { return none }
  Program { text, nodes: tree.nodes, scopes: found }
}

// Each fragment's shape is the number of its own tree.
pub spec fn have_own_shapes(fragments: [Fragment], stored: [Stored], program: Program) -> Bool {
  every index, one in fragments {
    trees.shape_of(stored, program.fragment_tree(index)) == one.shape
  }
}

// Returns the whole program, or its answer if any names are asked for, and then every other
// fragment in the order that they begin.
pub fn intern_program(edit shapes: ShapeTable, text: [u8], asked: [Text] = []) -> List<Fragment> {
  require text.size <= syntax.max_text_bytes
  claim if succeeds {
    program_of(text, asked) is some(program)
      and are_fragments_of(text, result, shown_node(program))
      and have_own_shapes(result, shapes.stored(), program)
  }

  claim (old shapes).stored().is_prefix_of(shapes.stored())
  claim if fails { shapes == old shapes }

  tree = syntax.parse(text)
  intern_resolved(edit shapes, tree, answer.resolve(tree, asked))
}

fn intern_resolved(edit shapes: ShapeTable, tree: Syntax, found: Scopes) -> List<Fragment> {
  spec program = Program { text: tree.text, nodes: tree.nodes, scopes: found }
  claim are_fragments_of(tree.text, result, shown_node(program))
  claim have_own_shapes(result, shapes.stored(), program)
  claim (old shapes).stored().is_prefix_of(shapes.stored())

  (nodes, helpers_of) = intern_nodes(edit shapes, tree, found)
  var fragments = nodes
  first = found.answer.first() else return fragments

  spec earlier = shapes.stored()
  shape = intern_answer(edit shapes, tree, found, fragments, helpers_of)
  prove every index, one in fragments {
    trees.shape_of(shapes.stored(), program.tree_at(index)) == one.shape
  } by {
    trees.keeps_shape(earlier, shapes.stored(), program.tree_at(index))
  }

  fragments[syntax.root] = Fragment { ..fragments[first], shape }
  fragments
}

// Returns a fragment for each node, and the helpers that each of the answer's definitions mentions.
fn intern_nodes(
  edit shapes: ShapeTable,
  tree: Syntax,
  found: Scopes,
) -> (List<Fragment>, Map<u32, List<u32>>) {
  spec program = Program { text: tree.text, nodes: tree.nodes, scopes: found }
  claim are_fragments_of(tree.text, result.0, 0)
  claim have_node_shapes(result.0, shapes.stored(), program)
  claim are_outer_locals(result.1, program)
  claim (old shapes).stored().is_prefix_of(shapes.stored())

  var builder = Builder {}, fragments = List<Fragment>(), helpers_of = Map<u32, List<u32>>()
  fragments.reserve(tree.nodes.size)
  for index, node in reverse tree.nodes {
    // Going backward, a list finds its own items on top of the stacks.
    invariant builder.is_built_to(shapes.stored(), program, index)

    // Each node that's done has its fragment, with the last node's first.
    invariant fragments.size == tree.nodes.size - index

    // Those have their own trees' shapes.
    invariant every at, one in fragments {
      trees.shape_of(shapes.stored(), program.tree_at(tree.nodes.size - 1 - at)) == one.shape
    }

    spec earlier = shapes.stored()
    shape = if node.token is :list | :program {
      builder.add_list(edit shapes, tree, found, index)
    } else {
      builder.add_atom(edit shapes, tree, found, index)
    }

    prove every at, one in fragments {
      trees.shape_of(shapes.stored(), program.tree_at(tree.nodes.size - 1 - at)) == one.shape
    } by {
      trees.keeps_shape(earlier, shapes.stored(), program.tree_at(tree.nodes.size - 1 - at))
    }

    fragments.push(Fragment { shape, start: node.start, end: node.end })
    if found.roles[index] is :in_answer { helpers_of[u32(index)] = builder.newest_variables() }
  }

  fragments.reverse()
  (fragments, helpers_of)
}

// Interns a program that has just the answer's definitions, in the answer's order.
fn intern_answer(
  edit shapes: ShapeTable,
  tree: Syntax,
  found: Scopes,
  fragments: [Fragment],
  helpers_of: Map<u32, List<u32>>,
) -> Shape {
  spec program = Program { text: tree.text, nodes: tree.nodes, scopes: found }
  proved require have_node_shapes(fragments, shapes.stored(), program)
  proved require are_outer_locals(helpers_of, program)
  claim trees.shape_of(shapes.stored(), program.answer_tree()) == result
  claim (old shapes).stored().is_prefix_of(shapes.stored())

  var builder = Builder {}
  for at, form in reverse found.answer {
    invariant are_forms(builder.items, shapes.stored(), program, found.answer[at..])
    invariant builder.variables == program.locals_of_forms(found.answer[at..])

    helpers = helpers_of[form]
    builder.items.push(Item { shape: fragments[form].shape, variable_count: u32(helpers.size) })
    builder.variables.extend(helpers)
  }

  builder.write_key(0, 0)
  spec earlier = shapes.stored()
  proof form_parts_agree(
    builder.items, builder.variables, builder.numbered, earlier, program, found.answer,
  )

  shape = shapes.intern(:program, builder.key)
  proof trees.keeps_parts(earlier, shapes.stored(), program.forms(found.answer, builder.numbered))
  shape
}

table kind_of(token: Token, role: Role) -> Kind {
  :program | _            => :program
  :list    | :ignored     => :ignored_list
  :list    | :quoted      => :quoted_list
  :list    | :clause      => :clause
  :list    | :case_clause => :case_clause
  :list    | :labels      => :labels
  :list    | :heading     => :heading
  :list    | :parameters  => :parameters
  :list    | :bindings    => :bindings
  :list    | :binding     => :binding
  :list    | :do_bindings => :do_bindings
  :list    | :do_binding  => :do_binding
  :list    | :do_test     => :do_test
  :list    | _            => :list
  _        | :ignored     => :ignored_atom
  _        | :binder(_)   => :binder
  _        | :variable(_) => :variable
  :literal | _            => :word
  _        | :quoted      => :quoted_name
  _        | _            => :word
}

// A finished fragment, and how many variables it uses whose scope goes beyond it.
type Item { shape: Shape, variable_count: u32 }

// `items` is a stack of the fragments that are waiting for their list. `variables` is a stack of
// their variables, each as its local's number, and sorted within each item. The rest is scratch.
type Builder {
  items: List<Item> = [],
  variables: List<u32> = [],
  numbered: List<u32> = [],
  key: List<u8> = [],
}

// Returns the variables of the item that's on top of the stack.
fn Builder.newest_variables(self) -> [u32] {
  @variables[@variables.size - @items[@items.size - 1].variable_count..]
}

inline fn Builder.add_atom(
  edit self,
  edit shapes: ShapeTable,
  tree: Syntax,
  found: Scopes,
  atom: Size,
) -> Shape {
  spec program = Program { text: tree.text, nodes: tree.nodes, scopes: found }
  proved require atom < tree.nodes.size and tree.token(atom) is not :list | :program
  proved require @is_built_to(shapes.stored(), program, atom + 1)
  claim @is_built_to(shapes.stored(), program, atom)
  claim trees.shape_of(shapes.stored(), program.tree_at(atom)) == result
  claim (old shapes).stored().is_prefix_of(shapes.stored())

  role = found.roles[atom]
  is_local = role is :binder(_) | :variable(_)
  spelling: [u8] = match role {
    :binder(_) | :variable(_) | :ignored => []
    :lambda_word => "lambda".bytes
    else => tree.spelling(atom)
  }

  shape = shapes.intern(kind_of(tree.token(atom), role), spelling)
  proof items_are_kept(@items, (old shapes).stored(), shapes.stored(), program, atom + 1)
  prove trees.shape_of(shapes.stored(), program.tree_at(atom)) == shape

  @items.push(Item { shape, variable_count: if is_local { 1 } else { 0 } })
  if role is :binder(local) | :variable(local) { @variables.push(local) }
  shape
}

// Replaces a list's items, on top of the stacks, with the list itself.
fn Builder.add_list(
  edit self,
  edit shapes: ShapeTable,
  tree: Syntax,
  found: Scopes,
  list: Size,
) -> Shape {
  spec program = Program { text: tree.text, nodes: tree.nodes, scopes: found }
  proved require list < tree.nodes.size and tree.token(list) is :list | :program
  proved require @is_built_to(shapes.stored(), program, list + 1)
  claim @is_built_to(shapes.stored(), program, list)
  claim trees.shape_of(shapes.stored(), program.tree_at(list)) == result
  claim (old shapes).stored().is_prefix_of(shapes.stored())

  spec end = program.after(list)
  spec earlier = shapes.stored()
  proof stacks_split(@items, earlier, program, list + 1, end)

  var first_item = @items.size, first_variable = @variables.size
  tree.each_item(list, _item => {
    invariant list < _item and 0 <= first_item <= @items.size
    invariant @items.size - first_item + item_count(program, _item, end)
      == item_count(program, list + 1, end)
    invariant first_variable == @variables.size - variable_total(@items[first_item..])

    first_item -= 1
    first_variable -= @items[first_item].variable_count
  })

  prove are_items(@items[first_item..], earlier, program, list + 1, end)
  prove first_variable == program.locals_of_items(end, program.nodes.size).size
  prove @variables[first_variable..] == program.locals_of_items(list + 1, end)

  // A number has no variables, so the stack of those stays as it is.
  spec written = @items[first_item..]
  kind = kind_of(tree.token(list), found.roles[list])
  if kind is :list and has_number_first(shapes, @items[first_item..]) {
    @items.swap(first_item, first_item + 1)
  }

  @write_key(first_item, first_variable)
  spec variables = @variables[first_variable..]
  proof parts_agree(written, variables, @numbered, earlier, program, list + 1, end)
  proof call_parts_agree(written, variables, @numbered, earlier, program, list + 1, end)
  spec as_written = program.items(list + 1, end, @numbered)
  spec items = if kind is :list { resolved.with_number_last(as_written) } else { as_written }
  prove trees.parts_of(earlier, items) == parts_of(@items[first_item..], variables, @numbered)

  shape = shapes.intern(kind, @key)
  proof trees.keeps_parts(earlier, shapes.stored(), items)
  proof items_are_kept(@items[..first_item], earlier, shapes.stored(), program, end)
  prove trees.shape_of(shapes.stored(), program.tree_at(list)) == shape

  // The variables that this form binds go no further.
  @numbered.retain(local => found.locals[local].form != list)
  prove @numbered == program.outer_locals(list)
  @items.truncate(first_item)
  @items.push(Item { shape, variable_count: u32(@numbered.size) })
  @variables.truncate(first_variable)
  @variables.extend(@numbered)
  shape
}

// Says whether a call is like (+ 1 n). A local or a helper has no spelling, so it's never taken for
// an operator, whatever it's named.
fn has_number_first(shapes: ShapeTable, items: [Item]) -> Bool {
  claim result == is_number_first(items, shapes.stored())

  [right, left, head] = items else return false
  shapes.spelling_of(head.shape) is some(['+' | '*' | '='])
    and is_number(shapes, left)
    and not is_number(shapes, right)
}

fn is_number(shapes: ShapeTable, item: Item) -> Bool {
  claim result == is_number_in(shapes.stored(), item)

  shapes.spelling_of(item.shape) is some(word) and syntax.is_number(word)
}

// Numbers the variables of the items on top of the stacks, and writes the key of a list of them.
inline fn Builder.write_key(edit self, first_item: Size, first_variable: Size) {
  claim @numbered == in_order(@variables[first_variable..])
  claim @key
    == list_key.key_of(parts_of(@items[first_item..], @variables[first_variable..], @numbered))

  @numbered.clear()
  @numbered.extend(@variables[first_variable..])
  @numbered.sort()
  @numbered.dedup()
  spec ordered = in_order(@variables[first_variable..])
  prove every local in @numbered { @variables[first_variable..].has(local) }
  prove every local in @numbered { ordered.has(local) }
  prove every local in ordered { @variables[first_variable..].has(local) }
  prove every local in ordered { @numbered.has(local) }
  proof same_members_sorted(@numbered, ordered, (a, b) => a < b)

  @key.clear()
  items = @items[first_item..]
  var at = first_variable
  for done, item in items {
    invariant at == first_variable + variable_total(items[..done])
    invariant @key
      == list_key.key_of(parts_of(items[..done], @variables[first_variable..], @numbered))

    list_key.put_item(edit @key, item.shape, @variables[at..at + item.variable_count], @numbered)
    at += item.variable_count
  }
}
