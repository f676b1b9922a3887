// Interns every fragment of a program, from the leaves up.
//
// A local variable's leaf has no name and no number. Instead, each list numbers the variables that
// its items use, in the order that they're bound, and its key says which of them each item uses. In
// (lambda (a b c) (- c a)), the subtraction numbers a as 0 and c as 1. Unlike a de Bruijn index,
// that doesn't depend on what else is in scope, so a fragment has one shape wherever it is.
import ./list_key { Part }
import ./notation { Span }
import ./scopes { Local, Role, Scopes }
import ./shape_table { Kind, Shape, ShapeTable }
import ./syntax { Syntax, Token }

// One occurrence of a shape, whose text is start..end.
pub data Fragment { shape: Shape, start: u32, end: u32 }

// These are all of the text's fragments, each with its own start and end.
pub spec fn are_fragments_of(text: [u8], fragments: [Fragment]) -> Bool {
  fragments.map(one => Span { start: one.start, end: one.end }) == notation.spans(text)
    and every one in fragments {
      one.start < one.end and notation.ends_with_code(text, one.end)
    }
}

// Returns the fragments in the order that they begin, so the first is the whole program.
pub fn intern_program(edit shapes: ShapeTable, text: [u8]) -> List<Fragment> {
  require text.size <= syntax.max_text_bytes
  claim if succeeds { are_fragments_of(text, result) }

  tree = syntax.parse(text)
  Scopes { roles, locals } = scopes.resolve(tree)
  var builder = Builder {}, fragments = List<Fragment>()
  fragments.reserve(tree.nodes.size)
  for index, node in reverse tree.nodes {
    kind = kind_of(node.token, roles[index])
    shape = if node.token is :list | :program {
      builder.add_list(edit shapes, kind, tree, locals, index)
    } else {
      match roles[index] {
        :binder(local) | :variable(local) => builder.add_local(shapes.intern(kind, []), local)
        else => builder.add_word(shapes.intern(kind, tree.spelling(index)))
      }
    }

    fragments.push(Fragment { shape, start: node.start, end: node.end })
  }

  fragments.reverse()
  fragments
}

table kind_of(token: Token, role: Role) -> Kind {
  :program | _            => :program
  :list    | :clause      => :clause
  :list    | _            => :list
  :literal | _            => :word
  _        | :binder(_)   => :binder
  _        | :variable(_) => :variable
  _        | :quoted      => :quoted_name
  _        | _            => :word
}

// A finished fragment, and how many variables it uses whose scope goes beyond it.
type Item { shape: Shape, variable_count: u32 }

// `items` is a stack of the fragments that are waiting for their list. `variables` is a stack of
// their variables, each as its local's number, and sorted within each item. The rest is scratch.
type Builder {
  items: List<Item> = [],
  variables: List<u32> = [],
  numbered: List<u32> = [],
  key: List<u8> = [],
}

fn Builder.add_word(edit self, shape: Shape) -> Shape {
  @items.push(Item { shape, variable_count: 0 })
  shape
}

fn Builder.add_local(edit self, shape: Shape, local: u32) -> Shape {
  @items.push(Item { shape, variable_count: 1 })
  @variables.push(local)
  shape
}

// Replaces a list's items, on top of the stacks, with the list itself.
fn Builder.add_list(
  edit self,
  edit shapes: ShapeTable,
  kind: Kind,
  tree: Syntax,
  locals: [Local],
  list: Int,
) -> Shape {
  var first_item = @items.size, first_variable = @variables.size
  tree.each_item(list, _ => {
    first_item -= 1
    first_variable -= @items[first_item].variable_count
  })

  @write_key(first_item, first_variable)
  shape = shapes.intern(kind, @key)

  // The variables that this form binds go no further.
  @numbered.retain(local => locals[local].form != list)
  @items.truncate(first_item)
  @items.push(Item { shape, variable_count: u32(@numbered.size) })
  @variables.truncate(first_variable)
  @variables.extend(@numbered)
  shape
}

// Numbers the variables of the items on top of the stacks, and writes the key of a list of them.
inline fn Builder.write_key(edit self, first_item: Size, first_variable: Size) {
  claim @numbered == in_order(@variables[first_variable..])
  claim @key
    == list_key.key_of(parts_of(@items[first_item..], @variables[first_variable..], @numbered))

  @numbered.clear()
  @numbered.extend(@variables[first_variable..])
  @numbered.sort()
  @numbered.dedup()
  spec ordered = in_order(@variables[first_variable..])
  prove every local in @numbered { @variables[first_variable..].has(local) }
  prove every local in @numbered { ordered.has(local) }
  prove every local in ordered { @variables[first_variable..].has(local) }
  prove every local in ordered { @numbered.has(local) }
  proof same_members_sorted(@numbered, ordered, (a, b) => a < b)

  @key.clear()
  items = @items[first_item..]
  var at = first_variable
  for done, item in items {
    invariant at == first_variable + variable_total(items[..done])
    invariant @key
      == list_key.key_of(parts_of(items[..done], @variables[first_variable..], @numbered))

    list_key.put_item(edit @key, item.shape, @variables[at..at + item.variable_count], @numbered)
    at += item.variable_count
  }
}

// Each of these locals once, in the order that they were bound.
spec fn in_order(locals: [u32]) -> [u32] {
  claim list_key.is_rising(result)
  claim every local in result { locals.has(local) }
  claim every local in locals { result.has(local) }

  last = locals.last() else return []
  others = in_order(locals[..locals.size - 1])
  others.filter(local => local < last) + [last] + others.filter(local => local > last)
}

spec fn variable_total(items: [Item]) -> Int { items.sum(item => item.variable_count) }

// Each item takes the next of `variables`.
spec fn parts_of(items: [Item], variables: [u32], numbered: [u32]) -> [Part] {
  last = items.last() else return []
  earlier = items[..items.size - 1]
  (from, to) = (variable_total(earlier), variable_total(items))
  used = if 0 <= from <= to <= variables.size { variables[from..to] } else { [] }
  parts_of(earlier, variables, numbered)
    + [Part { shape: last.shape, numbers: list_key.numbers_of(used, numbered) }]
}
