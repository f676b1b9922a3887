// Finds a submission's answer: the top-level definitions that the exercise asks for, and the
// helpers that they use. Helpers become locals of the whole program, so nothing reads their names
// again.
import ./definitions { signature_of }
import ./keywords { keyword_named }
import ./scopes { Local, Role, Scopes }
import ./syntax { Syntax }

pub data NotDefined { name: Text }

// `form` and `name` are nodes. `repeat` is the name in a second definition of it.
type Definition { form: Int, name: Int, repeat: Int? = none }
type Definitions = Map<List<u8>, Definition>

// If no names are asked for, the whole program counts as it's written.
pub fn resolve(tree: Syntax, asked: [Text]) -> Scopes {
  // There's an answer just when a name is asked for, and it starts with the first name's
  // definition.
  claim if succeeds { result.answer.is_empty() == asked.is_empty() }
  claim if succeeds and result.answer.first() is some(form) {
    is_definition(tree, form) and tree.spelling(signature_of(tree, form).name) == asked[0].bytes
  }

  claim if succeeds and asked.is_empty() { result == scopes.resolve(tree) }

  if asked.is_empty() { return scopes.resolve(tree) }

  found = scopes.resolve(tree, with_for: true)
  defined = top_level_definitions(tree)

  var wanted = List<Definition>()
  for at, name in asked {
    invariant if at == 0 {
      wanted.is_empty()
    } else {
      wanted.size > 0 and defined.get(asked[0].bytes) == wanted[0]
    }

    wanted.push_unique(defined.get(name.bytes) else fail NotDefined { name })
  }

  answer = with_helpers(tree, found, defined, wanted)
  narrowed(tree, found, answer, answer[wanted.size..])
}

fn top_level_definitions(tree: Syntax) -> Definitions {
  claim if succeeds { are_under_own_names(tree, result) }

  var defined = Definitions()
  tree.each_item(syntax.root, form => {
    invariant are_under_own_names(tree, defined)

    if not is_definition(tree, form) { return }
    name = signature_of(tree, form).name
    edit first = defined.get_or_insert(tree.spelling(name), Definition { form, name })
    if first.form != form and first.repeat is none { first.repeat = name }
  })

  defined
}

spec fn are_under_own_names(tree: Syntax, defined: Definitions) -> Bool {
  every spelling, definition in defined {
    is_definition(tree, definition.form)
      and signature_of(tree, definition.form).name == definition.name
      and tree.spelling(definition.name) == spelling
  }
}

// This is only for a top-level form, where no local can hide the keyword.
fn is_definition(tree: Syntax, form: Int) -> Bool {
  tree.item(form, 0) is some(head) and keyword_named(tree.spelling(head)) == :define
}

// Returns the wanted definitions, and then their helpers in the order that they're met.
fn with_helpers(
  tree: Syntax,
  found: Scopes,
  defined: Definitions,
  wanted: [Definition],
) -> List<Definition> {
  claim if succeeds { wanted.is_prefix_of(result) }

  var answer = copy wanted
  var met = Set.of(answer.map(definition => definition.form)), done = 0
  while done < answer.size {
    definition = answer[done]
    if definition.repeat is some(name) { fail tree.error(:defined_twice, name) }

    for index in definition.form..tree.after(definition.form) {
      name = global_at(tree, found, index) else continue
      used = defined.get(name) else continue
      if met.has(used.form) { continue }
      met.add(used.form)
      answer.push(used)
    }

    done += 1
  }

  answer
}

// Returns none for anything but a name in code that no local hides.
fn global_at(tree: Syntax, found: Scopes, index: Int) -> [u8]? {
  if tree.token(index) is not :name or found.roles[index] is not :as_written { return none }
  tree.spelling(index)
}

// Ignores all that's outside the answer, and binds its helpers before every other local.
fn narrowed(tree: Syntax, found: Scopes, answer: [Definition], helpers: [Definition]) -> Scopes {
  claim result.answer.size == answer.size
    and every at, definition in answer { result.answer[at] == definition.form }

  var locals = List<Local>(), helper_by_name = Map<List<u8>, u32>()
  for number, helper in helpers {
    locals.push(Local { binder: u32(helper.name), form: syntax.root })
    helper_by_name[tree.spelling(helper.name)] = u32(number)
  }

  locals.extend(found.locals)

  var roles = List.filled(tree.nodes.size, Role.ignored)
  for definition in answer {
    roles[definition.form] = :in_answer
    for index in definition.form + 1..tree.after(definition.form) {
      roles[index] = match found.roles[index] {
        :binder(local) => :binder(local + u32(helpers.size))
        :variable(local) => :variable(local + u32(helpers.size))
        else => found.roles[index]
      }

      name = global_at(tree, found, index) else continue
      helper = helper_by_name.get(name) else continue
      roles[index] = if index == definition.name { :binder(helper) } else { :variable(helper) }
    }
  }

  Scopes { roles, locals, answer: answer.map(definition => u32(definition.form)) }
}
