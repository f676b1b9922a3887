// Finds a submission's answer: the top-level definitions that the exercise asks for, and the
// helpers that they use. Helpers become locals of the whole program, so nothing reads their names
// again.
import ./scopes { Local, Role, Scopes }
import ./syntax { Syntax }

pub data NotDefined { name: Text }

// `form` and `name` are nodes. `repeat` is the name in a second definition of it.
type Definition { form: Int, name: Int, repeat: Int? = none }
type Definitions = Map<List<u8>, Definition>

// If no names are asked for, the whole program counts as it's written.
pub fn resolve(tree: Syntax, asked: [Text]) -> Scopes {
  if asked.is_empty() { return scopes.resolve(tree) }

  // A keyword's name is refused first, since a call of that definition looks like a malformed form.
  defined = top_level_definitions(tree)
  found = scopes.resolve(tree)

  var wanted = Set<List<u8>>()
  for name in asked {
    if not defined.has(name.bytes) { fail NotDefined { name } }
    wanted.add(name.bytes)
  }

  answer = with_helpers(tree, found, defined, wanted)
  narrowed(tree, found, answer, answer[wanted.size..])
}

fn top_level_definitions(tree: Syntax) -> Definitions {
  var defined = Definitions()
  tree.each_item(syntax.root, form => {
    name = scopes.top_level_name(tree, form) else return
    spelling = tree.spelling(name)
    if scopes.is_reserved(spelling) { fail tree.error(:named_keyword, name) }

    edit first = defined.get_or_insert(spelling, Definition { form, name })
    if first.form != form and first.repeat is none { first.repeat = name }
  })

  defined
}

// Returns the definitions of these names, and then their helpers in the order that they're met.
fn with_helpers(
  tree: Syntax,
  found: Scopes,
  defined: Definitions,
  wanted: Set<List<u8>>,
) -> List<Definition> {
  var answer = wanted.map(name => defined[name])
  var met = Set.of(answer.map(definition => definition.form)), done = 0
  while done < answer.size {
    definition = answer[done]
    if definition.repeat is some(name) { fail tree.error(:defined_twice, name) }

    for index in definition.form..tree.after(definition.form) {
      name = global_at(tree, found, index) else continue
      used = defined.get(name) else continue
      if met.has(used.form) { continue }
      met.add(used.form)
      answer.push(used)
    }

    done += 1
  }

  answer
}

// Returns none for anything but a name in code that no local hides.
fn global_at(tree: Syntax, found: Scopes, index: Int) -> [u8]? {
  if tree.token(index) is not :name or found.roles[index] is not :as_written { return none }
  tree.spelling(index)
}

// Ignores all that's outside the answer, and binds its helpers before every other local.
fn narrowed(tree: Syntax, found: Scopes, answer: [Definition], helpers: [Definition]) -> Scopes {
  var locals = List<Local>(), helper_by_name = Map<List<u8>, u32>()
  for number, helper in helpers {
    locals.push(Local { binder: u32(helper.name), form: syntax.root })
    helper_by_name[tree.spelling(helper.name)] = u32(number)
  }

  locals.extend(found.locals)

  var roles = List.filled(tree.nodes.size, Role.ignored)
  for definition in answer {
    roles[definition.form] = :in_answer
    for index in definition.form + 1..tree.after(definition.form) {
      roles[index] = match found.roles[index] {
        :binder(local) => :binder(local + u32(helpers.size))
        :variable(local) => :variable(local + u32(helpers.size))
        else => found.roles[index]
      }

      name = global_at(tree, found, index) else continue
      helper = helper_by_name.get(name) else continue
      roles[index] = if index == definition.name { :binder(helper) } else { :variable(helper) }
    }
  }

  Scopes { roles, locals, answer: answer.map(definition => u32(definition.form)) }
}
