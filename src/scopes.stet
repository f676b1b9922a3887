// Finds where each local variable is bound. After this pass a local is known only by its number,
// and nothing reads its name again.
import ./definitions { Level, signature_of }
import ./keywords { Keyword, keyword_named }
import ./syntax { Mistake, Syntax }

pub type Role =
  | as_written  // a global name, a literal or an ordinary list
  | quoted
  | clause
  | case_clause
  | labels
  | heading
  | parameters
  | bindings
  | binding
  | do_bindings
  | do_binding
  | do_test
  | lambda_word           // the lambda or λ that starts a form
  | definition            // a define, in a place where one is allowed
  | in_answer             // a top-level define that's part of the answer
  | ignored               // anything outside the answer
  | binder(local: u32)    // a local's name, where it's bound
  | variable(local: u32)  // a use of a local

// A local is named by the node `binder`, and is in scope until the end of the node `form`.
pub data Local { binder: u32, form: u32 }

// Each node has a role. Locals are numbered as they come into scope, and not by where they're
// written, so a helper that's defined further down still comes before the parameters of its
// callers. If some definitions are asked for, `answer` has their nodes and then their helpers'.
pub data Scopes { roles: List<Role>, locals: List<Local>, answer: List<u32> = [] }

// What a recursive walk would keep on the call stack. Every number is a node's index.
type Step =
  | scan(from: Int, to: Int)
  | bind(name: Int, form: Int, group_start: Int)
  | enter_body(first: Int, form: Int)
  | leave(form: Int)

// A local that's in scope, and the one of the same name that it hides.
type InScope { local: Local, hidden: u32? }

// `in_scope` is a stack, with the innermost local last.
type Resolver {
  tree: read Syntax,
  top_level: Level,
  roles: List<Role>,
  locals: List<Local> = [],
  local_by_name: Map<List<u8>, u32> = Map(),
  in_scope: List<InScope> = [],
  steps: List<Step> = [],
}

pub fn resolve(tree: Syntax, with_for: Bool = false) -> Scopes {
  top_level: Level = if with_for { :top_level_with_for } else { :top_level }
  var resolver = Resolver { tree, top_level, roles: List.filled(tree.nodes.size, Role.as_written) }
  resolver.steps.push(:enter_body(syntax.root + 1, syntax.root))
  while resolver.steps.pop() is some(step) {
    waiting = resolver.steps.size
    match step {
      :scan(from, to) => resolver.scan(from, to)
      :bind(name, form, group_start) => resolver.bind(name, form, group_start)
      :enter_body(first, form) => resolver.enter_body(first, form)
      :leave(form) => resolver.leave(form)
    }

    // A step pushes further steps in the order that they should run.
    resolver.steps[waiting..].reverse()
  }

  Scopes { roles: take resolver.roles, locals: take resolver.locals }
}

// A local hides a keyword as it does any global, or else renaming a variable to `cond` would change
// the tree. Nothing hides a quote mark.
fn Resolver.keyword_of(self, form: Int) -> Keyword? {
  head = try @tree.item(form, 0)
  if @tree.token(head) is :quote_mark { return :quote }
  name = @tree.spelling(head)
  keyword = try keyword_named(name)
  if @local_by_name.has(name) { none } else { keyword }
}

// Resolves a run of expressions. Calls bind nothing, so it goes straight through their nodes, and
// stops only at a form that does. Each plan_ function refuses its form if that's malformed, and
// otherwise gives its parts their roles and pushes the steps for any code in it.
fn Resolver.scan(edit self, from: Int, to: Int) {
  for index in from..to {
    if @tree.token(index) is :name and @local_by_name.get(@tree.spelling(index)) is some(local) {
      @roles[index] = :variable(local)
    }

    match @keyword_of(index) else continue {
      :quote => @plan_quote(index)
      :cond => @plan_cond(index)
      :case => @plan_case(index)
      :lambda => @plan_lambda(index)
      :define => @plan_define(index)
      :let => @plan_let(index, :after_all_values)
      :let_star => @plan_let(index, :after_its_value)
      :letrec => @plan_let(index, :before_all_values)
      :do => @plan_do(index)
      :foreign => fail @tree.error(:not_in_language, index)
    }

    @steps.push(:scan(@tree.after(index), to))
    return
  }
}

fn Resolver.plan_quote(edit self, form: Int) {
  if not has_two_items(@tree, form) { fail @tree.error(:bad_quote, form) }
  @roles[form + 2..@tree.after(form)].fill(:quoted)
}

fn has_two_items(tree: Syntax, list: Int) -> Bool {
  tree.item(list, 1) is not none and tree.item(list, 2) is none
}

fn Resolver.plan_cond(edit self, form: Int) {
  tree = @tree
  tree.each_item(form, clause => {
    if clause == form + 1 { return }  // That's the keyword.
    if not starts_with_test(tree, clause) { fail tree.error(:bad_cond, clause) }
    @roles[clause] = :clause
    @steps.push(:scan(clause + 1, tree.after(clause)))
  })
}

// A list that's written with a quote mark is a quotation, and so can't start with a test.
fn starts_with_test(tree: Syntax, index: Int) -> Bool {
  tree.item(index, 0) is some(first) and tree.token(first) is not :quote_mark
}

fn Resolver.plan_case(edit self, form: Int) {
  first_clause = @tree.item(form, 2) else fail @tree.error(:bad_case, form)
  @steps.push(:scan(form + 2, first_clause))
  @tree.each_item(form, item => {
    if item >= first_clause { @plan_case_clause(item) }
  })
}

fn Resolver.plan_case_clause(edit self, clause: Int) {
  values = @tree.item(clause, 1) else fail @tree.error(:bad_case, clause)
  head = clause + 1
  if @tree.token(head) is :list {
    @roles[head] = :labels
    @roles[head + 1..values].fill(:quoted)
  } else if @tree.spelling(head) != "else".bytes or @local_by_name.has("else") {
    fail @tree.error(:bad_case, head)
  }

  @roles[clause] = :case_clause
  @steps.push(:scan(values, @tree.after(clause)))
}

fn Resolver.plan_lambda(edit self, form: Int) {
  parameters = @tree.item(form, 1) else fail @tree.error(:bad_lambda, form)
  if @tree.token(parameters) is not :list { fail @tree.error(:bad_lambda, parameters) }
  @roles[form + 1] = :lambda_word
  @roles[parameters] = :parameters
  @plan_function(form, parameters + 1, :bad_lambda)
}

// The body that a definition is in has already checked its name, and bound it.
fn Resolver.plan_define(edit self, form: Int) {
  if @roles[form] is not :definition { fail @tree.error(:misplaced_define, form) }
  signature = signature_of(@tree, form)
  if signature.heading is some(heading) {
    @roles[heading] = :heading
    return @plan_function(form, signature.name + 1, :bad_define)
  }

  value = @tree.item(form, 2) else fail @tree.error(:bad_define, form)
  if @tree.item(form, 3) is some(extra) { fail @tree.error(:bad_define, extra) }
  @steps.push(:scan(value, @tree.after(form)))
}

fn Resolver.plan_function(edit self, form: Int, first_parameter: Int, mistake: Mistake) {
  body = @tree.item(form, 2) else fail @tree.error(mistake, form)
  for parameter in first_parameter..body {
    if @tree.token(parameter) is not :name { fail @tree.error(mistake, parameter) }
    @steps.push(:bind(parameter, form, first_parameter))
  }

  @steps.push(:enter_body(body, form))
}

// When a name comes into scope, which is all that tells let, let* and letrec apart.
type Timing = after_all_values | after_its_value | before_all_values

fn Resolver.plan_let(edit self, form: Int, timing: Timing) {
  tree = @tree
  second = tree.item(form, 1) else fail tree.error(:bad_let, form)
  is_named = timing is :after_all_values and tree.token(second) is :name
  body = tree.item(form, if is_named { 3 } else { 2 }) else fail tree.error(:bad_let, form)
  pairs = if is_named { second + 1 } else { second }
  check_pairs(tree, pairs)
  @roles[pairs] = :bindings

  if timing is :before_all_values { @plan_names(pairs, form) }
  tree.each_item(pairs, pair => {
    @roles[pair] = :binding
    @steps.push(:scan(pair + 2, tree.after(pair)))

    // In a let*, each name is a group by itself, so it may repeat an earlier one.
    if timing is :after_its_value { @steps.push(:bind(pair + 1, form, pair)) }
  })

  // A named let's own name is before the group of its pairs, so one of those may repeat it.
  if is_named { @steps.push(:bind(second, form, second)) }
  if timing is :after_all_values { @plan_names(pairs, form) }
  @steps.push(:enter_body(body, form))
}

// Binds the names of all the pairs as one group.
fn Resolver.plan_names(edit self, pairs: Int, form: Int) {
  @tree.each_item(pairs, pair => @steps.push(:bind(pair + 1, form, pairs)))
}

// After this, each pair has its name at pair + 1 and its value at pair + 2.
fn check_pairs(tree: Syntax, pairs: Int) {
  if tree.token(pairs) is not :list { fail tree.error(:bad_let, pairs) }
  tree.each_item(pairs, pair => {
    if not has_two_items(tree, pair) or tree.token(pair + 1) is not :name {
      fail tree.error(:bad_let, pair)
    }
  })
}

fn Resolver.plan_do(edit self, form: Int) {
  tree = @tree
  bindings = form + 2
  ending = tree.item(form, 2) else fail tree.error(:bad_do, form)
  if tree.token(bindings) is not :list { fail tree.error(:bad_do, bindings) }
  if not starts_with_test(tree, ending) { fail tree.error(:bad_do, ending) }

  @roles[bindings] = :do_bindings
  @roles[ending] = :do_test
  tree.each_item(bindings, binding => {
    first = tree.item(binding, 1) else fail tree.error(:bad_do, binding)
    if tree.token(binding + 1) is not :name or tree.item(binding, 3) is not none {
      fail tree.error(:bad_do, binding)
    }

    @roles[binding] = :do_binding
    @steps.push(:scan(first, tree.after(first)))
  })

  // The names are in scope for each STEP, and for all that follows the bindings.
  @plan_names(bindings, form)
  tree.each_item(bindings, binding => {
    if tree.item(binding, 2) is some(step) { @steps.push(:scan(step, tree.after(step))) }
  })

  @steps.push(:scan(ending + 1, tree.after(form)))
  @steps.push(:leave(form))
}

// A body's definitions are in scope all through it, so that they can call each other. Those at the
// top level are global, and aren't bound.
fn Resolver.enter_body(edit self, first: Int, form: Int) {
  tree = @tree
  level: Level = if form == syntax.root { @top_level } else { :body }

  // Every name is checked first, since a call of a forbidden one usually looks malformed.
  tree.each_item(form, item => {
    if item < first or @keyword_of(item) != :define { return }
    @roles[item] = :definition
    definitions.check_name(tree, item, level)
  })

  tree.each_item(form, item => {
    if @roles[item] is not :definition { return }
    name = signature_of(tree, item).name
    if level is :body { @bind(name, form, first) }
  })

  @steps.push(:scan(first, tree.after(form)))
  @steps.push(:leave(form))
}

// Brings a local into scope until the end of `form`. The names that a form binds from the node
// `group_start` on are a group, and have to differ. One that it bound before that node is just
// hidden, as an outer form's would be.
fn Resolver.bind(edit self, name: Int, form: Int, group_start: Int) {
  hidden: u32? = @local_by_name.get(@tree.spelling(name))
  if hidden is some(other)
      and @locals[other].form == form
      and @locals[other].binder >= group_start {
    fail @tree.error(:bound_twice, name)
  }

  number = u32(@locals.size)
  local = Local { binder: u32(name), form: u32(form) }
  @locals.push(local)
  @roles[name] = :binder(number)
  @local_by_name[@tree.spelling(name)] = number
  @in_scope.push(InScope { local, hidden })
}

fn Resolver.leave(edit self, form: Int) {
  while @in_scope.last() is some(innermost) and innermost.local.form == form {
    name = @tree.spelling(innermost.local.binder)
    match innermost.hidden {
      some(hidden) => @local_by_name[name] = hidden
      none => _ = @local_by_name.swap_remove(name)
    }

    _ = @in_scope.pop()
  }
}
