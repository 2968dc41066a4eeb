// The billing code, reduced to the few forms that matter to an amount. syntax.py makes these with
// Python's ast module. Nodes refer to each other by their positions in Program's lists, since a
// deeply nested value can't cross from Python.
import ./amount { Operator }

pub type ExpressionId = Size
pub type StatementId = Size
pub type ScopeId = Size
pub type Block = List<StatementId>

pub data Program {
  modules: List<Module>,  // One for each file, in order.
  scopes: List<Scope>,
  statements: List<Statement>,
  expressions: List<Expression>,
  standard_modules: Set<Text>,  // The names of Python's own.
}

pub type Module = parsed(ScopeId) | left_out(Unreadable)

// `code` is the expression as it's written, cut down to one short line.
pub data Expression { file: Size, line: Size, column: Size, code: Text, form: Form }

// A literal's `zeros` are those that it's written with, if it's 10, 100, 1000 or so on.
pub type Form =
  | nothing
  | integer(Int?, zeros: Size)                     // none if it's too large for an Int
  | fraction(places: Int?)                         // a float literal
  | string(text: Text, places: Int?, zeros: Size)  // it has places if Decimal() can read it
  | variable(Text)
  | attribute(ExpressionId, Text)
  | item(container: ExpressionId, key: ExpressionId)
  | slice(List<ExpressionId>)  // the key in xs[a:b]
  | any_item(ExpressionId)     // what a loop over it would get
  | arithmetic(left: ExpressionId, operator: Operator, right: ExpressionId, in_place: Bool)
  | power(ExpressionId, ExpressionId)
  | sign(ExpressionId, is_minus: Bool)
  | formatted(ExpressionId, Int?)     // written as text, and rounded if there's a number of places
  | either(List<ExpressionId>)        // the value of any one of them
  | condition(List<ExpressionId>)     // True or False, after comparing each with the next
  | then(ExpressionId, ExpressionId)  // the second's value, after evaluating the first
  | call(ExpressionId, List<Argument>)
  | sequence(List<ExpressionId>)      // a tuple, or the targets of an unpacking
  | rest(ExpressionId)                // the target in `first, *rest = xs`
  | collect(Collection, body: Block)  // a container of all that the block emits
  | emit(key: ExpressionId?, item: ExpressionId)
  | generator(ScopeId, items: ExpressionId)  // (… for x in items)
  | yielded(ExpressionId)
  // `:=`, which may be in a part that doesn't run
  | may_assign(variable: ExpressionId, ExpressionId)
  | define(ScopeId)
  | module(level: Size, path: Text)   // `level` counts a relative import's dots
  | interpolated(List<ExpressionId>)  // any other f-string
  | opaque(List<ExpressionId>)        // anything else, with the expressions in it

pub type Collection = list | set | dict

pub type Argument =
  | positional(ExpressionId)
  | named(Text, ExpressionId)
  | starred(ExpressionId)
  | spread(ExpressionId)  // **kwargs

pub type Statement =
  | evaluate(ExpressionId)
  | assign(targets: List<ExpressionId>, source: ExpressionId)
  | give(ExpressionId)  // return
  | throw
  | leave_loop
  | next_round
  | branch(List<Block>)
  | for_each(target: ExpressionId, items: ExpressionId, body: Block, otherwise: Block)
  | repeat(condition: ExpressionId?, body: Block, otherwise: Block)     // none for `while True`
  | managed(manager: ExpressionId, target: ExpressionId?, body: Block)  // with
  | attempt(body: Block, handlers: List<Block>, otherwise: Block, cleanup: Block)

pub type ScopeKind = module | class_body | function | generator

// What a function is given when it's reached through an object.
pub type Binding = instance_method | class_method | static_method | getter

pub type ParameterKind = positional_only | ordinary | keyword_only | extra_positional | extra_named
pub data Parameter { name: Text, kind: ParameterKind, site: ExpressionId, preset: ExpressionId? }

pub fn Parameter.takes_keyword(self) -> Bool { @kind is :ordinary | :keyword_only }

pub data Field { name: Text, is_positional: Bool }

pub data Scope {
  kind: ScopeKind,
  file: Size,
  name: Text,  // Within its module, as in Invoice.total.
  site: ExpressionId,
  parent: ScopeId?,
  body: Block,
  locals: Set<Text>,
  // A module's or class's locals that may not hide a builtin's, a base's or an outer one.
  porous: Set<Text>,
  globals: Set<Text>,
  captured: Set<Text>,  // The names that scopes inside this one mention.
  star_imports: List<ExpressionId>,
  decorators: List<ExpressionId>,
  binding: Binding,
  parameters: List<Parameter>,
  bases: List<ExpressionId>,
  is_abstract: Bool,
  is_special: Bool,     // Python calls it by itself, as it does __add__ or a property's setter.
  fields: List<Field>,  // A class's annotated names, which a dataclass takes as parameters.
}

pub data Unreadable { file: Size, line: Size?, reason: Text }

pub port Python {
  // With `keep_going` it doesn't fail, but leaves out each file that it can't parse.
  parse(files: [List<u8>], keep_going: Bool) readonly -> Program fails Unreadable
}

// The scope whose variable `name` means, in code that's in `user`. It's none for a builtin.
pub fn Program.owner(self, user: ScopeId, name: Str) -> ScopeId? {
  var id = user
  loop {
    scope = @scopes[id]
    if id == user or scope.kind != :class_body {
      if scope.locals.has(name) { return id }
      if scope.globals.has(name) { return @module_of(id) }
    }

    id = try scope.parent
  }
}

// Why each file that was left out couldn't be parsed, in the order of the files.
pub fn Program.left_out(self) -> List<Unreadable> {
  @modules.filter_map(module => if module is :left_out(problem) { some(problem) } else { none })
}

// It's none for a file that was left out.
pub fn Program.top_scope(self, file: Size) -> ScopeId? {
  if @modules[file] is :parsed(scope) { scope } else { none }
}

pub fn Program.module_of(self, id: ScopeId) -> ScopeId {
  @top_scope(@scopes[id].file) else panic("a file that was left out has no scopes")
}

// The scope whose body has that one's code. It's the same one, except for (… for x in items).
pub fn Program.written_in(self, id: ScopeId) -> ScopeId {
  scope = @scopes[id]
  if scope.name.ends_with("<generator>") and scope.parent is some(outer) {
    @written_in(outer)
  } else {
    id
  }
}

// Every function and class.
pub fn Program.definitions(self) -> List<ScopeId> {
  var found = List<ScopeId>()
  for id, scope in @scopes {
    if scope.kind != :module { found.push(id) }
  }

  found
}

// The class that a function is a method of.
pub fn Program.class_of(self, function: ScopeId) -> ScopeId? {
  parent = try @scopes[function].parent
  is_method = @scopes[parent].kind == :class_body and @scopes[function].kind != :class_body
  if is_method { parent } else { none }
}

pub fn Program.makes_functions(self, function: ScopeId) -> Bool {
  @scopes.any(scope => scope.parent == function and scope.kind == :function)
}

pub fn Program.methods(self) -> Map<Text, List<ScopeId>> {
  var by_name = Map<Text, List<ScopeId>>()
  for id, scope in @scopes {
    if @class_of(id) is not none and scope.name.cut_last('.').1 is some(name) {
      by_name.get_or_insert(name, []).push(id)
    }
  }

  by_name
}

// Every name that some class defines, with the classes that do.
pub fn Program.class_members(self) -> Map<Text, List<ScopeId>> {
  var classes = Map<Text, List<ScopeId>>()
  for id, scope in @scopes {
    if scope.kind != :class_body { continue }

    for name in scope.locals { classes.get_or_insert(name, []).push(id) }
  }

  classes
}

// Whether it's written as [x] or (x,).
pub fn Program.is_one_item(self, id: ExpressionId) -> Bool {
  match @expressions[id].form {
    :sequence([_]) => true
    :collect(:list, [only]) => @statements[only] is :evaluate(emit)
      and @expressions[emit].form is :emit(_, item)
      and @expressions[item].form is not :any_item(_)
    else => false
  }
}

// The f of a decorator that's written @f or @f(…).
pub fn Program.without_arguments(self, decorator: ExpressionId) -> ExpressionId {
  if @expressions[decorator].form is :call(callee, _) { callee } else { decorator }
}

// The f in a call that's written f(…) or x.f(…).
pub fn Program.callee_name(self, call: ExpressionId) -> Str? {
  :call(callee, _) = @expressions[call].form else return none
  if @expressions[callee].form is :variable(name) | :attribute(_, name) { name } else { none }
}

// Whether a method can be given that many arguments by position, besides its `self` or `cls`.
pub fn Scope.has_room_for(self, count: Size) -> Bool {
  room = @parameters.count(each => each.kind is :positional_only | :ordinary)
  @parameters.any(each => each.kind == :extra_positional)
    or (if @binding == :static_method { count <= room } else { count < room })
}

// Whether code outside the scope may read this variable of it.
pub fn Scope.shares(self, name: Str) -> Bool {
  @kind is :module | :class_body or @captured.has(name)
}
