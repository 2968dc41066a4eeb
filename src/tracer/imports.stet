// Imports, and the names inside modules.
part of tracer

fn Tracer.run_module(edit self, file: Size) {
  scope = @program.top_scope(file) else return
  if @pass.started_files.has(file) { return }

  @pass.started_files.add(file)

  // A module's top is no part of the function that happens to import it first.
  importers = replace(edit @running, [])
  _ = @with_caller(none, (edit tracer) => tracer.run_body(Function { scope }, []))
  @running = importers
}

fn Tracer.imported_names(self, site: ExpressionId) -> List<Text> {
  expression = @program.expressions[site]
  :module(level, path) = expression.form else panic("the site is an import")
  @modules.resolve(expression.file, level, path)
}

fn Tracer.import_module(edit self, site: ExpressionId) -> Value {
  union(@imported_names(site).map(name => @module_named(site, name)))
}

fn Tracer.module_named(edit self, site: ExpressionId, name: Str) -> Value {
  if @modules.file(name) is some(file) { @run_module(file) }
  @imported.add(name)
  @named(site, name)
}

// What `path.name` means, where `path` is a module or something outside the audit.
fn Tracer.member(edit self, site: ExpressionId, path: Str, name: Str) -> Value {
  full_name = "{path}.{name}"
  var meanings = List<Value>()
  if @modules.has(full_name) { meanings.push(@module_named(site, full_name)) }
  if @module_scope(path) is some(module) {
    if @program.scopes[module].locals.has(name) { meanings.push(@load(:variable(module, name))) }
    if @starred(site, module, name) is some(meaning) { meanings.push(meaning) }
  }

  if not meanings.is_empty() { return union(meanings) }

  // A name outside the audit grows at most two words past an import, as decimal.Decimal.from_float
  // does. Otherwise a loop such as `node = node.parent` would make new names forever.
  is_near_import = @imported.has(path) or @imported.has(path.cut_last('.').0)
  if is_near_import { @named(site, full_name) } else { @attribute_of_unknown(site, name) }
}

fn Tracer.module_scope(self, name: Str) -> ScopeId? { @program.top_scope(try @modules.file(name)) }

// The modules that import_module(name) or sys.modules[name] may give, where the name is a constant.
fn Tracer.modules_called(
  edit self,
  site: ExpressionId,
  names: Value,
  with_top: Bool = false,
) -> Value {
  var found = Value()
  file = @program.expressions[site].file
  if names.things.has(:named("builtins.__name__")) {
    found = @module_named(site, copy @modules.name(file))
  }

  for thing, _ in names.things {
    :number(_, some(:string(path))) = thing else continue
    var meanings = @modules.resolve(file, 0, path)
    if with_top { meanings.append(@modules.resolve(file, 0, path.cut('.').0)) }
    for name in meanings { found.join(@module_named(site, name)) }
  }

  found
}

// The modules that these `from x import *` lines take names from, each before those that it
// overrides.
fn Tracer.star_sources(self, lines: [ExpressionId]) -> List<Text> {
  var pending = copy lines, sources = List<Text>()
  while pending.pop() is some(line) {
    for path in @imported_names(line) {
      if sources.has(path) { continue }

      sources.push(path)
      if @module_scope(path) is some(id) { pending.extend(@program.scopes[id].star_imports) }
    }
  }

  sources
}

// What a module's `from x import *` lines make of a name, if they're known to define it.
fn Tracer.starred(edit self, site: ExpressionId, module: ScopeId, name: Str) -> Value? {
  var meanings = List<Value>(), may_be_replaced = false
  sources = @star_sources(@program.scopes[module].star_imports)
  for path in sources {
    if @module_scope(path) is some(id) and @program.scopes[id].locals.has(name) {
      held = @load(:variable(id, name))
      meanings.push(if may_be_replaced { @or_replaced(site, held) } else { held })
    } else if @modules.has("{path}.{name}") and not @program.scopes[module].locals.has(name) {
      meanings.push(@module_named(site, "{path}.{name}"))
    } else if is_exported(path, name) {
      meanings.push(@named(site, "{path}.{name}"))
    }

    if @may_hold_settings(path) { may_be_replaced = true }
  }

  if meanings.is_empty() { return none }

  // A line that may mean any of several namesakes may mean one that was left out.
  for path in sources {
    if @is_left_out(path)
        and sources.count(other => policy.last_word(other) == policy.last_word(path)) > 1 {
      meanings.push(@named(site, "{path}.{name}"))
    }
  }

  union(meanings)
}

fn Tracer.is_left_out(self, name: Str) -> Bool {
  @modules.file(name) is some(file) and @program.modules[file] is :left_out(_)
}

fn Tracer.may_hold_settings(self, path: Str) -> Bool {
  if @modules.has(path) { return @is_left_out(path) }
  not @program.standard_modules.has(path.cut('.').0)
}

fn Tracer.or_replaced(edit self, site: ExpressionId, held: Value) -> Value {
  if not holds_data(held) { return held }
  union([held, @record(site, :released, Amount(:unknown, none)).value()])
}

// If that import is a star's, and reaches outside the audit, it may replace the data that's above
// it.
fn Tracer.replace_settings(edit self, edit frame: Frame, site: ExpressionId) {
  if not @program.scopes[frame.scope].star_imports.has(site) { return }
  if not @star_sources([site]).any(path => @may_hold_settings(path)) { return }

  for name, held in copy (frame.variables else return) {
    @write_variable(edit frame, name, @or_replaced(site, held))
  }
}

table is_exported(module: Str, name: Str) -> Bool {
  "decimal" | "Decimal" or "Context" or "BasicContext" or "ExtendedContext" => true
  "decimal" | "setcontext" or "localcontext" => true
  "math"    | "floor" or "ceil" or "trunc" or "pow" or "sqrt" or "fsum" => true
  _         | _                              => false
}
