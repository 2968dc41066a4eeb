// Imports, and the names inside modules.
part of tracer

fn Tracer.run_module(edit self, file: Size) {
  if @pass.started_files.has(file) { return }

  @pass.started_files.add(file)
  outer = (replace(edit @running, []), @caller.take())
  _ = @run_body(Function { scope: @program.modules[file] }, [])
  @running = outer.0
  @caller = outer.1
}

fn Tracer.imported_names(self, site: ExpressionId) -> List<Text> {
  expression = @program.expressions[site]
  :module(level, path) = expression.form else panic("the site is an import")
  @modules.resolve(expression.file, level, path)
}

fn Tracer.import_module(edit self, site: ExpressionId) -> Value {
  union(@imported_names(site).map(name => @module_named(site, name)))
}

fn Tracer.module_named(edit self, site: ExpressionId, name: Str) -> Value {
  if @modules.file(name) is some(file) { @run_module(file) }
  @imported.add(name)
  @named(site, name)
}

// What `path.name` means, where `path` is a module or something outside the audit.
fn Tracer.member(edit self, site: ExpressionId, path: Str, name: Str) -> Value {
  full_name = "{path}.{name}"
  var meanings = List<Value>()
  if @modules.has(full_name) { meanings.push(@module_named(site, full_name)) }
  if @module_scope(path) is some(module) {
    if @program.scopes[module].locals.has(name) { meanings.push(@load(:variable(module, name))) }
    if @starred(site, module, name) is some(meaning) { meanings.push(meaning) }
  }

  if not meanings.is_empty() { return union(meanings) }

  // A name outside the audit grows at most two words past an import, as decimal.Decimal.from_float
  // does. Otherwise a loop such as `node = node.parent` would make new names forever.
  is_near_import = @imported.has(path) or @imported.has(path.cut_last('.').0)
  if is_near_import { @named(site, full_name) } else { @attribute_of_unknown(site, name) }
}

fn Tracer.module_scope(self, name: Str) -> ScopeId? { @program.modules[try @modules.file(name)] }

// What a module's `from x import *` lines make of a name, if they're known to define it.
fn Tracer.starred(edit self, site: ExpressionId, module: ScopeId, name: Str) -> Value? {
  var pending = copy @program.scopes[module].star_imports
  var seen = Set<Text>(), meanings = List<Value>()
  while pending.pop() is some(line) {
    for path in @imported_names(line) {
      if seen.has(path) { continue }

      seen.add(path)
      if @module_scope(path) is some(id) {
        pending.extend(@program.scopes[id].star_imports)
        if @program.scopes[id].locals.has(name) { meanings.push(@load(:variable(id, name))) }
      } else if is_exported(path, name) {
        meanings.push(@named(site, "{path}.{name}"))
      }
    }
  }

  if meanings.is_empty() { none } else { union(meanings) }
}

table is_exported(module: Str, name: Str) -> Bool {
  "decimal" | "Decimal" => true
  "math"    | "floor" or "ceil" or "trunc" or "pow" or "sqrt" or "fsum" => true
  _         | _         => false
}
