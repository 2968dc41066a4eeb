// Statements, and how the routes through them split and meet.
part of tracer

type Variables = Map<Text, Value>

// One run of a module's or a function's body. Each set of variables is none if no route gets there.
type Frame { scope: ScopeId, variables: Variables? = Map() }

fn Tracer.run_block(edit self, edit frame: Frame, block: Block) {
  program = copy @program
  for id in block {
    if frame.variables is none { return }

    match program.statements[id] {
      :evaluate(expression) => _ = @evaluate(edit frame, expression)
      :assign(targets, source) => {
        assigned = @evaluate(edit frame, source)
        for target in targets { @assign(edit frame, target, assigned) }
      }
      else => panic("only straight-line code is traced so far")
    }
  }
}

fn Tracer.assign(edit self, edit frame: Frame, target: ExpressionId, source: Value) {
  program = copy @program
  assigned = @carried(target, :assigned, source)
  match program.expressions[target].form {
    :variable(name) => if edit frame.variables is some(variables) { variables[name] = assigned }
    else => panic("only variables are assigned so far")
  }
}
