"""The Python side of syntax.stet. It only translates syntax, and never runs the code it reads."""
import ast
import builtins
import decimal
import importlib.util
import re
import sys
import warnings
from dataclasses import dataclass, field

from stet import (Argument, Binding, Collection, Expression, Field, Form, Module, Operator, Parameter,
                  ParameterKind, Program, Scope, ScopeKind, Statement, Unreadable)

# Each term of a long sum, and each elif, is a level deeper than the one before.
sys.setrecursionlimit(20_000)
warnings.simplefilter("ignore")

CODE_WIDTH = 48
TOP_OF_FILE = ast.Pass(lineno=1, end_lineno=1, col_offset=0, end_col_offset=0)
OPERATORS = {ast.Add: Operator.add, ast.Sub: Operator.subtract, ast.Mult: Operator.multiply,
             ast.Div: Operator.divide, ast.FloorDiv: Operator.floor_divide, ast.Mod: Operator.remainder}
COLLECTIONS = {ast.Tuple: Collection.list, ast.List: Collection.list, ast.ListComp: Collection.list,
               ast.Set: Collection.set, ast.SetComp: Collection.set, ast.DictComp: Collection.dict}
BINDINGS = {"staticmethod": Binding.static_method, "classmethod": Binding.class_method,
            "property": Binding.getter, "cached_property": Binding.getter}
BRANCHING = (ast.If, ast.For, ast.While, ast.Try, ast.TryStar, ast.With, ast.Match)
CONSUMERS = {"all", "any", "dict", "extend", "frozenset", "fsum", "join", "list", "max", "min", "next", "prod", "set",
             "sorted", "sum", "tuple", "update"}
IMPLIED_BINDINGS = {"__new__": Binding.class_method, "__init_subclass__": Binding.class_method}


def parse(files, keep_going):
    modules, drafts, statements, expressions = [], [], [], []
    for file, data in enumerate(files):
        sizes = len(drafts), len(statements), len(expressions)
        try:
            modules.append(Module.parsed(Translator(drafts, statements, expressions).module(file, data)))
        except (SyntaxError, ValueError, RecursionError, MemoryError) as error:
            if not keep_going:
                raise unreadable(file, error)
            modules.append(Module.left_out(unreadable(file, error)))
            # Some mistakes only show once part of the file has been translated.
            del drafts[sizes[0]:], statements[sizes[1]:], expressions[sizes[2]:]
    scopes = [Scope(**vars(draft)) for draft in drafts]
    return Program(modules, scopes, statements, expressions, set(sys.stdlib_module_names))


def unreadable(file, error):
    match error:
        case SyntaxError():
            return Unreadable(file, error.lineno or None, valid_text(error.msg))
        case ValueError():
            return Unreadable(file, None, valid_text(str(error)))
    return Unreadable(file, None, "it's nested too deeply for Python")


def valid_text(text):
    """A Python string may hold half of a surrogate pair, which UTF-8 can't."""
    return text.encode("utf-8", "backslashreplace").decode()


def finite_decimal(literal):
    try:
        number = decimal.Decimal(literal)
    except (decimal.InvalidOperation, ValueError):
        return None
    return number if number.is_finite() else None


def decimal_places(text):
    number = finite_decimal(text)
    return None if number is None else -number.as_tuple().exponent


def zeros_of_power_of_ten(literal):
    number = finite_decimal(literal)
    if number is None or number.adjusted() < 1:
        return 0
    first, *rest = number.as_tuple().digits
    return len(rest) if first == 1 and not any(rest) else 0


def constant_form(value):
    match value:
        case None:
            return Form.nothing
        case int():
            return Form.integer(int(value) if abs(value) < 2**63 else None, zeros_of_power_of_ten(value))
        case float():
            return Form.fraction(decimal_places(repr(value)))
        case str():
            return Form.string(valid_text(value), decimal_places(value), zeros_of_power_of_ten(value))
    return Form.opaque([])


def last_name(node):
    return getattr(node, "id", None) or getattr(node, "attr", None)


def unmangled(name):
    """From outside its class, Invoice's __total is spelled _Invoice__total."""
    return re.sub(r"^_[A-Z][^\W_]*(?=__\w)", "", name)


def is_abstract_method(node):
    match node:
        case ast.FunctionDef(body=[ast.Raise(error)] | [ast.Expr(), ast.Raise(error)]) if error:
            if ast.unparse(error).startswith("NotImplementedError"):
                return True
    return any(last_name(decorator) == "abstractmethod" for decorator in getattr(node, "decorator_list", []))


def is_special(name, decorators):
    """A constructor's parts are left out, since the audit sees where their class is called or handed over."""
    if re.fullmatch(r"__\w+__", name):
        return name not in ("__new__", "__init__", "__post_init__")
    return any(last_name(decorator) in ("setter", "deleter") for decorator in decorators)


def option(calls, name, default):
    """The True or False that one of these calls is given under that name."""
    given = [keyword.value for call in calls for keyword in getattr(call, "keywords", []) if keyword.arg == name]
    return bool(given[0].value) if given and isinstance(given[0], ast.Constant) else default


def fields_of(node):
    by_keyword = option(node.decorator_list, "kw_only", False)
    for line in node.body:
        if not (isinstance(line, ast.AnnAssign) and line.simple):
            continue
        words = re.findall(r"\w+", ast.unparse(line.annotation))
        if "KW_ONLY" in words:
            by_keyword = True
        elif "ClassVar" not in words:
            is_positional = option([line.value], "init", True) and not option([line.value], "kw_only", by_keyword)
            yield Field(line.target.id, is_positional)


@dataclass
class ScopeDraft:
    """A Scope that's still being filled in."""
    kind: ScopeKind
    file: int
    name: str
    site: int
    parent: int | None
    body: list = field(default_factory=list)
    locals: set = field(default_factory=set)
    porous: set = field(default_factory=set)
    globals: set = field(default_factory=set)
    captured: set = field(default_factory=set)
    star_imports: list = field(default_factory=list)
    decorators: list = field(default_factory=list)
    binding: Binding = Binding.instance_method
    parameters: list = field(default_factory=list)
    bases: list = field(default_factory=list)
    is_abstract: bool = False
    is_special: bool = False
    fields: list = field(default_factory=list)


class Translator:
    """Adds one file's nodes to the program's lists."""

    def __init__(self, scopes, statements, expressions):
        self.scopes, self.statements, self.expressions = scopes, statements, expressions
        self.open_scopes = []
        self.nonlocals = set()  # Pairs of a scope and a name that it declares nonlocal.
        self.may_skip = {}  # For each module and class, whether its current statement branches.
        self.renamed = {}  # A comprehension's variables get names that nothing else can have.

    def module(self, file, data):
        tree = ast.parse(data)
        self.file = file
        self.lines = importlib.util.decode_source(data).encode().split(b"\n")
        self.open_scope(ScopeKind.module, "", TOP_OF_FILE)
        body = self.definitions(tree.body)
        self.scope.porous &= vars(builtins).keys()
        return self.close_scope(body)

    # Scopes and names

    @property
    def scope(self):
        return self.scopes[self.open_scopes[-1]]

    def open_scope(self, kind, name, node, **details):
        parent = self.open_scopes[-1] if self.open_scopes else None
        if parent is not None and self.scope.name:
            name = f"{self.scope.name}.{name}"
        self.open_scopes.append(len(self.scopes))
        self.scopes.append(ScopeDraft(kind, self.file, name, self.add(node, Form.nothing), parent, **details))

    def close_scope(self, body):
        self.scope.body = body
        return self.open_scopes.pop()

    def mention(self, name):
        if self.renamed and name not in self.renamed and self.scope.kind == ScopeKind.class_body:
            self.scope.porous.add(name)  # A comprehension doesn't see its class's names.
        name = self.renamed.get(name, name)
        for outer in self.open_scopes[:-1]:
            self.scopes[outer].captured.add(name)
        return name

    def bind(self, name):
        name = self.mention(name)
        if name in self.scope.globals:
            self.scopes[self.open_scopes[0]].locals.add(name)
        elif (self.open_scopes[-1], name) not in self.nonlocals:
            if name not in self.scope.locals and self.may_skip.get(self.open_scopes[-1]):
                self.scope.porous.add(name)
            self.scope.locals.add(name)
        return name

    def bind_outside_generators(self, name):
        inner = self.open_scopes
        while self.scope.name.endswith("<generator>"):
            self.open_scopes = self.open_scopes[:-1]
        self.bind(name)
        self.open_scopes = inner
        return self.mention(name)

    def function(self, node, name, decorator_list, body):
        binding, decorators = IMPLIED_BINDINGS.get(name, Binding.instance_method), []
        for decorator in decorator_list:
            if last_name(decorator) in BINDINGS:
                binding = BINDINGS[last_name(decorator)]
            else:
                decorators.append(self.expression(decorator))
        parameters = self.parameters(node.args)
        names = {parameter.name for parameter in parameters}

        outer_renamed = self.renamed
        self.renamed = {old: new for old, new in outer_renamed.items() if old not in names}
        self.open_scope(ScopeKind.function, name, node, binding=binding, decorators=decorators,
                        parameters=parameters, locals=names, is_special=is_special(name, decorator_list))
        scope = self.close_scope(self.block(body))
        self.renamed = outer_renamed
        return Form.define(scope)

    def parameters(self, arguments):
        ordinary = arguments.posonlyargs + arguments.args
        defaults = [None] * (len(ordinary) - len(arguments.defaults)) + arguments.defaults
        groups = [(ParameterKind.positional_only, arguments.posonlyargs, defaults),
                  (ParameterKind.ordinary, arguments.args, defaults[len(arguments.posonlyargs):]),
                  (ParameterKind.extra_positional, [arguments.vararg], [None]),
                  (ParameterKind.keyword_only, arguments.kwonlyargs, arguments.kw_defaults),
                  (ParameterKind.extra_named, [arguments.kwarg], [None])]
        return [Parameter(node.arg, kind, self.add(node, Form.variable(node.arg)), self.optional(default))
                for kind, nodes, presets in groups for node, default in zip(nodes, presets) if node]

    def class_body(self, node):
        self.open_scope(ScopeKind.class_body, node.name, node, bases=self.each(node.bases),
                        decorators=self.each(node.decorator_list), fields=list(fields_of(node)),
                        is_abstract=any(is_abstract_method(line) for line in node.body))
        return Form.define(self.close_scope(self.definitions(node.body)))

    def definitions(self, nodes):
        """A module's or a class's block. A name that's first bound in a branch or a loop may stay unbound."""
        body = []
        for node in nodes:
            self.may_skip[self.open_scopes[-1]] = isinstance(node, BRANCHING)
            body += self.block([node])
        return body

    def class_options(self, node):
        """A metaclass, or a base that takes options, may do anything with the class."""
        options = [keyword.value for keyword in node.keywords if last_name(keyword.value) != "ABCMeta"]
        if not options:
            return []
        defined = self.add(node, Form.variable(self.mention(node.name)))
        return [Statement.evaluate(self.add(node, Form.opaque([defined, *self.each(options)])))]

    # Statements

    def add_statements(self, *statements):
        first = len(self.statements)
        self.statements += statements
        return list(range(first, len(self.statements)))

    def block(self, nodes):
        return [id for node in nodes for id in self.add_statements(*self.statement(node))]

    def evaluations(self, *nodes):
        return [Statement.evaluate(id) for id in self.each(nodes)]

    def assignment(self, node, name, form):
        return Statement.assign([self.add(node, Form.variable(self.bind(name)))], self.add(node, form))

    def statement(self, node):
        """Returns the Statements that stand for one of Python's."""
        match node:
            case ast.Assign(targets, value):
                return [Statement.assign(self.each(targets), self.expression(value))]
            case ast.AnnAssign(target, _, value):
                return [Statement.assign(self.each([target]), self.expression(value))] if value else []
            case ast.AugAssign(target, operator, value):
                result = self.add(node, self.operation(target, operator, value, in_place=True))
                return [Statement.assign(self.each([target]), result)]
            case ast.Return(value):
                return [Statement.give(self.expression(value) if value else self.add(node, Form.nothing))]
            case ast.Raise(exception, cause):
                # Whoever catches it gets an object that the audit doesn't know.
                return [Statement.evaluate(self.add(node, Form.opaque(self.each([exception, cause])))), Statement.throw]
            case ast.Assert(test, message) if message:
                return [*self.evaluations(test), Statement.evaluate(self.add(node, Form.opaque(self.each([message]))))]
            case ast.Break():
                return [Statement.leave_loop]
            case ast.Continue():
                return [Statement.next_round]
            case ast.If(test, body, otherwise):
                return [*self.evaluations(test), Statement.branch([self.block(body), self.block(otherwise)])]
            case ast.Match():
                return self.match(node)
            case ast.For() | ast.AsyncFor():
                target, items = self.each([node.target, node.iter])
                return [Statement.for_each(target, items, self.block(node.body), self.block(node.orelse))]
            case ast.While(test, body, otherwise):
                is_endless = isinstance(test, ast.Constant) and test.value
                condition = None if is_endless else self.expression(test)
                return [Statement.repeat(condition, self.block(body), self.block(otherwise))]
            case ast.Try() | ast.TryStar():
                return [Statement.attempt(self.block(node.body), [self.handler(h) for h in node.handlers],
                                          self.block(node.orelse), self.block(node.finalbody))]
            case ast.With() | ast.AsyncWith():
                return self.with_block(node)
            case ast.FunctionDef() | ast.AsyncFunctionDef():
                function = self.function(node, node.name, node.decorator_list, node.body)
                return [self.assignment(node, node.name, function)]
            case ast.ClassDef(name):
                return [self.assignment(node, name, self.class_body(node)), *self.class_options(node)]
            case ast.Import(aliases):
                return [self.import_module(node, alias) for alias in aliases]
            case ast.ImportFrom(_, aliases):
                return [self.import_name(node, alias) for alias in aliases]
            case ast.Global(names):
                self.scope.globals.update(names)
            case ast.Nonlocal(names):
                self.nonlocals.update((self.open_scopes[-1], name) for name in names)
        return [Statement.evaluate(id) for id in self.children(node)]

    def handler(self, node):
        caught = [self.assignment(node, node.name, Form.opaque([]))] if node.name else []
        return self.add_statements(*self.evaluations(node.type), *caught) + self.block(node.body)

    def with_block(self, node):
        items = [(self.expression(item.context_expr), self.optional(item.optional_vars)) for item in node.items]
        statement = Statement.branch([self.block(node.body)])
        for manager, target in reversed(items):
            statement = Statement.managed(manager, target, self.add_statements(statement))
        return [statement]

    def match(self, node):
        """Captures are assigned before any arm, since one whose guard fails still keeps its value."""
        subject = self.expression(node.subject)
        statements, arms = [Statement.evaluate(subject)], []
        for case in node.cases:
            for pattern in ast.walk(case.pattern):
                if name := getattr(pattern, "name", None) or getattr(pattern, "rest", None):
                    value = subject if pattern is case.pattern else self.add(pattern, Form.opaque([subject]))
                    target = self.add(pattern, Form.variable(self.bind(name)))
                    statements.append(Statement.evaluate(self.add(pattern, Form.may_assign(target, value))))
            statements += self.evaluations(case.guard)
            arms.append(self.block(case.body))
        last = node.cases[-1]
        always_matches = isinstance(last.pattern, ast.MatchAs) and not last.pattern.pattern and not last.guard
        return statements + [Statement.branch(arms if always_matches else arms + [[]])]

    def import_module(self, node, alias):
        if alias.asname:
            return self.assignment(node, alias.asname, Form.module(0, alias.name))
        top = alias.name.split(".")[0]
        loaded, named = self.add(node, Form.module(0, alias.name)), self.add(node, Form.module(0, top))
        return self.assignment(node, top, Form.then(loaded, named))

    def import_name(self, node, alias):
        module = self.add(node, Form.module(node.level, node.module or ""))
        if alias.name == "*":
            self.scope.star_imports.append(module)
            return Statement.evaluate(module)
        return self.assignment(alias, alias.asname or alias.name, Form.attribute(module, alias.name))

    # Expressions

    def add(self, node, form):
        is_one_line = node.lineno == node.end_lineno
        line = self.lines[node.lineno - 1]
        end = min(node.end_col_offset if is_one_line else len(line), node.col_offset + 5 * CODE_WIDTH)
        code = line[node.col_offset:end].decode(errors="ignore").rstrip()
        if len(code) > CODE_WIDTH or not is_one_line:
            code = code[:CODE_WIDTH - 3] + "..."
        self.expressions.append(Expression(self.file, node.lineno, node.col_offset, code, form))
        return len(self.expressions) - 1

    def expression(self, node):
        return self.add(node, self.number_format(node) or self.form(node))

    def optional(self, node):
        return None if node is None else self.expression(node)

    def each(self, nodes):
        return [self.expression(node) for node in nodes if node is not None]

    def children(self, node):
        return self.each([child for child in ast.iter_child_nodes(node) if isinstance(child, ast.expr)])

    def form(self, node):
        match node:
            case ast.Constant(value):
                return constant_form(value)
            case ast.UnaryOp(ast.USub(), ast.Constant(int() as value)):
                return constant_form(-value)
            case ast.UnaryOp(ast.USub() | ast.UAdd() as sign, operand):
                return Form.sign(self.expression(operand), isinstance(sign, ast.USub))
            case ast.Compare(ops=[ast.Is() | ast.IsNot()]):
                return Form.condition([self.add(node, Form.either(self.children(node)))])
            case ast.UnaryOp(ast.Not()) | ast.Compare():
                return Form.condition(self.children(node))
            case ast.BinOp(left, operator, right):
                return self.operation(left, operator, right, in_place=False)
            case ast.BoolOp() | ast.Await():
                return Form.either(self.children(node))
            case ast.IfExp(test, body, otherwise):
                return Form.then(self.expression(test), self.add(node, Form.either(self.each([body, otherwise]))))
            case ast.Name(name, context):
                return Form.variable(self.bind(name) if isinstance(context, ast.Store) else self.mention(name))
            case ast.NamedExpr(target, value):
                variable = Form.variable(self.bind_outside_generators(target.id))
                return Form.may_assign(self.add(target, variable), self.expression(value))
            case ast.Attribute(value, name):
                return Form.attribute(self.expression(value), unmangled(name))
            case ast.Subscript(value, key):
                return Form.item(self.expression(value), self.expression(key))
            case ast.JoinedStr() | ast.FormattedValue():
                return Form.interpolated(self.children(node))
            case ast.Slice():
                return Form.slice(self.children(node))
            case ast.Call(function, [ast.GeneratorExp() as items, *rest], keywords) if last_name(function) in CONSUMERS:
                # These run a generator during the call.
                first = Argument.positional(self.add(items, Form.collect(Collection.list, self.comprehension(items))))
                return Form.call(self.expression(function), [first, *map(self.argument, rest + keywords)])
            case ast.Call(function, positional, keywords):
                return Form.call(self.expression(function), [self.argument(a) for a in positional + keywords])
            case ast.Lambda(_, body):
                return self.function(node, "<lambda>", [], [ast.Return(body)])
            case ast.Starred(value, ast.Store()):
                return Form.rest(self.expression(value))
            case ast.Tuple(items, ast.Store()) | ast.List(items, ast.Store()):
                return Form.sequence(self.each(items))
            case ast.Tuple(items) if not any(isinstance(item, ast.Starred) for item in items):
                return Form.sequence(self.each(items))
            case ast.Tuple(items) | ast.List(items) | ast.Set(items):
                return Form.collect(COLLECTIONS[type(node)], [self.emit_item(item) for item in items])
            case ast.Dict(keys, values):
                return Form.collect(Collection.dict, [self.emit_entry(key, value) for key, value in zip(keys, values)])
            case ast.ListComp() | ast.SetComp() | ast.DictComp():
                return Form.collect(COLLECTIONS[type(node)], self.comprehension(node))
            case ast.GeneratorExp():
                return self.generator(node)
            case ast.Yield(value) | ast.YieldFrom(value):
                if self.scope.kind not in (ScopeKind.function, ScopeKind.generator):
                    raise SyntaxError("'yield' outside function", (None, node.lineno, None, None))
                self.scope.kind = ScopeKind.generator
                item = self.expression(value) if value else self.add(node, Form.nothing)
                return Form.yielded(self.add(node, Form.any_item(item)) if isinstance(node, ast.YieldFrom) else item)
        return Form.opaque(self.children(node))

    def operation(self, left, operator, right, in_place):
        left, right = self.expression(left), self.expression(right)
        if type(operator) in OPERATORS:
            return Form.arithmetic(left, OPERATORS[type(operator)], right, in_place)
        return Form.power(left, right) if isinstance(operator, ast.Pow) else Form.opaque([left, right])

    def number_format(self, node):
        """Recognizes f"{x:.2f}" and its older spellings, which round a number as they write it."""
        match node:
            case ast.JoinedStr([ast.FormattedValue(value, -1, None)]):
                return Form.formatted(self.expression(value), None)
            case ast.JoinedStr([ast.FormattedValue(value, -1, ast.JoinedStr([ast.Constant(spec)]))]):
                found = re.fullmatch(r"\.(\d{1,9})f", spec)
            case ast.Call(ast.Attribute(ast.Constant(str() as spec), "format"), [value], []):
                found = re.fullmatch(r"\{0?:\.(\d{1,9})f\}", spec)
            case ast.BinOp(ast.Constant(str() as spec), ast.Mod(), number):
                found = re.fullmatch(r"%\.(\d{1,9})f", spec)
                # Unlike the others, % makes a float of a Decimal first.
                value = ast.copy_location(ast.Call(ast.copy_location(ast.Name("float", ast.Load()), node), [number], []), node)
            case _:
                return None
        return found and Form.formatted(self.expression(value), int(found[1]))

    def argument(self, node):
        match node:
            case ast.Starred(value):
                return Argument.starred(self.expression(value))
            case ast.keyword(None, value):
                return Argument.spread(self.expression(value))
            case ast.keyword(name, value):
                return Argument.named(name, self.expression(value))
        return Argument.positional(self.expression(node))

    def any_value(self, node, mapping):
        return self.add(node, Form.item(mapping, self.add(node, Form.opaque([]))))

    def emit(self, node, key, item):
        [statement] = self.add_statements(Statement.evaluate(self.add(node, Form.emit(key, item))))
        return statement

    def emit_item(self, node):
        if isinstance(node, ast.Starred):
            return self.emit(node, None, self.add(node, Form.any_item(self.expression(node.value))))
        return self.emit(node, None, self.expression(node))

    def emit_entry(self, key, value):
        if key is None:
            mapping = self.expression(value)
            any_key = self.add(value, Form.opaque([self.add(value, Form.any_item(mapping))]))
            return self.emit(value, any_key, self.any_value(value, mapping))
        return self.emit(value, self.expression(key), self.expression(value))

    def generator(self, node):
        """It's given its first loop's items at once. The rest runs later, and sees what its variables hold then."""
        first, *rest = node.generators
        items = self.expression(first.iter)
        parameter = Parameter("#items", ParameterKind.ordinary, self.add(first.iter, Form.nothing), None)
        self.open_scope(ScopeKind.generator, "<generator>", node, parameters=[parameter], locals={"#items"})
        given = ast.copy_location(ast.Name("#items", ast.Load()), first.iter)
        body = self.comprehension(ast.GeneratorExp(node.elt, [ast.comprehension(first.target, given, first.ifs, 0), *rest]))
        return Form.generator(self.close_scope(body), items)

    def comprehension(self, node):
        """Returns nested loops that emit each of its items."""
        outer_renamed, loops = self.renamed, []
        for clause in node.generators:
            items = self.expression(clause.iter)
            names = [name.id for name in ast.walk(clause.target)
                     if isinstance(name, ast.Name) and isinstance(name.ctx, ast.Store)]
            self.renamed = self.renamed | {name: f"{name}#{items}" for name in names}
            loops.append((self.expression(clause.target), items, self.add_statements(*self.evaluations(*clause.ifs))))

        body = [self.emit_entry(node.key, node.value) if isinstance(node, ast.DictComp) else self.emit_item(node.elt)]
        for target, items, conditions in reversed(loops):
            body = self.add_statements(Statement.for_each(target, items, conditions + body, []))
        self.renamed = outer_renamed
        return body
