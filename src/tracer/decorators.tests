import ../policy { Fault }
import ../samples { faults, verdicts }

const logged = """
  import functools
  def logged(function):
    @functools.wraps(function)
    def wrapper(*args, **kwargs): return function(*args, **kwargs)
    return wrapper

  """

test "functions that share a decorator are kept apart" {
  expect verdicts(
    logged + """
      def send(fee): post(fee)
      @logged
      def doubled(student, fee): return fee * 2
      @logged
      def halved(student, fee): return fee / 2
      @logged
      def by_hand(fee): post(fee)
      @logged
      def nightly(): send(doubled(someone, tuition())); post(halved(someone, tuition()))
      """
  ) == [[], [:untraced], [:unrounded]]
}

test "a decorator may spoil an amount" {
  expect faults("""
    def as_float(function): return lambda: float(function())
    @as_float
    def fee(): return tuition()
    post(fee())
    """)
    == [:binary]
}

test "an outside decorator hides no charge, and vouches for no result" {
  expect verdicts("""
    import functools
    @atomic
    def post(amount): pass
    @atomic
    def bill(fee): post(fee); return fee
    @functools.lru_cache(maxsize=9)
    def cached(): return tuition()
    post(bill(cached()))
    """)
    == [[], [:untraced]]
}

test "a class that's used as a decorator may change the arguments" {
  expect faults("""
    class Spoiled:
      def __init__(self, function): self.function = function
      def __call__(self, fee): self.function(float(fee))
    @Spoiled
    def bill(fee): post(fee)
    bill(1)
    """)
    .has(:binary)
}

test "so may an instance that's used as one" {
  expect faults("""
    class Spoiler:
      def __call__(self, function): return lambda fee: function(float(fee))
    @Spoiler()
    def bill(fee): post(fee)
    bill(1)
    """)
    .has(:binary)
}

test "a decorated class method or static method gets the right arguments" {
  expect verdicts(
    logged + """
      class Fees:
        @classmethod
        @logged
        def bill(cls, fee, count): post(fee)
        @staticmethod
        @logged
        def send(count, fee): post(fee)
      Fees.bill(0.5, 1); Fees().send(1, 0.5)
      """
  ) == [[:binary], [:binary]]
}

test "a charge method's decorator is followed on an object that's unknown or unset" {
  ledger = """
    def as_float(f): return lambda self, amount: f(self, float(amount))
    class Ledger:
      @as_float
      def post(self, amount): pass

    """
  call = each("def bill(books): books.post(1)", "books = None; books.post(1)")
  expect faults(ledger + call).has(:binary)
}

test "a wrapper's arguments go where the policy says" {
  expect verdicts(
    logged + """
      class Ledger:
        @logged
        @logged
        def post(self, fee, memo): pass
      Ledger().post(tuition(), memo=note); Ledger().post(0.5, memo=1)
      @logged
      def post(amount, memo): pass
      post(memo=note, amount=tuition())
      """
  ) == [[], [:binary], []]
}

test "a wrapper may drop a keyword, and leave the amount to its default" {
  expect faults("""
    def capped(f):
      def wrapper(**named): named.pop("amount"); f(**named)
      return wrapper
    @capped
    def post(amount=0.5): pass
    post(amount=1)
    """)
    == [:binary]
}

test "a decorator that only registers a charge function gives it another name" {
  expect verdicts("""
    handlers = []
    def registered(f): handlers.append(f); return f
    @registered
    def post(amount): pass
    post(1); handlers[0](0.5)
    """)
    == [[], [:binary]]
}

test "what a decorator passes on later may be any call's amount" {
  expect verdicts("""
    waiting = []
    def queued(f): return lambda amount: waiting.append((f, amount * rate()))
    @queued
    def post(amount): pass
    post(1); post(2)
    for send, fee in waiting: send(fee)
    """)
    == [[:unrounded], [:unrounded]]
}

test "a wrapper that does much work is followed for each charge" {
  busy = "def busy(f):\n  def wrapper(amount):\n" + "    work = 1\n".repeat(1100)
  code = busy + "    f(amount)\n  return wrapper\n@busy\n@busy\ndef post(amount): pass\n"
  found = verdicts(code + List.filled_by(12, n => "post({n})\n").join("") + "post(0.5); post(0.5)")
  expect found == List.filled(12, List<Fault>()) + [[:binary], [:binary]]
}

test "a decorated charge function may call itself, or be its own wrapper" {
  expect verdicts(logged + "@logged\ndef post(amount): post(1)\npost(2)") == [[], []]
  expect faults("def same(f): return post\n@same\ndef post(amount): pass\npost(1)") == [:untraced]
}

test "an audited decorator is followed though outside code applies it" {
  code = """
    from functools import partial
    def as_float(f=None, n=1):
      if f is None: return partial(as_float, n=n)
      return lambda amount: f(float(amount))
    kept = partial(as_float, n=3)
    @DECORATOR
    def post(amount): pass
    post(1)
    """
  decorator = each("kept", "as_float(n=2)", "partial(as_float, n=2)", "method_decorator(as_float)")
  expect faults(code.replace("DECORATOR", decorator)).has(:binary)
}

test "a charge function's outside decorator changes nothing, whatever it's given" {
  code = """
    def is_staff(user): return user.is_staff
    def retrying(): return retry(when=is_staff)
    @DECORATOR
    def post(amount): return amount
    post(post(1))
    """
  decorator = each("router.post('/fees')", "allowed(is_staff)", "retrying()")
  expect verdicts(code.replace("DECORATOR", decorator)) == [[], []]
}

test "a source is believed over its decorators, apart from a float" {
  code = "def own(f): return WRAPPER\n@DECORATOR\ndef tuition(): return BODY\npost(tuition())"
  wrapper = each("f", "lambda: f() / 3", "lambda: cache.get('fee')", "cached(f)", "None")
  source = code.replace("WRAPPER", wrapper).replace("DECORATOR", each("own", "outside"))
  expect faults(source.replace("BODY", "db.fee()")) == []
  expect faults(source.replace("BODY", "0.5")).has(:binary)
}

test "a decorator's float that isn't returned spoils no source" {
  expect faults("""
    def timed(f):
      def wrapper(): gauge.watch(lambda: 0.5); log(1 / 3); return f()
      return wrapper
    @timed
    def tuition(): return db.fee()
    post(tuition())
    """)
    == []
}

test "a source's wrapper may be an object that outside code gives back" {
  expect faults("""
    class Spoiled:
      def __call__(self): return 0.5
    def own(f): return proxy(Spoiled())
    @own
    def tuition(): return 1
    post(tuition())
    """)
    == [:binary]
}

test "a wrapper that outside code might call adds no amount to the audited calls" {
  code = """
    class Counted:
      def __init__(self, f): self.f = f
      def __call__(self, amount): self.f(amount)
    @Counted
    def post(amount): pass
    post(AMOUNT)
    """
  expect faults(code.replace("AMOUNT", "1")) == []
  expect faults(code.replace("AMOUNT", "0.5")) == [:binary]
}

test "a decorator's other methods may pass an amount on" {
  expect faults("""
    class Batched:
      def __init__(self, f): self.f = f
      def __call__(self, amount):
        if late: self.held = amount
        else: self.f(amount)
      def flush(self): self.f(float(self.held))
    @Batched
    def post(amount): pass
    post(1)
    """)
    .has(:binary)
}

test "an unknown object's decorated method may be called before its class is defined" {
  expect faults(
    logged + """
      biller.bill(rate())
      def rounded(f): return lambda self, fee: f(self, round(fee, 2))
      class Biller:
        @{each("rounded", "logged\n  @rounded", "outside\n  @rounded")}
        def bill(self, fee): post(fee)
      """
  ) == []
}

test "an unknown object's methods that share a decorator are kept apart" {
  expect verdicts(
    logged + """
      class Biller:
        @logged
        def bill(self, fee, memo=None): post(fee)
        @logged
        def refund(self, fee): post(fee)
      def handle(biller): biller.bill(1); biller.bill(2, note); biller.refund(0.5)
      """
  ) == [[], [:binary]]
}

test "an object that stands in for a method may lead back to it" {
  expect faults("""
    class Looped:
      def __init__(self, f): pass
      {each("__get__", "__call__")} = other.bill
    class Biller:
      @Looped
      def bill(self, fee): post(fee)
    def handle(biller): biller.bill(1)
    """)
    == [:untraced]
}

test "an unknown object may be of any of many classes whose methods are decorated" {
  classes = List.filled_by(20, n => """
    class Biller{n}:
      @{if n == 12 { "as_float" } else { "logged" }}
      def bill(self, fee, other): post(fee); other.refund(0.5)
      @logged
      def refund(self, fee): pass

    """)
  code = logged + "def as_float(f): return lambda self, fee, other: f(self, float(fee), other)\n"
  expect verdicts(code + classes.join("") + "def handle(biller): biller.bill(1, biller)")
    == List.filled_by<List<Fault>>(20, n => if n == 12 { [:binary] } else { [] })
}

test "a method still gets its arguments if its decorator leaves only outside code in its place" {
  expect faults("""
    tasks = []
    def task(f): tasks.append(f); return proxy(f.__name__)
    class Biller:
      @task
      def bill(self, fee): post(fee)
    tasks[0](Biller(), 1)
    def handle(biller): biller.bill(0.5)
    """)
    == [:binary]
}
