import ../samples { faults, verdicts }

const logged = """
  import functools
  def logged(function):
    @functools.wraps(function)
    def wrapper(*args, **kwargs): return function(*args, **kwargs)
    return wrapper

  """

test "functions that share a decorator are kept apart" {
  expect verdicts(
    logged + """
      def send(fee): post(fee)
      @logged
      def doubled(student, fee): return fee * 2
      @logged
      def halved(student, fee): return fee / 2
      @logged
      def by_hand(fee): post(fee)
      @logged
      def nightly(): send(doubled(someone, tuition())); post(halved(someone, tuition()))
      """
  ) == [[], [:untraced], [:unrounded]]
}

test "a decorator may spoil an amount" {
  expect faults("""
    def as_float(function): return lambda: float(function())
    @as_float
    def fee(): return tuition()
    post(fee())
    """)
    == [:binary]
}

test "an outside decorator hides no charge, and vouches for no result" {
  expect verdicts("""
    import functools
    @atomic
    def post(amount): pass
    @atomic
    def bill(fee): post(fee); return fee
    @functools.lru_cache(maxsize=9)
    def cached(): return tuition()
    post(bill(cached()))
    """)
    == [[], [:untraced]]
}

test "a class that's used as a decorator may change the arguments" {
  expect faults("""
    class Spoiled:
      def __init__(self, function): self.function = function
      def __call__(self, fee): self.function(float(fee))
    @Spoiled
    def bill(fee): post(fee)
    bill(1)
    """)
    .has(:binary)
}

test "so may an instance that's used as one" {
  expect faults("""
    class Spoiler:
      def __call__(self, function): return lambda fee: function(float(fee))
    @Spoiler()
    def bill(fee): post(fee)
    bill(1)
    """)
    .has(:binary)
}

test "a decorated class method or static method gets the right arguments" {
  expect verdicts(
    logged + """
      class Fees:
        @classmethod
        @logged
        def bill(cls, fee, count): post(fee)
        @staticmethod
        @logged
        def send(count, fee): post(fee)
      Fees.bill(0.5, 1); Fees().send(1, 0.5)
      """
  ) == [[:binary], [:binary]]
}
