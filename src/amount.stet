// What the audit knows about an amount of money, and how Python's operations change that. An
// amount's size is never known, only its kind, its decimal places and its history.

// `text` is a number written as a string, as in str(fee).
pub type Kind = int | decimal | float | text | unknown

pub table Mode | constant: Str {
  half_up      | "ROUND_HALF_UP"
  half_even    | "ROUND_HALF_EVEN"
  half_down    | "ROUND_HALF_DOWN"
  up           | "ROUND_UP"
  down         | "ROUND_DOWN"
  ceiling      | "ROUND_CEILING"
  floor        | "ROUND_FLOOR"
  zero_five_up | "ROUND_05UP"
}

// `twice` stands for two or more.
pub type Roundings = zero | once | twice

pub data History {
  was_binary: Bool = false,
  was_untraced: Bool = false,
  roundings: Roundings = :zero,
  mode: Mode? = none,         // The mode of all its roundings, if they're known to share one.
  was_trimmed: Bool = false,  // It may have lost trailing zeros, and so have fewer places.
}

// `zeros` is how many of its last digits are known to be zeros, as two of `fee * 100` are.
pub data Amount { kind: Kind, places: Int?, history: History, zeros: Size = 0 }

pub type Operator = add | subtract | multiply | divide | floor_divide | remainder

// Nothing that happened to `earlier` has been forgotten in `later`.
pub spec fn remembers(later: History, earlier: History) -> Bool {
  (later.was_binary or not earlier.was_binary)
    and (later.was_untraced or not earlier.was_untraced)
    and (later.was_trimmed or not earlier.was_trimmed)
    and Int(later.roundings) >= Int(earlier.roundings)
    and (earlier.roundings == :zero or later.mode is none or later.mode == earlier.mode)
}

// A float, or something of an unknown kind, has that in its history.
pub spec fn records_its_kind(amount: Amount) -> Bool {
  (amount.kind != :float or amount.history.was_binary)
    and (amount.kind != :unknown or amount.history.was_untraced)
}

spec fn is_rounded_again(later: History, earlier: History) -> Bool {
  later.roundings == :twice or (later.roundings == :once and earlier.roundings == :zero)
}

spec fn is_exact(amount: Amount) -> Bool { amount.kind is :int | :decimal }

spec fn is_number(amount: Amount) -> Bool { is_exact(amount) or amount.kind == :float }

// A count that's too large for an Int is unknown, and never wraps around to one that would pass.
spec fn has_places(amount: Amount, count: Int) -> Bool {
  if amount.places is some(places) {
    places == count
  } else {
    not Int.min_value() <= count <= Int.max_value()
  }
}

// The amount is known to have no digit but zeros after that many places.
spec fn ends_by(amount: Amount, count: Int) -> Bool {
  amount.places is some(places) and places - amount.zeros <= count
}

// The amount's history has no fault that isn't in `earlier` or in its own kind.
spec fn adds_no_fault(amount: Amount, earlier: History) -> Bool {
  amount.history.was_binary == (earlier.was_binary or amount.kind == :float)
    and amount.history.was_untraced == (earlier.was_untraced or amount.kind == :unknown)
    and amount.history.roundings == earlier.roundings
    and amount.history.mode == earlier.mode
}

// Each rounding in the history, if it has any, is known to have been in that mode.
spec fn only_uses(history: History, mode: Mode) -> Bool {
  history.roundings == :zero or history.mode == mode
}

pub fn Amount.new(kind: Kind, places: Int?, history: History = History {}) -> Amount {
  claim records_its_kind(result) and remembers(result.history, history)

  was_binary = history.was_binary or kind == :float
  was_untraced = history.was_untraced or kind == :unknown
  Amount { kind, places, history: History { ..history, was_binary, was_untraced } }
}

// The history of something that's computed from two amounts. Roundings side by side don't add up,
// so a total of rounded lines has been rounded once.
pub fn History.merged(self, other: History) -> History {
  claim remembers(result, self) and remembers(result, other)
  claim result.roundings == @roundings or result.roundings == other.roundings
  claim if result.was_binary { @was_binary or other.was_binary }
  claim if result.was_untraced { @was_untraced or other.was_untraced }
  claim every wanted: Mode {
    only_uses(result, wanted) == (only_uses(self, wanted) and only_uses(other, wanted))
  }

  History {
    was_binary: @was_binary or other.was_binary,
    was_untraced: @was_untraced or other.was_untraced,
    was_trimmed: @was_trimmed or other.was_trimmed,
    roundings: if Int(@roundings) >= Int(other.roundings) { @roundings } else { other.roundings },
    mode: if @roundings == :zero {
      other.mode
    } else if other.roundings == :zero or @mode == other.mode {
      @mode
    } else {
      none
    },
  }
}

// Python refuses to mix a Decimal with a float. It's a float here, so that it's still reported.
table result_kind(left: Kind, operator: Operator, right: Kind) -> Kind {
  :unknown or :text | _       | _                 => :unknown
  _                 | _       | :unknown or :text => :unknown
  :float            | _       | _                 => :float
  _                 | _       | :float            => :float
  :int              | :divide | :int              => :float
  :int              | _       | :int              => :int
  _                 | _       | _                 => :decimal
}

// The places that may hold something other than a zero.
fn Amount.needed_places(self) -> i128? { i128(try @places) - @zeros }

// The same amount, knowing that any digits after the `needed` places are zeros.
fn Amount.needing(self, needed: i128?) -> Amount {
  zeros = if @kind is not :float | :unknown and @places is some(had) and needed is some(count) {
    Size.of(i128(had) - count)
  } else {
    none
  }

  Amount { ..self, zeros: zeros else 0 }
}

// The same number, written with more places, or with fewer zeros.
pub fn Amount.with_places(self, places: Int?) -> Amount {
  Amount { ..self, places }.needing(@needed_places())
}

fn needed_by_result(left: i128?, operator: Operator, right: i128?) -> i128? {
  match operator {
    :add | :subtract => max(try left, try right)
    :multiply => (try left) + (try right)
    :divide | :floor_divide | :remainder => none
  }
}

fn exact_places(left: Int?, operator: Operator, right: Int?) -> Int? {
  match operator {
    :add | :subtract | :remainder => max(try left, try right)
    :multiply => (try left).checked_add(try right)
    :divide | :floor_divide => none
  }
}

pub fn Amount.combined(self, operator: Operator, other: Amount) -> Amount {
  claim remembers(result.history, @history) and remembers(result.history, other.history)
  claim records_its_kind(result)
  claim if is_exact(self) and is_exact(other) and @places is some(a) and other.places is some(b) {
    (if operator is :add | :subtract | :remainder { result.places == max(a, b) })
      and (if operator == :multiply { has_places(result, a + b) })
  }

  claim result.history.was_binary
    == (@history.was_binary or other.history.was_binary or result.kind == :float)
  claim result.history.was_untraced
    == (@history.was_untraced or other.history.was_untraced or result.kind == :unknown)
  claim if operator == :divide { result.places is none }

  // No digit is taken for a zero unless the sides' own zeros make it one.
  claim if result.zeros > 0 {
    is_exact(result) and result.places is some(places) and match operator {
      :add | :subtract =>
        ends_by(self, places - result.zeros) and ends_by(other, places - result.zeros)
      :multiply => result.zeros == @zeros + other.zeros
      :divide | :floor_divide | :remainder => false
    }
  }

  claim if operator == :floor_divide and result.kind != :unknown {
    is_rounded_again(result.history, @history) and is_rounded_again(result.history, other.history)
  }

  claim if operator != :floor_divide and (@places is none or other.places is none) {
    result.places is none
  }

  claim if operator != :floor_divide {
    adds_no_fault(result, @history.merged(other.history))
      and (is_exact(result) or result.places is none)
  }

  claim if not (is_number(self) and is_number(other)) {
    result.kind == :unknown
  } else if @kind == :int and other.kind == :int {
    result.kind == if operator == :divide { :float } else { :int }
  } else {
    result.kind == if is_exact(self) and is_exact(other) { :decimal } else { :float }
  }

  // Decimal(-7) // 2 is -3, where -7 // 2 is -4.
  claim if operator == :floor_divide and result.kind != :unknown {
    result.places == 0
      and (if @history.roundings == :zero and other.history.roundings == :zero {
        result.history.roundings == :once
          and only_uses(result.history, if result.kind == :decimal { :down } else { :floor })
      })
  }

  kind = result_kind(@kind, operator, other.kind)
  history = @history.merged(other.history)
  if operator == :floor_divide and kind != :unknown {
    mode: Mode = if kind == :decimal { :down } else { :floor }
    return Amount(kind, none, history).rounded(0, mode)
  }

  places = if kind is :int | :decimal {
    exact_places(@places, operator, other.places)
  } else {
    none
  }

  Amount(kind, places, history)
    .needing(needed_by_result(@needed_places(), operator, other.needed_places()))
}

// `count` is the exponent's value, if it's a known integer.
pub fn Amount.raised(self, exponent: Amount, count: Int?) -> Amount {
  claim remembers(result.history, @history) and remembers(result.history, exponent.history)
  claim records_its_kind(result)
  claim adds_no_fault(result, @history.merged(exponent.history))
  claim if is_exact(self)
      and is_exact(exponent)
      and @places is some(had)
      and count is some(times)
      and times >= 0 {
    has_places(result, had * times)
  } else {
    result.places is none
  }

  claim if result.zeros > 0 {
    is_exact(result) and count is some(times) and result.zeros == @zeros * times
  }

  claim if @kind == :int and exponent.kind == :int {
    result.kind == if count is some(times) and times >= 0 { :int } else { :float }
  } else {
    result.kind == @combined(:multiply, exponent).kind
  }

  if count is some(times) and times >= 0 {
    product = @combined(:multiply, exponent)
    places = if product.kind is :int | :decimal { @places?.checked_mul(times) } else { none }
    zeros = if places is none { none } else { Size.of(i128(@zeros) * times) }
    return Amount { ..product, places, zeros: zeros else 0 }
  }

  // An exponent that may be negative divides, which turns an int into a float.
  @combined(:divide, exponent)
}

// `places` and `mode` are none if the audit can't tell what they are.
pub fn Amount.rounded(self, places: Int?, mode: Mode?) -> Amount {
  claim remembers(result.history, @history)
  claim result.kind == @kind and result.places == places
  claim if places is some(kept) and ends_by(self, kept) {
    result.history == @history and (result.zeros == 0 or ends_by(self, kept - result.zeros))
  } else {
    result.zeros == 0
      and result.history.roundings == (if @history.roundings == :zero { :once } else { :twice })
      and (result.history.mode is none or result.history.mode == mode)
      and (if mode is some(used) and only_uses(@history, used) { result.history.mode == used })
  }

  claim if @kind == :float { result.zeros == 0 }
  claim result.history.was_binary == @history.was_binary
  claim result.history.was_untraced == @history.was_untraced

  if @is_unchanged_by_rounding(places) { return @with_places(places) }

  is_first = @history.roundings == :zero
  history = History {
    ..@history,
    roundings: if is_first { :once } else { :twice },
    mode: if is_first or @history.mode == mode { mode } else { none },
  }

  Amount { kind: @kind, places, history }
}

// Whether rounding to that many places is known to drop nothing but zeros.
pub fn Amount.is_unchanged_by_rounding(self, places: Int?) -> Bool {
  @needed_places() is some(needed) and places is some(kept) and needed <= kept
}

// Whether the amount is known to have no more than that many places.
pub fn Amount.fits(self, places: Int?) -> Bool {
  @places is some(own) and places is some(limit) and own <= limit
}

// The amount once it may have lost its trailing zeros, as it does to normalize().
pub fn Amount.trimmed(self) -> Amount {
  claim remembers(result.history, @history) and result.step_places() is none

  Amount { ..self, history: History { ..@history, was_trimmed: true } }
}

// The amount once an approval has covered it, which is as if it had never been rounded.
pub fn Amount.approved(self) -> Amount {
  claim result.history.roundings == :zero and result.history.mode is none
  claim self == Amount {
    ..result,
    history: History { ..result.history, roundings: @history.roundings, mode: @history.mode },
  }

  Amount { ..self, history: History { ..@history, roundings: :zero, mode: none } }
}

// The places that `quantize` rounds to, if this is its step.
pub fn Amount.step_places(self) -> Int? {
  if @history.was_trimmed { none } else { @places }
}

// Whether it differs from `other` at most in having fewer known zeros, which can only add faults.
pub fn Amount.stands_for(self, other: Amount) -> Bool {
  @zeros <= other.zeros and Amount { ..self, zeros: other.zeros } == other
}

// Just what the policy judges and the report shows.
pub fn Amount.as_billed(self) -> Amount {
  Amount { ..self, zeros: 0, history: History { ..@history, was_trimmed: false } }
}

// What int(), Decimal(), float() or str() makes of the amount.
pub fn Amount.converted(self, kind: Kind) -> Amount {
  claim remembers(result.history, @history)
  claim result.kind == kind and records_its_kind(result)
  claim if kind == :float { result.zeros == 0 }
  claim if result.zeros > 0 and result.places is some(places) {
    ends_by(self, places - result.zeros)
  }

  claim if kind == :int and not ends_by(self, 0) { is_rounded_again(result.history, @history) }

  claim if kind == :int {
    result.places == 0 and result.history == @rounded(0, :down).history
  } else {
    adds_no_fault(result, @history)
      and if @kind == :float and kind == :decimal {
        result.places is none
      } else if @kind == :float and kind == :text and @places is some(had) and had < 1 {
        result.places == 1
      } else {
        result.places == @places
      }
  }

  if kind == :int {
    whole = @rounded(0, :down)
    return Amount { ..Amount(:int, 0, whole.history), zeros: whole.zeros }
  }

  places = match (@kind, kind) {
    (:float, :decimal) => none  // Decimal(0.1) keeps the whole binary fraction.
    (:float, :text) => @places.map(count => max(count, 1))  // str(float(3)) is "3.0".
    else => @places
  }

  zeros = if @kind == :float or kind is :float | :unknown { 0 } else { @zeros }
  Amount { ..Amount(kind, places, @history), zeros }
}

// Decimal(str(fee)) and Decimal(fee) keep an exact amount's places, and add nothing to its history.
pub proof fn exact_conversions_are_harmless(fee: Amount) {
  require is_exact(fee)

  claim fee.converted(:text).converted(:decimal) == Amount { ..fee, kind: :decimal }
  claim fee.converted(:decimal) == Amount { ..fee, kind: :decimal }
}
