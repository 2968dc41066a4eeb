// The office's rounding policy: which functions supply amounts, which post charges, and what an
// amount on a bill has to be like.
import json { Json }
import ./amount { Amount, History, Kind, Mode, Operator }

// A function's name, with as many of its leading modules and classes as it takes to tell it apart.
pub type Name = Text where is_dotted_name(it), "must be a name like post_charge or fees.tuition"

fn is_dotted_name(text: Str) -> Bool {
  text.split('.').all(word => {
    not word.is_empty()
      and word.bytes.all(c => c.is_letter() or c.is_digit() or c == '_' or c > 127)
  })
}

pub data Source { function: Name, kind: Kind, places: Size? = none }
  where kind != :int or (places else 0) == 0, "an int has no decimal places"

// `argument` is the name of the amount's parameter, and `position` counts from 1, without self. The
// position is only needed where the audit can't see the function's definition.
pub data Charge { function: Name, argument: Text = "amount", position: Position? = none }
pub type Position = Int where it >= 1

pub type Variable = Text
  where is_dotted_name(it) and not it.contains("."), "must be a variable's name, like fee"

pub type Reason = Text
  where is_one_line(it) and not it.is_blank(), "must be one line, and not blank"

fn is_one_line(text: Str) -> Bool {
  not text.chars.any(c => c is '\n'..='\r' | '\u{85}' | '\u{2028}' | '\u{2029}')
}

// A rounding that the office's rules call for. It's of what the function returns, or else of what
// its own body assigns to `variable`. `rounding` and `places` are the policy's if they're left out.
pub data Approval {
  function: Name,
  variable: Variable? = none,
  rounding: Mode? = none,
  places: Size? = none,
  reason: Reason,
}

pub data Policy {
  places: Size = 2,
  rounding: Mode? = none,
  sources: List<Source>,
  charges: List<Charge>,
  approvals: List<Approval> = [],
} where not charges.is_empty(), "must name a function that posts charges"

pub Policy is Json

pub table Fault | description: Str {
  binary        | "passes through a binary fraction"
  rounded_twice | "is rounded twice"
  unrounded     | "reaches the bill unrounded"
  wrong_mode    | "isn't rounded in the policy's mode"
  untraced      | "can't be traced to a source"
}

fn Policy.has_fault(self, amount: Amount, fault: Fault) -> Bool {
  history = amount.history
  match fault {
    :binary => history.was_binary
    :rounded_twice => history.roundings == :twice
    :unrounded => amount.kind != :unknown and not amount.fits(@places)
    :wrong_mode =>
      @rounding is not none and history.roundings != :zero and history.mode != @rounding
    :untraced => history.was_untraced or amount.kind == :unknown
  }
}

// What the bursar wants of an amount on a bill.
pub spec fn is_billable(policy: Policy, amount: Amount) -> Bool {
  amount.kind != :unknown
    and not amount.history.was_untraced
    and not amount.history.was_binary
    and (amount.places is some(places) and places <= policy.places)
    and match amount.history.roundings {
      :zero => true
      :once => policy.rounding is none or amount.history.mode == policy.rounding
      :twice => false
    }
}

pub fn Policy.faults(self, amount: Amount) -> List<Fault> {
  claim result.is_empty() == is_billable(self, amount)
  claim result.has(:binary) == amount.history.was_binary
  claim result.has(:rounded_twice) == (amount.history.roundings == :twice)
  claim result.has(:untraced) == (amount.history.was_untraced or amount.kind == :unknown)
  claim result.has(:unrounded)
    == (amount.kind != :unknown and not (amount.places is some(places) and places <= @places))
  claim result.has(:wrong_mode)
    == (@rounding is some(mode)
      and amount.history.roundings != :zero
      and amount.history.mode != mode)

  Fault.all.filter(fault => @has_fault(amount, fault))
}

// Whether the approval covers an amount that's at its place.
pub fn Policy.covers(self, approval: Approval, amount: Amount) -> Bool {
  claim result
    == (amount.history.roundings == :once
      and (if approval.rounding is some(own) {
        amount.history.mode == own
      } else {
        @rounding is none or amount.history.mode == @rounding
      })
      and amount.places is some(had)
      and had <= (if approval.places is some(limit) { limit } else { @places }))

  mode = approval.rounding else @rounding
  amount.history.roundings == :once
    and (mode is none or amount.history.mode == mode)
    and amount.fits(approval.places else @places)
}

// Whether `name` is `full_name` or its last few words.
pub fn is_short_for(name: Str, full_name: Str) -> Bool {
  full_name.strip_suffix(name) is some(rest) and (rest.is_empty() or rest.ends_with("."))
}

pub fn last_word(name: Str) -> Str { name.cut_last('.').1 else name }

pub fn Policy.sources_named(self, full_name: Str) -> List<Source> {
  @sources.filter(source => is_short_for(source.function, full_name))
}

// For a call whose definition can't be seen, such as books.post(fee). Only the last word is
// compared, since missing a charge is worse than listing one too many.
pub fn Policy.charges_resembling(self, name: Str) -> List<Charge> {
  @charges.filter(charge => last_word(charge.function) == last_word(name))
}

spec fn is_spoiled(history: History) -> Bool {
  history.was_binary or history.was_untraced or history.roundings == :twice
}

// Every step but an approval remembers its inputs' history. So however many steps follow a float,
// an untraced amount or a second rounding, the result is still spoiled, and no policy lets it onto
// a bill.
pub proof fn nothing_launders_an_amount(policy: Policy, earlier: Amount, later: Amount) {
  require is_spoiled(earlier.history), amount.remembers(later.history, earlier.history)

  claim is_spoiled(later.history) and not policy.faults(later).is_empty()
}

// Nor does an approval launder one. The only fault that it can take away is a mode that it allows,
// and it adds none.
pub proof fn an_approval_hides_nothing_else(policy: Policy, approval: Approval, fee: Amount) {
  require policy.covers(approval, fee)

  claim is_spoiled(fee.approved().history) == is_spoiled(fee.history)
  claim every fault: Fault {
    policy.faults(fee.approved()).has(fault)
      == (fault != :wrong_mode and policy.faults(fee).has(fault))
  }

  claim if policy.faults(fee).has(:wrong_mode) {
    approval.rounding is some(mode) and fee.history.mode == mode
  }
}

// An approved fee may be multiplied or divided, and then rounded once more.
pub proof fn an_approved_fee_may_be_rounded_again(
  policy: Policy,
  fee: Amount,
  rate_places: Int?,
  operator: Operator,
) {
  require fee.kind == :decimal, not is_spoiled(fee.history), operator != :floor_divide

  claim policy.faults(
    fee.approved()
      .combined(operator, Amount(:decimal, rate_places))
      .rounded(policy.places, policy.rounding)
  ).is_empty()
}

// A fee that may go on a bill still may as a whole number of cents.
pub proof fn whole_cents_pass(policy: Policy, fee: Amount) {
  require is_billable(policy, fee), fee.kind == :decimal, fee.places == 2
  require Size.of(fee.zeros + 2) is not none  // A count of zeros that overflows is forgotten.

  claim is_billable(
    policy,
    fee.combined(:multiply, Amount { ..Amount(:int, 0), zeros: 2 }).converted(:int),
  )
}

// What the bursar asks for does pass: a fee times a rate, or a share of one, that's rounded once.
pub proof fn one_rounding_passes(
  policy: Policy,
  fee_places: Int?,
  rate_places: Int?,
  operator: Operator,
) {
  require operator != :floor_divide

  claim policy.faults(
    Amount(:decimal, fee_places)
      .combined(operator, Amount(:decimal, rate_places))
      .rounded(policy.places, policy.rounding)
  ).is_empty()
}
