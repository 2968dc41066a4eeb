// The verdict on each charge.
import ./modules { Modules }
import ./policy { Approval, Policy }
import ./syntax { Expression, Program, Unreadable }
import ./tracer/tracer { Tracing }
import ./amount { Amount }
import ./trail { StepId, Trail }

// An amount as it reaches a charge by one route.
pub data Arrival { amount: Amount, step: StepId }

pub data TracedCharge {
  call: Expression,
  arrivals: List<Arrival>,  // As they'd be if the policy had no approvals.
  with_approvals: List<Arrival>,
  lacks_amount: Bool,  // On some route, an amount that the policy names wasn't found.
}

pub type Verdict = passed | approved | failed

pub data Audit {
  trail: Trail,
  charges: List<TracedCharge>,       // In the order of the code.
  never_called: List<Text>,          // Charge functions that the policy names, perhaps with a typo.
  unused_approvals: List<Approval>,  // Those that covered no amount.
  left_out: List<Unreadable>,        // The files that couldn't be parsed.
}

pub fn Audit.new(program: Frozen<Program>, module_names: [Text], office: Policy) -> Audit {
  summarize(tracer.follow_amounts(program, Modules(module_names), office), program, office)
}

fn summarize(tracing: Tracing, program: Program, office: Policy) -> Audit {
  // Each charge that the tracer found is judged, on all of its routes and on no more.
  claim result.charges.size == tracing.charges.size
  claim every site, steps in tracing.charges {
    any charge in result.charges {
      charge.call == program.expressions[site]
        and charge.lacks_amount == tracing.missing_amounts.has(site)
        and are_ends_of(charge.arrivals, steps, tracing.trail)
        and are_ends_of(
          charge.with_approvals,
          tracing.with_approvals.get(site) else steps,
          tracing.trail,
        )
    }
  }

  claim result.never_called.is_empty()
    == every charge in office.charges { tracing.used_charges.has(charge) }
  claim result.unused_approvals.is_empty()
    == every approval in office.approvals { tracing.used_approvals.has(approval) }

  // The audit lists every file that was left out, and no other.
  claim every problem: Unreadable {
    result.left_out.has(problem) == program.modules.has(:left_out(problem))
  }

  var charges = tracing.charges.map((site, steps) => TracedCharge {
    call: program.expressions[site],
    arrivals: arrivals_at(steps, tracing.trail),
    with_approvals: arrivals_at(tracing.with_approvals.get(site) else steps, tracing.trail),
    lacks_amount: tracing.missing_amounts.has(site),
  })

  charges.sort_by(charge => (charge.call.file, charge.call.line, charge.call.column))
  unused = office.charges.filter(charge => not tracing.used_charges.has(charge))
  Audit {
    trail: tracing.trail,
    charges,
    never_called: unused.map(charge => "{charge.function}"),
    unused_approvals: office.approvals.filter(approval => not tracing.used_approvals.has(approval)),
    left_out: program.left_out(),
  }
}

spec fn are_ends_of(arrivals: [Arrival], steps: Set<StepId>, trail: Trail) -> Bool {
  arrivals.size == steps.size and every step in steps {
    arrivals.has(Arrival { amount: trail.step(step).amount, step })
  }
}

fn arrivals_at(steps: Set<StepId>, trail: Trail) -> List<Arrival> {
  steps.map(step => Arrival { amount: trail.step(step).amount, step })
}

// There's a route, and every route brings an amount that may go on a bill.
spec fn are_billable(arrivals: [Arrival], office: Policy) -> Bool {
  not arrivals.is_empty()
    and every arrival in arrivals { policy.is_billable(office, arrival.amount) }
}

fn are_sound(arrivals: [Arrival], office: Policy) -> Bool {
  not arrivals.is_empty() and arrivals.all(arrival => office.faults(arrival.amount).is_empty())
}

pub fn TracedCharge.verdict(self, office: Policy) -> Verdict {
  claim (result == :passed) == (not @lacks_amount and are_billable(@arrivals, office))
  claim (result == :approved)
    == (not @lacks_amount
      and are_billable(@with_approvals, office)
      and not are_billable(@arrivals, office))

  if @lacks_amount { return :failed }
  if are_sound(@arrivals, office) { return :passed }
  if are_sound(@with_approvals, office) { :approved } else { :failed }
}

// The report's closing count.
pub data Tally { passed: Int = 0, approved: Int = 0, unconfirmed: Int = 0, failed: Int }

pub fn Audit.tally(self, office: Policy) -> Tally {
  // Each charge is counted once, and as failed just if it did.
  claim result.passed + result.approved + result.unconfirmed + result.failed == @charges.size
  claim result.failed == @charges.count(charge => charge.verdict(office) == :failed)

  // Nothing is vouched for unless all of the code was read. If it was, each charge has its verdict.
  claim if not @left_out.is_empty() { result.passed == 0 and result.approved == 0 }
  claim if @left_out.is_empty() {
    result.unconfirmed == 0
      and result.approved == @charges.count(charge => charge.verdict(office) == :approved)
  }

  failed = @charges.count(charge => charge.verdict(office) == :failed)

  // A file that was left out may change what reaches any charge.
  if not @left_out.is_empty() { return Tally { unconfirmed: @charges.size - failed, failed } }

  approved = @charges.count(charge => charge.verdict(office) == :approved)
  Tally { passed: @charges.size - approved - failed, approved, failed }
}

spec fn hide_nothing(arrivals: [Arrival], office: Policy) -> Bool {
  not arrivals.is_empty() and every arrival in arrivals {
    not arrival.amount.history.was_binary
      and not arrival.amount.history.was_untraced
      and arrival.amount.history.roundings != :twice
      and (arrival.amount.places is some(places) and places <= office.places)
      and (if office.rounding is some(mode) and arrival.amount.history.roundings != :zero {
        arrival.amount.history.mode == mode
      })
  }
}

pub fn Audit.is_clean(self, office: Policy) -> Bool {
  claim result
    == (@left_out.is_empty()
      and @never_called.is_empty()
      and @unused_approvals.is_empty()
      and every charge in @charges {
        not charge.lacks_amount
          and (are_billable(charge.arrivals, office) or are_billable(charge.with_approvals, office))
      })

  // A clean audit hides no amount that could be off by a cent, but for a rounding that's approved.
  claim if result {
    every charge in @charges {
      hide_nothing(charge.arrivals, office) or hide_nothing(charge.with_approvals, office)
    }
  }

  @left_out.is_empty()
    and @never_called.is_empty()
    and @unused_approvals.is_empty()
    and @charges.all(charge => charge.verdict(office) != :failed)
}
