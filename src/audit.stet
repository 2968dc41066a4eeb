// The verdict on each charge.
import ./modules { Modules }
import ./policy { Policy }
import ./syntax { Expression, Program }
import ./tracer/tracer { Tracing }
import ./amount { Amount }
import ./trail { StepId, Trail }

// An amount as it reaches a charge by one route.
pub data Arrival { amount: Amount, step: StepId }

pub data TracedCharge { call: Expression, arrivals: List<Arrival> }

pub data Audit {
  trail: Trail,
  charges: List<TracedCharge>,  // In the order of the code.
  never_called: List<Text>,     // Charge functions that the policy names, perhaps with a typo.
}

pub fn Audit.new(program: Frozen<Program>, module_names: [Text], office: Policy) -> Audit {
  summarize(tracer.follow_amounts(program, Modules(module_names), office), program, office)
}

fn summarize(tracing: Tracing, program: Program, office: Policy) -> Audit {
  // Each charge that the tracer found is judged, on all of its routes and on no more.
  claim result.charges.size == tracing.charges.size
  claim every site, steps in tracing.charges {
    any charge in result.charges {
      charge.call == program.expressions[site]
        and charge.arrivals.size == steps.size
        and every step in steps {
          charge.arrivals.has(Arrival { amount: tracing.trail.step(step).amount, step })
        }
    }
  }

  claim result.never_called.is_empty()
    == every charge in office.charges { tracing.used_charges.has(charge) }

  var charges = tracing.charges.map((site, steps) => TracedCharge {
    call: program.expressions[site],
    arrivals: steps.map(step => Arrival { amount: tracing.trail.step(step).amount, step }),
  })

  charges.sort_by(charge => (charge.call.file, charge.call.line, charge.call.column))
  unused = office.charges.filter(charge => not tracing.used_charges.has(charge))
  Audit { trail: tracing.trail, charges, never_called: unused.map(charge => "{charge.function}") }
}

pub fn TracedCharge.passes(self, office: Policy) -> Bool {
  claim result
    == (not @arrivals.is_empty()
      and every arrival in @arrivals { policy.is_billable(office, arrival.amount) })

  not @arrivals.is_empty() and @arrivals.all(arrival => office.faults(arrival.amount).is_empty())
}

pub fn Audit.is_clean(self, office: Policy) -> Bool {
  claim result
    == (@never_called.is_empty() and every charge in @charges {
      not charge.arrivals.is_empty()
        and every arrival in charge.arrivals { policy.is_billable(office, arrival.amount) }
    })

  // A clean audit hides no amount that could be off by a cent.
  claim if result {
    every charge in @charges {
      every arrival in charge.arrivals {
        not arrival.amount.history.was_binary
          and not arrival.amount.history.was_untraced
          and arrival.amount.history.roundings != :twice
          and (arrival.amount.places is some(places) and places <= office.places)
          and (if office.rounding is some(mode) and arrival.amount.history.roundings != :zero {
            arrival.amount.history.mode == mode
          })
      }
    }
  }

  @never_called.is_empty() and @charges.all(charge => charge.passes(office))
}
