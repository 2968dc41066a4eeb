// Audits snippets of Python under one office's policy, for the other tests.
import ./audit { Audit, TracedCharge }
import ./policy { Charge, Fault, Policy, Source }
import ./syntax { Python }

pub const office = Policy {
  rounding: :half_even,
  sources: [
    Source { function: "tuition", kind: :decimal, places: 2 },
    Source { function: "rate", kind: :decimal, places: 4 },
    Source { function: "credits", kind: :int },
    Source { function: "legacy_fee", kind: :float, places: 2 },
  ],
  charges: [Charge { function: "post", position: 1 }],
}

const preamble = "import decimal, math; from decimal import Decimal; CENT = Decimal('0.01')\n"

pub fn audited(code: Str) -> Audit { audited_files([("billing", code)]) }

// Each file is a module's name and its code.
pub fn audited_files(
  files: [(Str, Str)],
  policy: Policy = office,
  keep_going: Bool = false,
) -> Audit {
  program = Python.parse(files.map(((_, code)) => concat([preamble, code])), keep_going)
  Audit(Frozen.of(program), files.map(((name, _)) => "{name}"), policy)
}

// Everything that's wrong on any of a charge's routes.
pub fn faults_of(charge: TracedCharge) -> List<Fault> {
  if charge.verdict(office) != :failed { return [] }
  Fault.all.filter(fault => {
    (fault == :untraced and (charge.lacks_amount or charge.with_approvals.is_empty()))
      or charge.with_approvals.any(arrival => office.faults(arrival.amount).has(fault))
  })
}

// The faults of each charge, in the order of the code.
pub fn verdicts(code: Str) -> List<List<Fault>> { audited(code).charges.map(faults_of) }

// The faults of the code's only charge.
pub fn faults(code: Str) -> List<Fault> {
  [only] = verdicts(code) else panic("expected one charge")
  only
}

// The places on each route to the code's only charge.
pub fn places(code: Str) -> List<Int?> {
  [only] = audited(code).charges else panic("expected one charge")
  only.arrivals.map(arrival => arrival.amount.places)
}
