// The steps by which amounts came about. Each step points back at those that it was made from.
import ./amount { Amount }
import ./syntax { ExpressionId }

pub table Action | description: Str {
  written        | "written in the code"
  supplied       | "supplied"
  counted        | "counted"
  unfollowed     | "not traced further"
  released       | "may be changed by outside code"
  assigned       | "assigned"
  stored         | "stored"
  started        | "starts from a whole number"
  passed         | "passed in"
  returned       | "returned"
  reused         | "returned, as in an earlier call"
  added          | "added"
  subtracted     | "subtracted"
  multiplied     | "multiplied"
  divided        | "divided"
  compounded     | "multiplied repeatedly"
  converted      | "converted"
  rounded        | "rounded"
  unchanged      | "needs no rounding"
  approved       | "approved"
  cut_short      | "may be cut to that many digits"
  charged        | "charged"
}

pub type StepId = index of Trail.steps
pub data Step { site: ExpressionId, action: Action, amount: Amount, inputs: List<StepId> }

pub type Trail { steps: List<Step>, ids: Map<Step, StepId> }

pub fn Trail.new() -> Trail { Trail { steps: [], ids: Map() } }

// Equal steps get the same id, so tracing some code again adds nothing.
pub fn Trail.add(edit self, step: Step) -> StepId {
  if @ids.get(step) is some(known) { return known }

  @steps.push(step)
  id = StepId.at(@steps, @steps.size - 1)
  @ids[step] = id
  id
}

pub fn Trail.step(self, id: StepId) -> read Step { @steps[id] }

// All the steps that lead to `last`, once each, and each after its inputs.
pub fn Trail.leading_to(self, last: StepId) -> List<Step> {
  var steps = List<Step>(), opened = Set<StepId>()
  var pending: List<(StepId, Bool)> = [(last, false)]
  while pending.pop() is some((id, has_inputs_listed)) {
    if has_inputs_listed {
      steps.push(@steps[id])
    } else if not opened.has(id) {
      opened.add(id)
      pending.push((id, true))
      for input in reverse @steps[id].inputs { pending.push((input, false)) }
    }
  }

  steps
}
