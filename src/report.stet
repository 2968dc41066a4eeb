// The report that staff read.
import printf
import unicode
import ./amount { Amount }
import ./audit { Audit, TracedCharge }
import ./policy { Approval, Fault, Policy }
import ./syntax { Expression, Program }
import ./trail { Step }

// `file_names` are in the order of the program's files.
pub data Report {
  audit: read Audit,
  office: read Policy,
  program: read Program,
  file_names: [Text],
}

pub fn Report.text(self) -> Text {
  broken = @audit.charges.filter(charge => charge.verdict(@office) == :failed)
  approved = @audit.charges.filter(charge => charge.verdict(@office) == :approved)
  var text = ""
  for charge in broken { text.add(@section(charge)) }
  for charge in approved { text.add(@heading("APPROVED", charge)) }
  for approval in @office.approvals { text.add(@approval_line(approval)) }

  for name in @audit.never_called {
    text.add("The policy says that {name} posts charges, but no call of it was found.\n")
  }

  for problem in @audit.left_out {
    name = printf.replace_control_chars(@file_names[problem.file])
    text.add("{name} can't be parsed, and was left out.\n")
  }

  text + @closing_count()
}

fn Report.closing_count(self) -> Text {
  tally = @audit.tally(@office)
  var text = "{@audit.charges.size.with_noun("charge", "charges")} checked: "
  if @audit.left_out.is_empty() {
    text.add("{tally.passed.with_commas()} passed, ")
    if not @office.approvals.is_empty() { text.add("{tally.approved.with_commas()} approved, ") }
  } else {
    text.add("{tally.unconfirmed.with_commas()} unconfirmed, ")
  }

  text + "{tally.failed.with_commas()} failed.\n"
}

fn Report.approval_line(self, approval: Approval) -> Text {
  prefix = if approval.variable is some(variable) { "{variable} in " } else { "" }
  name = "{prefix}{approval.function}"
  if @audit.unused_approvals.has(approval) {
    "The approval of {name} covers no rounding.\n"
  } else {
    "Approval of {name}: {approval.reason}\n"
  }
}

fn Report.heading(self, verdict: Str, charge: TracedCharge) -> Text {
  printf.replace_control_chars("{verdict} {@place(charge.call)}: {charge.call.code}") + "\n"
}

fn Report.section(self, charge: TracedCharge) -> Text {
  arrivals = charge.with_approvals
  var text = @heading("FAIL", charge)
  if charge.lacks_amount or arrivals.is_empty() {
    text.add(
      "  No amount was found in this call. Check the charge's argument and position in the policy.\n"
    )
  }

  for index, arrival in arrivals {
    faults = @office.faults(arrival.amount)
    if faults.is_empty() { continue }

    text.add("  Route {index + 1} of {arrivals.size} {listed(faults)}:\n")
    rows = @audit.trail.leading_to(arrival.step).map(step => @row(step))
    for line in unicode.format_table(rows, []).lines() { text.add("    {line}\n") }
  }

  text + "\n"
}

fn Report.place(self, site: Expression) -> Text { "{@file_names[site.file]}:{site.line}" }

fn Report.row(self, step: Step) -> List<Text> {
  site = @program.expressions[step.site]
  [@place(site), site.code, step.action.description, described(step.amount)]
}

fn listed(faults: [Fault]) -> Text { faults.map(fault => fault.description).join(" and ") }

fn described(reached: Amount) -> Text {
  history = reached.history
  var parts: List<Text> = [reached.kind.name]
  if reached.places is some(places) {
    if reached.kind != :int { parts.push(places.with_noun("place", "places")) }
  } else if reached.kind != :unknown {
    parts.push("unknown places")
  }

  if history.was_binary and reached.kind != :float { parts.push("was a float") }
  if history.was_untraced and reached.kind != :unknown { parts.push("untraced") }
  if history.roundings != :zero {
    mode = history.mode?.constant else "mixed or unknown modes"
    parts.push("rounded {history.roundings.name} ({mode})")
  }

  parts.join(", ")
}
