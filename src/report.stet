// The report that staff read.
import printf
import unicode
import ./amount { Amount }
import ./audit { Audit, TracedCharge }
import ./policy { Fault, Policy }
import ./syntax { Expression, Program }
import ./trail { Step }

// `file_names` are in the order of the program's files.
pub data Report {
  audit: read Audit,
  office: read Policy,
  program: read Program,
  file_names: [Text],
}

pub fn Report.text(self) -> Text {
  broken = @audit.charges.filter(charge => not charge.passes(@office))
  var text = ""
  for charge in broken { text.add(@section(charge)) }

  for name in @audit.never_called {
    text.add("The policy says that {name} posts charges, but no call of it was found.\n")
  }

  total = @audit.charges.size
  checked = total.with_noun("charge", "charges")
  passed = (total - broken.size).with_commas()
  text.add("{checked} checked: {passed} passed, {broken.size.with_commas()} failed.\n")
  text
}

fn Report.section(self, charge: TracedCharge) -> Text {
  var text = printf.replace_control_chars("FAIL {@place(charge.call)}: {charge.call.code}") + "\n"
  if charge.arrivals.is_empty() {
    text.add(
      "  No amount was found in this call. Check the charge's argument and position in the policy.\n"
    )
  }

  for index, arrival in charge.arrivals {
    faults = @office.faults(arrival.amount)
    if faults.is_empty() { continue }

    text.add("  Route {index + 1} of {charge.arrivals.size} {listed(faults)}:\n")
    rows = @audit.trail.leading_to(arrival.step).map(step => @row(step))
    for line in unicode.format_table(rows, []).lines() { text.add("    {line}\n") }
  }

  text + "\n"
}

fn Report.place(self, site: Expression) -> Text { "{@file_names[site.file]}:{site.line}" }

fn Report.row(self, step: Step) -> List<Text> {
  site = @program.expressions[step.site]
  [@place(site), site.code, step.action.description, described(step.amount)]
}

fn listed(faults: [Fault]) -> Text { faults.map(fault => fault.description).join(" and ") }

fn described(reached: Amount) -> Text {
  history = reached.history
  var parts: List<Text> = [reached.kind.name]
  if reached.places is some(places) {
    if reached.kind != :int { parts.push(places.with_noun("place", "places")) }
  } else if reached.kind != :unknown {
    parts.push("unknown places")
  }

  if history.was_binary and reached.kind != :float { parts.push("was a float") }
  if history.was_untraced and reached.kind != :unknown { parts.push("untraced") }
  if history.roundings != :zero {
    mode = history.mode?.constant else "mixed or unknown modes"
    parts.push("rounded {history.roundings.name} ({mode})")
  }

  parts.join(", ")
}
