// Runs the whole command on a simulated machine, for the tests of its reports and exit codes.
import server/scenarios { CommandResult, run_command, write_file }
import ../main

const sources = `{"function": "price", "kind": "decimal", "places": 2},`
  + `{"function": "rate", "kind": "decimal", "places": 4},`
  + `{"function": "hours", "kind": "int"}, {"function": "days", "kind": "int"},`
  + `{"function": "legacy", "kind": "float"}`

pub const post = `{"function": "post", "position": 1}`

// What a test chooses of the policy. Each charge and approval is in JSON, as staff would write it.
pub data Office {
  places: Int? = none,
  rounding: Text? = none,
  charges: List<Text> = [post],
  approvals: List<Text>? = none,
}

pub const half_up = Office { rounding: "half_up" }

pub fn write_policy(office: Office) {
  var fields: List<Text> = [
    "\"sources\": [{sources}]",
    "\"charges\": [{office.charges.join(", ")}]",
  ]
  if office.places is some(places) { fields.push("\"places\": {places}") }
  if office.rounding is some(mode) { fields.push("\"rounding\": \"{mode}\"") }
  if office.approvals is some(approvals) { fields.push("\"approvals\": [{approvals.join(", ")}]") }
  write_file("policy.json", "\{{fields.join(", ")}}")
}

// Runs `scene` on a machine that has the command, the office's policy.json and these files.
pub fn with_files(files: [(Str, Str)], office: Office = Office {}, scene: fn()) {
  scenarios.run(main.main, autostart: false, () => {
    write_policy(office)
    for (name, contents) in files { write_file(name, contents) }
    scene()
  })
}

pub fn run_audit(arguments: Str) -> CommandResult {
  run_command("--policy policy.json {arguments}")
}

// Audits the code as bill.py.
pub fn expect_audit(code: Str, expected: CommandResult, office: Office = Office {}) {
  with_files([("bill.py", code)], office, () => { expect run_audit("bill.py") == expected })
}

pub fn refusal(message: Str) -> CommandResult {
  CommandResult { exit_code: 2, stderr: "rounding-audit: {message}\n" }
}
