// rounding-audit --policy FILE [--keep-going] CODE...
//
// Exits with 0 if every charge passes or is approved, 1 if the audit found something or left a file
// out, and 2 if it couldn't be done.
import cli
import io
import json
import system
import ./audit { Audit }
import ./code_files { CodeFile }
import ./policy { Policy }
import ./report { Report }
import ./syntax { Program, Python, Unreadable }

// Lists the charges in Python billing code that break the office's rounding policy.
data Options {
  policy: cli.File,      // the policy, in JSON
  keep_going: Bool,      // leave out files that can't be parsed, and audit the rest
  code: List<cli.File>,  // Python files, or folders of them
} where not code.is_empty(), "name a Python file or a folder to audit"

Options is cli.Cli { policy as "--policy FILE", code as "CODE" }

type Failure { message: Text }

fn read_policy(file: cli.File) -> Policy {
  contents = io.read(file.path())
  json.decode_strict<Policy>(contents) catch e { fail Failure { message: "{file.text()}: {e}" } }
}

fn described(problem: Unreadable, files: [CodeFile]) -> Text {
  line = if problem.line is some(number) { ":{number}" } else { "" }
  "{files[problem.file].name}{line}: {problem.reason}"
}

fn parse(files: [CodeFile], keep_going: Bool) -> Program {
  if files.is_empty() {
    fail Failure { message: "there are no Python files to audit" }
  }

  program = Python.parse(files.map(file => file.contents), keep_going) catch e {
    fail Failure { message: described(e, files) }
  }

  left_out = program.left_out()
  for problem in left_out {
    Log.line("rounding-audit: {system.unquoted_line(described(problem, files))}")
  }

  if left_out.size == files.size {
    fail Failure { message: "none of the Python files can be parsed" }
  }

  program
}

// Returns whether the audit is clean.
fn run(options: Options) -> Bool {
  // An audit is never clean unless the parser read every file, whatever became of its charges.
  claim if succeeds and result {
    every Python.parse(_, _) returned program {
      every module in program.modules { module is :parsed(_) }
    }
  }

  // The parser is only told to leave files out if the user asked for that.
  claim before Python.parse(_, keep_going) { keep_going == options.keep_going }

  office = read_policy(options.policy)
  files = code_files.read_all(options.code.map(file => file.path()))
  program = Frozen.of(parse(files, options.keep_going))
  findings = Audit(program, files.map(file => file.module_name()), office) catch e {
    matches = "matches more than one function: {e.full_names.join(", ")}"
    fail Failure { message: "{options.policy.text()}: the approval of {e.function} {matches}" }
  }

  file_names = files.map(file => file.name)
  io.write_stdout(Report { audit: findings, office, program, file_names }.text())
  findings.is_clean(office)
}

pub fn main() -> u8 {
  // Unless it only printed its help or usage, the exit code is the audit's verdict, or else 2.
  claim if not cli.report called {
    (result == 0) == (Audit.is_clean returned true)
      and (result == 1) == (Audit.is_clean returned false)
      and result <= 2
  }

  options = cli.read<Options>("rounding-audit") catch e { return cli.report(e) }
  is_clean = run(options) catch e {
    return match e {
      Failure(failure) => io.report(2, "rounding-audit: {system.unquoted_line(failure.message)}")
      io.Error(error) => io.report(2, "rounding-audit: {error}")
    }
  }

  if is_clean { 0 } else { 1 }
}
