// Files that can't be parsed, with --keep-going and without it.
import server/scenarios { CommandResult, run_command, write_file }
import ./running { Office, post, refusal, run_audit, with_files }

const sound_term = "from office import price, rate, post\npost(round(price() * rate(), 2))\n"
const old_export = "print \"exported\"\n"
const draft = "x = (1,\n"
const export_reason = "Missing parentheses in call to 'print'. Did you mean print(...)?"

fn keep_going(code: Str) -> CommandResult { run_audit("--keep-going {code}") }

test "the other files are audited past one that can't be parsed" with scenarios {
  term = sound_term + "post(price() * rate())\n"
  stdout = """
    FAIL billing/term.py:3: post(price() * rate())
      Route 1 of 1 reaches the bill unrounded:
        billing/term.py:3  price()                 supplied    decimal, 2 places
        billing/term.py:3  rate()                  supplied    decimal, 4 places
        billing/term.py:3  price() * rate()        multiplied  decimal, 6 places
        billing/term.py:3  post(price() * rate())  charged     decimal, 6 places

    billing/old/export.py can't be parsed, and was left out.
    2 charges checked: 1 unconfirmed, 1 failed.

    """
  stderr = "rounding-audit: billing/old/export.py:1: {export_reason}\n"
  with_files([("billing/term.py", term), ("billing/old/export.py", old_export)], () => {
    expect keep_going("billing") == CommandResult { exit_code: 1, stdout, stderr }
  })
}

test "files that are left out are each named once, in order, and spoil the audit" with scenarios {
  stdout = """
    scratch.py can't be parsed, and was left out.
    export.py can't be parsed, and was left out.
    1 charge checked: 1 unconfirmed, 0 failed.

    """
  stderr = """
    rounding-audit: scratch.py: source code string cannot contain null bytes
    rounding-audit: export.py:1: {export_reason}

    """
  with_files([("term.py", sound_term), ("export.py", old_export)], () => {
    write_file("scratch.py", concat(["x = 1", [0], "\n"]))
    expect keep_going(each("term.py scratch.py export.py scratch.py", "./scratch.py . export.py"))
      == CommandResult { exit_code: 1, stdout, stderr }
  })
}

test "a file that's left out comes after approvals and uncalled charge functions" with scenarios {
  office = Office {
    charges: [post, `{"function": "refund", "position": 1}`],
    approvals: [`{"function": "tuition", "reason": "Rule 2"}`],
  }

  term = """
    from office import price, rate, post
    def tuition():
        return round(price() * rate(), 2)
    post(round(tuition() * rate(), 2))
    """
  stdout = """
    APPROVED term.py:4: post(round(tuition() * rate(), 2))
    Approval of tuition: Rule 2
    The policy says that refund posts charges, but no call of it was found.
    draft.py can't be parsed, and was left out.
    1 charge checked: 1 unconfirmed, 0 failed.

    """
  stderr = "rounding-audit: draft.py:1: '(' was never closed\n"
  with_files([("draft.py", draft), ("term.py", term)], office, () => {
    expect keep_going("draft.py term.py") == CommandResult { exit_code: 1, stdout, stderr }
  })
}

test "a charge is unconfirmed if a file that may bring it a float is left out" with scenarios {
  bill = "from office import price, legacy, post\ndef bill(fee):\n    post(fee)\nbill(price())\n"
  caller = "from office import legacy\nfrom bill import bill\nbill(legacy())\nprint 'done'\n"
  stdout = """
    old.py can't be parsed, and was left out.
    1 charge checked: 1 unconfirmed, 0 failed.

    """
  stderr = "rounding-audit: old.py:4: {export_reason}\n"
  with_files([("bill.py", bill), ("old.py", caller)], () => {
    expect keep_going("bill.py old.py") == CommandResult { exit_code: 1, stdout, stderr }
  })
}

test "keeping going changes nothing if every file parses" with scenarios {
  with_files([("billing/term.py", sound_term)], () => {
    expect keep_going("billing")
      == CommandResult { stdout: "1 charge checked: 1 passed, 0 failed.\n" }
  })
}

test "without the option, a file that can't be parsed stops the audit" with scenarios {
  with_files([("billing/term.py", sound_term), ("billing/old/export.py", old_export)], () => {
    expect run_audit("billing") == refusal("billing/old/export.py:1: {export_reason}")
  })
}

test "there's no report if no file can be parsed" with scenarios {
  stderr = """
    rounding-audit: old/draft.py:1: '(' was never closed
    rounding-audit: old/export.py:1: {export_reason}
    rounding-audit: none of the Python files can be parsed

    """
  with_files([("old/draft.py", draft), ("old/export.py", old_export)], () => {
    expect keep_going("old") == CommandResult { exit_code: 2, stderr }
  })
}

test "the audit doesn't keep going past a missing file or a bad policy" with scenarios {
  with_files([("term.py", sound_term), ("export.py", old_export), ("papers/notes.txt", "")], () => {
    expect keep_going("term.py export.py summer.py")
      == refusal(`"summer.py": no such file or folder`)
    expect keep_going("papers") == refusal("there are no Python files to audit")

    write_file("policy.json", `{"sources": [], "charges": []}`)
    expect keep_going("term.py export.py")
      == refusal("policy.json: must name a function that posts charges")
  })
}

test "a file that's left out gets the message that would have stopped the audit" with scenarios {
  broken = each<List<u8>>(
    concat(["# coding: unheard-of\n"]),
    concat(["x = '", [0xff], "'"]),
    concat(["x = 1", " + 1".repeat(9000)]),
    concat(["post(0.5)\nyield"]),
  )

  // The name is made safe to print, as it is in a FAIL line.
  stdout = "code/a\u{fffd}b.py can't be parsed, and was left out.\n"
    + "1 charge checked: 1 unconfirmed, 0 failed.\n"
  with_files([("code/term.py", sound_term)], () => {
    write_file("code/a\nb.py", broken)
    stopped = run_audit("code")
    expect stopped.exit_code == 2
    expect keep_going("code") == CommandResult { exit_code: 1, stdout, stderr: stopped.stderr }
  })
}

test "the help gives the option to keep going" with scenarios {
  with_files([], () => { expect run_command("--help").stdout.contains("--keep-going") })
}
