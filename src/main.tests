// The command's input, report and exit codes. src/command has the tests of each further subject.
import server/scenarios { CommandResult, run_command, write_file }
import ./command/running { Office, expect_audit, post, refusal, run_audit, with_files }

test "clean code exits with 0" with scenarios {
  expect_audit("post(price())", CommandResult { stdout: "1 charge checked: 1 passed, 0 failed.\n" })
}

test "a broken charge is listed with each step of its broken routes" with scenarios {
  code = "post(5)\nhalf = price() / 2\npost(price() if whole else half)"
  stdout = """
    FAIL bill.py:3: post(price() if whole else half)
      Route 2 of 2 reaches the bill unrounded:
        bill.py:2  price()                           supplied             decimal, 2 places
        bill.py:2  2                                 written in the code  int
        bill.py:2  price() / 2                       divided              decimal, unknown places
        bill.py:2  half                              assigned             decimal, unknown places
        bill.py:3  post(price() if whole else half)  charged              decimal, unknown places

    2 charges checked: 1 passed, 1 failed.

    """
  expect_audit(code, CommandResult { exit_code: 1, stdout })
}

test "a policy that doesn't fit the code isn't a clean audit" with scenarios {
  with_files([("misspelled.py", "psot(1)"), ("no_amount.py", "post(fee=1)")], () => {
    misspelled = run_audit("misspelled.py")
    expect misspelled.exit_code == 1 and misspelled.stdout.contains("no call of it was found")
    no_amount = run_audit("no_amount.py")
    expect no_amount.exit_code == 1 and no_amount.stdout.contains("No amount was found")
  })
}

test "one charge function that's never called spoils an otherwise clean audit" with scenarios {
  stdout = """
    The policy says that refund posts charges, but no call of it was found.
    1 charge checked: 1 passed, 0 failed.

    """
  office = Office { charges: [post, `{"function": "refund"}`] }
  expect_audit("post(1)", CommandResult { exit_code: 1, stdout }, office)
}

test "a folder's own Python files are each read once" with scenarios {
  names = ["a.py", "deep/b.py", "notes.txt", ".git/c.py", "env/site-packages/d.py"]
  with_files([], () => {
    for name in names { write_file("code/{name}", "post(1)") }
    expect run_audit("code code/a.py").stdout.starts_with("2 charges checked")
  })
}

test "input that can't be read gets no verdict" with scenarios {
  with_files([("a.py", "post(1)\nx = = 1"), ("empty.py", ""), ("papers/notes.txt", "")], () => {
    expect run_audit("a.py") == refusal("a.py:2: invalid syntax")
    expect run_audit("b.py") == refusal(`"b.py": no such file or folder`)
    expect run_command("--policy policy.json").exit_code == 2
    expect run_audit("papers") == refusal("there are no Python files to audit")

    write_file("policy.json", `{"sources": [], "charges": []}`)
    expect run_audit("empty.py") == refusal("policy.json: must name a function that posts charges")
  })
}
