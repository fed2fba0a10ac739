// These tests run the real main on a simulated machine. They try the commands themselves, and those
// in reports/ try what `compare` prints on each subject.
import server/scenarios { CommandResult, run_command, start_command, write_file }
import ./header { Fingerprint }

const old_text = "Scope\n\nIt pumps. It beeps.\n\nIt has a lid. It is blue. It is old.\n"
const new_text = "Scope\n\nIt has a lid. It is\nblue. New model.\n\nIt pumps.\n"

fn with_tool(scene: fn()) {
  scenarios.run(main, autostart: false, files: [("old", old_text), ("new", new_text)], scene)
}

fn fingerprint(text: [u8]) -> Text {
  var print = Fingerprint()
  print.add(text)
  print.name()
}

fn header(before: Str, after: Str) -> Text {
  "clausediff report 1\nold: {fingerprint(before)}\nnew: {fingerprint(after)}\n"
}

expect fingerprint("") == "0 bytes, xxh64 ef46db3751d8e999"

const listed_changes = """
  # 1 moved
  # 1 inserted
  # 2 removed
  # 1 respaced

  1. removed: old line 3 (byte 17)
    - "It beeps.\\n\\n"

  2. removed: old line 5 (byte 54)
    - "It is old.\\n"

  3. inserted: new line 4 (byte 33)
    + "New model.\\n\\n"

  4. moved: old line 3 (byte 7) new line 6 (byte 45)
    = "It pumps."
    - " "
    + "\\n"

  5. respaced: old line 5 (byte 42) new line 3 (byte 21)
    - "It is blue. "
    + "It is\\nblue. "

  """

test "compare prints the changes, and exits with 1 if there are any" with scenarios {
  with_tool(() => {
    expect run_command("compare old new")
      == CommandResult { exit_code: 1, stdout: header(old_text, new_text) + listed_changes }
    expect run_command("compare old old")
      == CommandResult { stdout: header(old_text, old_text) + "# no changes\n" }
  })
}

test "trouble exits with 2" with scenarios {
  with_tool(() => {
    expect run_command("compare old x")
      == CommandResult { exit_code: 2, stderr: "clausediff: \"x\": no such file or folder\n" }
    expect run_command("compare old").exit_code == 2

    process = start_command("compare old new")
    process.close_output()
    expect process.wait_for_exit(1m) == 2
  })
}

test "apply prints the new text, or nothing at all" with scenarios {
  with_tool(() => {
    write_file("report", header(old_text, new_text) + listed_changes)
    expect run_command("apply old report") == CommandResult { stdout: new_text }
    expect run_command("apply new report") == CommandResult {
      exit_code: 2,
      stderr: "clausediff: the report was made from a different old text\n",
    }

    expect run_command("apply old new")
      == CommandResult { exit_code: 2, stderr: "clausediff: line 1 of the report can't be read\n" }
  })
}

test "a file that has a clause number has no changes from itself" with scenarios {
  with_tool(() => {
    text = "1.1 The pump is for adults. It is used on wards.\n"
    write_file("old", text)
    write_file("new", text)
    expect run_command("compare old new")
      == CommandResult { stdout: header(text, text) + "# no changes\n" }
  })
}

test "apply takes a report with comments and CR LF, but only for its own old text" with scenarios {
  with_tool(() => {
    report = """
      clausediff report 1
      old: 47 bytes, xxh64 52eea3b62b433796
      new: 47 bytes, xxh64 6ce025052ee04688
      # 1 edited, number changed

      1. edited, number changed: old line 1 (byte 0) new line 1 (byte 0)
        # numbers: "5" -> "8"
        - "The flow is at most 5 mL/h. "
        + "The flow is at most 8 mL/h. "

      """
    explained = report + "  # The new motor allows this. See the test report.\n"
    write_file("old", "The flow is at most 5 mL/h. The lid is sealed.\n")
    write_file("report", explained.replace("\n", "\r\n"))
    expect run_command("apply old report")
      == CommandResult { stdout: "The flow is at most 8 mL/h. The lid is sealed.\n" }

    write_file("old", "The flow is at most 5 mL/h. The lid is closed.\n")
    write_file("report", report)
    expect run_command("apply old report") == CommandResult {
      exit_code: 2,
      stderr: "clausediff: the report was made from a different old text\n",
    }
  })
}

test "the report names the numbers that changed" with scenarios {
  with_tool(() => {
    (before, after) = ("Pump 2 gives 5 mg.", "Pump 2 gives 5.5 mg.")
    write_file("old", before)
    write_file("new", after)
    expect run_command("compare old new").stdout == header(before, after) + """
      # 1 edited, number changed

      1. edited, number changed: old line 1 (byte 0) new line 1 (byte 0)
        # numbers: "5" -> "5.5"
        - "Pump 2 gives 5 mg."
        + "Pump 2 gives 5.5 mg."

      """
  })
}

// Expects `compare` to print these lines after its header, and `apply` to give the new text.
pub fn expect_report(before: Str, after: Str, listed: Str, by_clause: Bool = false) {
  with_tool(() => {
    report = header(before, after) + listed
    write_file("old", before)
    write_file("new", after)
    expect run_command(if by_clause { "compare --clauses old new" } else { "compare old new" })
      == CommandResult { exit_code: 1, stdout: report }
    write_file("report", report)
    expect run_command("apply old report") == CommandResult { stdout: after }
  })
}

test "--clauses adds nothing to a file without any, and is only for compare" with scenarios {
  expect_report(old_text, new_text, listed_changes, by_clause: true)
  with_tool(() => {
    expect run_command("compare --clauses old old")
      == CommandResult { stdout: header(old_text, old_text) + "# no changes\n" }
    write_file("report", header(old_text, new_text) + listed_changes)
    expect run_command("apply --clauses old report").exit_code == 2
  })
}
