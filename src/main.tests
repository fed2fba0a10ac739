// These tests run the real main on a simulated machine.
import server/scenarios { CommandResult, run_command, start_command, write_file }
import ./header { Fingerprint }

const old_text = "Scope\n\nIt pumps. It beeps.\n\nIt has a lid. It is blue. It is old.\n"
const new_text = "Scope\n\nIt has a lid. It is\nblue. New model.\n\nIt pumps.\n"

fn with_tool(scene: fn()) {
  scenarios.run(main, autostart: false, files: [("old", old_text), ("new", new_text)], scene)
}

fn fingerprint(text: [u8]) -> Text {
  var print = Fingerprint()
  print.add(text)
  print.name()
}

fn header(before: Str, after: Str) -> Text {
  "clausediff report 1\nold: {fingerprint(before)}\nnew: {fingerprint(after)}\n"
}

expect fingerprint("") == "0 bytes, xxh64 ef46db3751d8e999"

const listed_changes = """
  # 1 moved
  # 1 inserted
  # 2 removed
  # 1 respaced

  1. removed: old line 3 (byte 17)
    - "It beeps.\\n\\n"

  2. removed: old line 5 (byte 54)
    - "It is old.\\n"

  3. inserted: new line 4 (byte 33)
    + "New model.\\n\\n"

  4. moved: old line 3 (byte 7) new line 6 (byte 45)
    = "It pumps."
    - " "
    + "\\n"

  5. respaced: old line 5 (byte 42) new line 3 (byte 21)
    - "It is blue. "
    + "It is\\nblue. "

  """

test "compare prints the changes, and exits with 1 if there are any" with scenarios {
  with_tool(() => {
    expect run_command("compare old new")
      == CommandResult { exit_code: 1, stdout: header(old_text, new_text) + listed_changes }
    expect run_command("compare old old")
      == CommandResult { stdout: header(old_text, old_text) + "# no changes\n" }
  })
}

test "trouble exits with 2" with scenarios {
  with_tool(() => {
    expect run_command("compare old x")
      == CommandResult { exit_code: 2, stderr: "clausediff: \"x\": no such file or folder\n" }
    expect run_command("compare old").exit_code == 2

    process = start_command("compare old new")
    process.close_output()
    expect process.wait_for_exit(1m) == 2
  })
}

test "apply prints the new text, or nothing at all" with scenarios {
  with_tool(() => {
    write_file("report", header(old_text, new_text) + listed_changes)
    expect run_command("apply old report") == CommandResult { stdout: new_text }
    expect run_command("apply new report") == CommandResult {
      exit_code: 2,
      stderr: "clausediff: the report was made from a different old text\n",
    }

    expect run_command("apply old new")
      == CommandResult { exit_code: 2, stderr: "clausediff: line 1 of the report can't be read\n" }
  })
}

test "the report names the numbers that changed" with scenarios {
  with_tool(() => {
    (before, after) = ("Pump 2 gives 5 mg.", "Pump 2 gives 5.5 mg.")
    write_file("old", before)
    write_file("new", after)
    expect run_command("compare old new").stdout == header(before, after) + """
      # 1 edited, number changed

      1. edited, number changed: old line 1 (byte 0) new line 1 (byte 0)
        # numbers: "5" -> "5.5"
        - "Pump 2 gives 5 mg."
        + "Pump 2 gives 5.5 mg."

      """
  })
}

// Expects `compare` to print these lines after its header, and `apply` to give the new text.
fn expect_report(before: Str, after: Str, listed: Str, by_clause: Bool = false) {
  with_tool(() => {
    report = header(before, after) + listed
    write_file("old", before)
    write_file("new", after)
    expect run_command(if by_clause { "compare --clauses old new" } else { "compare old new" })
      == CommandResult { exit_code: 1, stdout: report }
    write_file("report", report)
    expect run_command("apply old report") == CommandResult { stdout: after }
  })
}

test "swapped headings are reported with their new numbers" with scenarios {
  expect_report(
    "## 1. Sterile barrier system\n\n"
      + "The set is sterilized by gas. It is packed in a pouch. The pouch is sealed by heat.\n\n"
      + "## 2. Basic electrical safety\n\nThe pump is double insulated.\n\n",
    "## 1. Basic electrical safety\n\nThe pump is double insulated.\n\n"
      + "## 2. Sterile barrier system\n\n"
      + "The set is sterilized by gas. It is packed in a pouch. The pouch is sealed by heat.\n\n",
    """
      # 1 moved and edited, number changed
      # 1 edited, number changed
      # 1 moved

      1. moved and edited, number changed: old line 5 (byte 115) new line 1 (byte 0)
        # numbers: "2" -> "1"
        - "## 2. Basic electrical safety\\n\\n"
        + "## 1. Basic electrical safety\\n\\n"

      2. moved: old line 7 (byte 146) new line 3 (byte 31)
        = "The pump is double insulated.\\n\\n"

      3. edited, number changed: old line 1 (byte 0) new line 5 (byte 62)
        # numbers: "1" -> "2"
        - "## 1. Sterile barrier system\\n\\n"
        + "## 2. Sterile barrier system\\n\\n"

      """,
  )
}

test "a heading that an insertion renumbers is edited" with scenarios {
  expect_report(
    "## 1. Scope\nIt pumps.\n## 2. Intended use\nIt is used on wards.\n",
    "## 1. Scope\nIt pumps.\n## 2. Residual risks\nFew exist.\n## 3. Intended use\n"
      + "It is used on wards.\n",
    """
      # 1 edited, number changed
      # 1 inserted

      1. inserted: new line 3 (byte 22)
        + "## 2. Residual risks\\n"
        + "Few exist.\\n"

      2. edited, number changed: old line 3 (byte 22) new line 5 (byte 54)
        # numbers: "2" -> "3"
        - "## 2. Intended use\\n"
        + "## 3. Intended use\\n"

      """,
  )
}

test "a caption and a lettered clause keep their numbers" with scenarios {
  expect_report(
    "Table 3. Leakage currents\n\nThe pump is double insulated. The lid is red.\n\n"
      + "A.2. Labels are printed in English.\n\n",
    "A.1. Labels are printed in English.\n\nThe pump is double insulated. The lid is red.\n\n"
      + "Table 4. Leakage currents\n\n",
    """
      # 2 moved and edited, number changed

      1. moved and edited, number changed: old line 5 (byte 74) new line 1 (byte 0)
        # numbers: "A.2" -> "A.1"
        - "A.2. Labels are printed in English.\\n\\n"
        + "A.1. Labels are printed in English.\\n\\n"

      2. moved and edited, number changed: old line 1 (byte 0) new line 5 (byte 84)
        # numbers: "3" -> "4"
        - "Table 3. Leakage currents\\n\\n"
        + "Table 4. Leakage currents\\n\\n"

      """,
  )
}

test "a heading with another Roman numeral is a plain edit" with scenarios {
  expect_report(
    "I. Sterile barrier system\n\n"
      + "The set is sterilized by gas. It is packed in a pouch. The pouch is sealed by heat.\n\n"
      + "II. Basic electrical safety\n\nThe pump is double insulated.\n\n",
    "I. Basic electrical safety\n\nThe pump is double insulated.\n\n"
      + "II. Sterile barrier system\n\n"
      + "The set is sterilized by gas. It is packed in a pouch. The pouch is sealed by heat.\n\n",
    """
      # 1 moved and edited
      # 1 edited
      # 1 moved

      1. moved and edited: old line 5 (byte 112) new line 1 (byte 0)
        - "II. Basic electrical safety\\n\\n"
        + "I. Basic electrical safety\\n\\n"

      2. moved: old line 7 (byte 141) new line 3 (byte 28)
        = "The pump is double insulated.\\n\\n"

      3. edited: old line 1 (byte 0) new line 5 (byte 59)
        - "I. Sterile barrier system\\n\\n"
        + "II. Sterile barrier system\\n\\n"

      """,
  )
}

test "a number later in a sentence still ends it" with scenarios {
  expect_report(
    "The pump meets ISO 11135. The lid is red. The door is blue. It has a handle. ",
    "The pump meets ISO 11135. The door is blue. It has a handle. The lid is red. ",
    """
      # 1 moved

      1. moved: old line 1 (byte 26) new line 1 (byte 61)
        = "The lid is red. "

      """,
  )
}

test "a row that's moved and edited is one change" with scenarios {
  expect_report(
    "| ID | Hazard | Severity |\n|---|---|---|\n"
      + "| R1 | Air enters the line. The patient is harmed. | 4 |\n"
      + "| R2 | Battery runs flat. Therapy stops. | 2 |\n"
      + "| R3 | Door opens in use. Fluid runs freely. | 3 |\n",
    "| ID | Hazard | Severity |\n|---|---|---|\n"
      + "| R2 | Battery runs flat. Therapy stops. | 2 |\n"
      + "| R3 | Door opens in use. Fluid runs freely. | 3 |\n"
      + "| R1 | Air enters the line. The patient is harmed. | 2 |\n",
    """
      # 1 moved and edited, number changed

      1. moved and edited, number changed: old line 3 (byte 41) new line 5 (byte 139)
        # numbers: "4" -> "2"
        - "| R1 | Air enters the line. The patient is harmed. | 4 |\\n"
        + "| R1 | Air enters the line. The patient is harmed. | 2 |\\n"

      """,
  )
}

test "a line break before a clause's number is only a respacing" with scenarios {
  expect_report(
    "The battery lasts long. The alarms are listed in Section 4.2. "
      + "The pump stops on a fault. The lid is red.\n",
    "The battery lasts long. The alarms are listed in Section\n"
      + "4.2. The pump stops on a fault. The lid is red.\n",
    """
      # 1 respaced

      1. respaced: old line 1 (byte 24) new line 1 (byte 24)
        - "The alarms are listed in Section 4.2. The pump stops on a fault. "
        + "The alarms are listed in Section\\n4.2. The pump stops on a fault. "

      """,
  )
}

test "a page break inside a sentence is only a respacing" with scenarios {
  expect_report(
    "The battery lasts 8 hours. The lid is red. The set is sterilized by gas\n\n"
      + "in a sealed chamber. The door is blue.\n",
    "The battery lasts 6 hours. The lid is red. "
      + "The set is sterilized by gas in a sealed chamber. The door is blue.\n",
    """
      # 1 edited, number changed
      # 1 respaced

      1. edited, number changed: old line 1 (byte 0) new line 1 (byte 0)
        # numbers: "8" -> "6"
        - "The battery lasts 8 hours. "
        + "The battery lasts 6 hours. "

      2. respaced: old line 1 (byte 43) new line 1 (byte 43)
        - "The set is sterilized by gas\\n\\nin a sealed chamber. "
        + "The set is sterilized by gas in a sealed chamber. "

      """,
  )
}

test "a blank line at the start is a respacing" with scenarios {
  expect_report(
    "The pump is red.\n",
    "\nThe pump is red.\n",
    """
      # 1 respaced

      1. respaced: old line 1 (byte 0) new line 1 (byte 0)
        + "\\n"

      """,
  )
}

test "space at the start is a respacing, even where another change starts" with scenarios {
  expect_report(
    "  The flow is at most 5 mL/h. The lid is red.\n",
    "The flow is at most 8 mL/h. The lid is red.\n",
    """
      # 1 edited, number changed
      # 1 respaced

      1. edited, number changed: old line 1 (byte 2) new line 1 (byte 0)
        # numbers: "5" -> "8"
        - "The flow is at most 5 mL/h. "
        + "The flow is at most 8 mL/h. "

      2. respaced: old line 1 (byte 0) new line 1 (byte 0)
        - "  "

      """,
  )
}

test "a section that goes last takes the boilerplate that opens it" with scenarios {
  pump = "Confidential. The pump is red. It is large.\n\n"
  rest = "Confidential. The dock is blue. It is small.\n\n"
    + "Confidential. The set is clear. It is long.\n\n"
  expect_report(pump + rest, rest + pump, """
    # 1 moved

    1. moved: old line 1 (byte 0) new line 5 (byte 91)
      = "Confidential. "
      = "The pump is red. "
      = "It is large.\\n\\n"

    """)
}

test "a section takes its boilerplate along when another section is edited" with scenarios {
  opening = "Confidential. Do not copy.\n\n"
  pump = "{opening}## Pump\n\nIt is large. The battery lasts 8 hours. The lid is red.\n\n"
  (dock, set) = ("{opening}## Dock\n\nIt is small.\n\n", "{opening}## Set\n\nIt is long.\n\n")
  expect_report(pump + dock + set, set + pump.replace("8", "6") + dock, """
    # 1 edited, number changed
    # 1 moved

    1. moved: old line 13 (byte 145) new line 1 (byte 0)
      = "Confidential. "
      = "Do not copy.\\n\\n"
      = "## Set\\n\\n"
      = "It is long.\\n\\n"

    2. edited, number changed: old line 5 (byte 50) new line 11 (byte 99)
      # numbers: "8" -> "6"
      - "The battery lasts 8 hours. "
      + "The battery lasts 6 hours. "

    """)
}

test "boilerplate that no passage carries is removed and inserted" with scenarios {
  expect_report(
    "The pump is red. Not applicable. The dock is blue. The set is clear. "
      + "The lid is round. Not applicable.\n",
    "The pump is red. The dock is blue. The set is clear. Not applicable. "
      + "The lid is round. Not applicable.\n",
    """
      # 1 inserted
      # 1 removed

      1. removed: old line 1 (byte 17)
        - "Not applicable. "

      2. inserted: new line 1 (byte 53)
        + "Not applicable. "

      """,
  )
}

const limits = "## Adults\n\n"
  + "Adults are dosed by weight. The limit is 10 mg. Watch the adult closely.\n\n"
  + "## Children\n\nChildren are dosed by age. The limit is 5 mg. Watch the child closely.\n"

test "traded limits are both listed when their neighbors are edited" with scenarios {
  expect_report(
    limits,
    "## Adults\n\nAdults are dosed by body weight. The limit is 5 mg. "
      + "Watch the adult very closely.\n\n"
      + "## Children\n\nChildren are dosed by their age. The limit is 10 mg. "
      + "Watch the child very closely.\n",
    """
      # 2 moved, in place of another number
      # 4 edited

      1. edited: old line 3 (byte 11) new line 3 (byte 11)
        - "Adults are dosed by weight. "
        + "Adults are dosed by body weight. "

      2. moved, in place of another number: old line 7 (byte 125) new line 3 (byte 44)
        # numbers: "10" -> "5"
        = "The limit is 5 mg. "

      3. edited: old line 3 (byte 59) new line 3 (byte 63)
        - "Watch the adult closely.\\n\\n"
        + "Watch the adult very closely.\\n\\n"

      4. edited: old line 7 (byte 98) new line 7 (byte 107)
        - "Children are dosed by age. "
        + "Children are dosed by their age. "

      5. moved, in place of another number: old line 3 (byte 39) new line 7 (byte 140)
        # numbers: "5" -> "10"
        = "The limit is 10 mg. "

      6. edited: old line 7 (byte 144) new line 7 (byte 160)
        - "Watch the child closely.\\n"
        + "Watch the child very closely.\\n"

      """,
  )
}

test "traded limits are both listed when their neighbors are removed" with scenarios {
  expect_report(
    limits,
    "## Adults\n\nThe limit is 5 mg.\n\n## Children\n\nThe limit is 10 mg.\n",
    """
      # 2 moved, in place of another number
      # 4 removed

      1. removed: old line 3 (byte 11)
        - "Adults are dosed by weight. "

      2. removed: old line 3 (byte 59)
        - "Watch the adult closely.\\n\\n"

      3. moved, in place of another number: old line 7 (byte 125) new line 3 (byte 11)
        # numbers: "10" -> "5"
        = "The limit is 5 mg."
        - " "
        + "\\n\\n"

      4. removed: old line 7 (byte 98)
        - "Children are dosed by age. "

      5. removed: old line 7 (byte 144)
        - "Watch the child closely.\\n"

      6. moved, in place of another number: old line 3 (byte 39) new line 7 (byte 44)
        # numbers: "5" -> "10"
        = "The limit is 10 mg."
        - " "
        + "\\n"

      """,
  )
}

test "sections that change places with their limits are a plain move" with scenarios {
  adults = "## Adults\n\nThe limit is 10 mg. Weigh them first.\n\n"
  children = "## Children\n\nThe limit is 5 mg.\n\n"
  expect_report(adults + children, children + adults, """
    # 1 moved

    1. moved: old line 5 (byte 50) new line 1 (byte 0)
      = "## Children\\n\\n"
      = "The limit is 5 mg.\\n\\n"

    """)
}

test "--clauses adds nothing to a file without any, and is only for compare" with scenarios {
  expect_report(old_text, new_text, listed_changes, by_clause: true)
  with_tool(() => {
    expect run_command("compare --clauses old old")
      == CommandResult { stdout: header(old_text, old_text) + "# no changes\n" }
    write_file("report", header(old_text, new_text) + listed_changes)
    expect run_command("apply --clauses old report").exit_code == 2
  })
}

test "a quantity that opens a sentence isn't a clause number" with scenarios {
  expect_report(
    "## 1. Power\n\n1.1 The cell is sealed.\n\n1.2 Its limits are these.\n\n"
      + "3.6 V is the highest charge.\n\n1.3 mA is the idle drain.\n\n## 2. Labels\n\n"
      + "2.1 Each is printed.\n",
    "## 1. Power\n\n1.1 The cell is sealed.\n\n1.2 Its limits are these.\n\n"
      + "4.2 V is the highest charge.\n\n1.4 mA is the idle drain.\n\n## 2. Labels\n\n"
      + "2.1 Each is printed.\n",
    """
      # 2 edited, number changed

      1. edited, number changed: old line 7 (byte 65) new line 7 (byte 65)
        # clause: "1.2" -> "1.2"
        # numbers: "3.6" -> "4.2"
        - "3.6 V is the highest charge.\\n\\n"
        + "4.2 V is the highest charge.\\n\\n"

      2. edited, number changed: old line 9 (byte 95) new line 9 (byte 95)
        # clause: "1.2" -> "1.2"
        # numbers: "1.3" -> "1.4"
        - "1.3 mA is the idle drain.\\n\\n"
        + "1.4 mA is the idle drain.\\n\\n"

      """,
    by_clause: true,
  )
}

test "a heading isn't listed because it became a clause" with scenarios {
  expect_report(
    "## 1. Scope\n\nThe pump is for adults.\n\n",
    "## 1. Scope\n\nThe pump is for adults.\n\n## 2. Safety\n\nKeep it dry.\n",
    """
      # 1 inserted

      1. inserted: new line 5 (byte 38)
        # clause: "" -> "2"
        + "## 2. Safety\\n\\n"
        + "Keep it dry.\\n"

      """,
    by_clause: true,
  )
}

test "an edit's numbers leave out its clause number" with scenarios {
  expect_report(
    "1. Dosing\n\n1.1 The flow is at most 5 mL/h.\n\n"
      + "1.2 The pump is not MR safe. Prepare it thus:\n\n1. Prime the line.\n\n"
      + "2. Close the door.\n\n2. Storage\n\n2.1 Keep it dry. Never freeze it.\n",
    "1. Dosing\n\n1.1 Weigh each patient first.\n\n1.2 The flow is at most 8 mL/h.\n\n"
      + "1.3 The pump is MR safe. Prepare it thus:\n\n1. Prime the line.\n\n"
      + "2. Close the front door.\n\n2. Storage\n\n2.1 Keep it dry. Never\nfreeze it.\n",
    """
      # 1 edited, number changed
      # 2 edited
      # 1 inserted
      # 1 respaced

      1. inserted: new line 3 (byte 11)
        # clause: "" -> "1.1"
        + "1.1 Weigh each patient first.\\n\\n"

      2. edited, number changed: old line 3 (byte 11) new line 5 (byte 42)
        # clause: "1.1" -> "1.2"
        # numbers: "5" -> "8"
        - "1.1 The flow is at most 5 mL/h.\\n\\n"
        + "1.2 The flow is at most 8 mL/h.\\n\\n"

      3. edited: old line 5 (byte 44) new line 7 (byte 75)
        # clause: "1.2" -> "1.3"
        - "1.2 The pump is not MR safe. "
        + "1.3 The pump is MR safe. "

      4. edited: old line 9 (byte 111) new line 11 (byte 138)
        # clause: "1.2" -> "1.3"
        - "2. Close the door.\\n\\n"
        + "2. Close the front door.\\n\\n"

      5. respaced: old line 13 (byte 160) new line 15 (byte 193)
        # clause: "2.1" -> "2.1"
        - "Never freeze it.\\n"
        + "Never\\nfreeze it.\\n"

      """,
    by_clause: true,
  )
}

test "a traded dose is flagged though it's renumbered" with scenarios {
  expect_report(
    "## 1. Adults\n\n1.1 The limit is 10 mg.\n\n1.2 Give it with food.\n\n## 2. Children\n\n"
      + "2.1 The limit is 5 mg.\n\n2.2 Weigh the child first.\n",
    "## 1. Adults\n\n1.1 The limit is 5 mg.\n\n1.2 Give it with food.\n\n## 2. Children\n\n"
      + "2.1 The limit is 10 mg.\n\n2.2 Weigh the child first.\n",
    """
      # 2 moved and renumbered, in place of another number

      1. moved and renumbered, in place of another number: old line 9 (byte 79) new line 3 (byte 14)
        # clause: "2.1" -> "1.1"
        # numbers: "10" -> "5"
        - "2.1 The limit is 5 mg.\\n\\n"
        + "1.1 The limit is 5 mg.\\n\\n"

      2. moved and renumbered, in place of another number: old line 3 (byte 14) new line 9 (byte 78)
        # clause: "1.1" -> "2.1"
        # numbers: "5" -> "10"
        - "1.1 The limit is 10 mg.\\n\\n"
        + "2.1 The limit is 10 mg.\\n\\n"

      """,
    by_clause: true,
  )
}

test "renumbering doesn't split a moved section, and each clause that stayed is one change"
    with scenarios {
  expect_report(
    "## 1. Scope\n\n"
      + "1.1 The pump is for adults. It is used in hospitals. Nurses operate it.\n\n"
      + "1.2 The housing is plastic. This was reviewed.\n\n## 2. Safety\n\n"
      + "2.1 Keep the battery dry. See Section 1.2 for materials. This was reviewed.\n\n",
    "## 1. Safety\n\n"
      + "1.1 Keep the battery dry. See Section 2.2 for materials. This was reviewed.\n\n"
      + "## 2. Scope\n\n"
      + "2.1 The pump is for adults. It is used in hospitals. Nurses operate it.\n\n"
      + "2.2 The housing is plastic. This was reviewed.\n\n",
    """
      # 1 moved and renumbered
      # 3 renumbered

      1. moved and renumbered: old line 7 (byte 134) new line 1 (byte 0)
        # clause: "2" -> "1"
        - "## 2. Safety\\n\\n"
        + "## 1. Safety\\n\\n"
        - "2.1 Keep the battery dry. "
        + "1.1 Keep the battery dry. "
        - "See Section 1.2 for materials. "
        + "See Section 2.2 for materials. "
        = "This was reviewed.\\n\\n"

      2. renumbered: old line 1 (byte 0) new line 5 (byte 91)
        # clause: "1" -> "2"
        - "## 1. Scope\\n\\n"
        + "## 2. Scope\\n\\n"

      3. renumbered: old line 3 (byte 13) new line 7 (byte 104)
        # clause: "1.1" -> "2.1"
        - "1.1 The pump is for adults. "
        + "2.1 The pump is for adults. "

      4. renumbered: old line 5 (byte 86) new line 9 (byte 177)
        # clause: "1.2" -> "2.2"
        - "1.2 The housing is plastic. "
        + "2.2 The housing is plastic. "

      """,
    by_clause: true,
  )
}

test "references keep up, go stale or are changed" with scenarios {
  expect_report(
    "## 1. Tests\n\n1.1 Leakage was measured.\n\n1.2 Alarms were triggered.\n\n"
      + "## 2. Claims\n\n"
      + "2.1 It is safe (see section 1.1). Warnings are loud, as Clause 1.2 shows. "
      + "Currents are low, by Section 1.1.\n\n"
      + "2.2 Risks follow Clause 1.1 of the standard. Section 1.2 gives 45 dB at most.\n",
    "## 1. Tests\n\n1.1 Three samples got dropped.\n\n1.2 Leakage was measured.\n\n"
      + "1.3 Alarms were triggered.\n\n## 2. Claims\n\n"
      + "2.1 It is safe (see section 1.2). Warnings are loud, as Clause 1.2 shows. "
      + "Currents are low, by Section 1.3.\n\n"
      + "2.2 Risks follow Clause 1.2 of the standard. Section 1.3 gives 65 dB at most.\n",
    """
      # 3 edited, number changed
      # 1 inserted
      # 3 renumbered
      # stale reference, new line 11: "1.2" -> "1.3"

      1. inserted: new line 3 (byte 13)
        # clause: "" -> "1.1"
        + "1.1 Three samples got dropped.\\n\\n"

      2. edited, number changed: old line 9 (byte 156) new line 11 (byte 188)
        # clause: "2.1" -> "2.1"
        # numbers: "1.1" -> "1.3"
        - "Currents are low, by Section 1.1.\\n\\n"
        + "Currents are low, by Section 1.3.\\n\\n"

      3. edited, number changed: old line 11 (byte 191) new line 13 (byte 223)
        # clause: "2.2" -> "2.2"
        # numbers: "1.1" -> "1.2"
        - "2.2 Risks follow Clause 1.1 of the standard. "
        + "2.2 Risks follow Clause 1.2 of the standard. "

      4. edited, number changed: old line 11 (byte 236) new line 13 (byte 268)
        # clause: "2.2" -> "2.2"
        # numbers: "45" -> "65"
        - "Section 1.2 gives 45 dB at most.\\n"
        + "Section 1.3 gives 65 dB at most.\\n"

      5. renumbered: old line 3 (byte 13) new line 5 (byte 45)
        # clause: "1.1" -> "1.2"
        - "1.1 Leakage was measured.\\n\\n"
        + "1.2 Leakage was measured.\\n\\n"

      6. renumbered: old line 5 (byte 40) new line 7 (byte 72)
        # clause: "1.2" -> "1.3"
        - "1.2 Alarms were triggered.\\n\\n"
        + "1.3 Alarms were triggered.\\n\\n"

      7. renumbered: old line 9 (byte 82) new line 11 (byte 114)
        # clause: "2.1" -> "2.1"
        - "2.1 It is safe (see section 1.1). "
        + "2.1 It is safe (see section 1.2). "

      """,
    by_clause: true,
  )
}

test "a reference to a clause that was removed is stale" with scenarios {
  expect_report(
    "Revision C\n\n1.1 The tubing is sterile.\n\n1.2 No latex was found.\n\n"
      + "1.3 Shelf life is 3 years.\n\n1.4 For allergies see Section 1.2.\n",
    "Revision D\n\n1.1 Open each pouch by hand. The tubing is sterile.\n\n"
      + "1.2 Shelf life is 3 years.\n\n1.3 For allergies see Section 1.2.\n",
    """
      # 1 edited
      # 1 inserted
      # 1 removed
      # 3 renumbered
      # stale reference, new line 7: "1.2" -> ""

      1. edited: old line 1 (byte 0) new line 1 (byte 0)
        - "Revision C\\n\\n"
        + "Revision D\\n\\n"

      2. inserted: new line 3 (byte 12)
        # clause: "" -> "1.1"
        + "1.1 Open each pouch by hand. "

      3. removed: old line 5 (byte 40)
        # clause: "1.2" -> ""
        - "1.2 No latex was found.\\n\\n"

      4. renumbered: old line 3 (byte 12) new line 3 (byte 41)
        # clause: "1.1" -> "1.1"
        - "1.1 The tubing is sterile.\\n\\n"
        + "The tubing is sterile.\\n\\n"

      5. renumbered: old line 7 (byte 65) new line 5 (byte 65)
        # clause: "1.3" -> "1.2"
        - "1.3 Shelf life is 3 years.\\n\\n"
        + "1.2 Shelf life is 3 years.\\n\\n"

      6. renumbered: old line 9 (byte 93) new line 7 (byte 93)
        # clause: "1.4" -> "1.3"
        - "1.4 For allergies see Section 1.2.\\n"
        + "1.3 For allergies see Section 1.2.\\n"

      """,
    by_clause: true,
  )
}

test "a quantity after a sentence that ends with section is an ordinary number" with scenarios {
  expect_report(
    "## 1. Dosing\n\n1.1 Follow the schedule in this section. 2 tablets are given each "
      + "day.\n\n## 2. Storage\n\n2.1 Keep the bottle closed.\n",
    "## 1. Dosing\n\n1.1 Follow the schedule in this section. 3 tablets are given each "
      + "day.\n\n## 2. Warnings\n\n2.1 Never drive after a dose.\n\n## 3. Storage\n\n3.1 Keep "
      + "the bottle closed.\n",
    """
      # 1 edited, number changed
      # 1 inserted
      # 2 renumbered

      1. edited, number changed: old line 3 (byte 14) new line 3 (byte 14)
        # clause: "1.1" -> "1.1"
        # numbers: "2" -> "3"
        - "1.1 Follow the schedule in this section. 2 tablets are given each day.\\n\\n"
        + "1.1 Follow the schedule in this section. 3 tablets are given each day.\\n\\n"

      2. inserted: new line 5 (byte 86)
        # clause: "" -> "2"
        + "## 2. Warnings\\n\\n"
        + "2.1 Never drive after a dose.\\n\\n"

      3. renumbered: old line 5 (byte 86) new line 9 (byte 133)
        # clause: "2" -> "3"
        - "## 2. Storage\\n\\n"
        + "## 3. Storage\\n\\n"

      4. renumbered: old line 7 (byte 101) new line 11 (byte 148)
        # clause: "2.1" -> "3.1"
        - "2.1 Keep the bottle closed.\\n"
        + "3.1 Keep the bottle closed.\\n"

      """,
    by_clause: true,
  )
}

test "a word that's hyphenated at the end of a line is respaced" with scenarios {
  expect_report(
    "The set is sterilized by ethylene oxide. It is latex-free. The housing is made of "
      + "poly-\ncarbonate.\n",
    "The set is steril-\nized by ethylene oxide. It is latex-free. The housing is made of "
      + "polycarbonate.\n",
    """
      # 2 respaced

      1. respaced: old line 1 (byte 0) new line 1 (byte 0)
        - "The set is sterilized by ethylene oxide. "
        + "The set is steril-\\nized by ethylene oxide. "

      2. respaced: old line 1 (byte 59) new line 2 (byte 61)
        - "The housing is made of poly-\\ncarbonate.\\n"
        + "The housing is made of polycarbonate.\\n"

      """,
  )
}

test "a break matches a hyphen with or without spacing, and a break elsewhere" with scenarios {
  expect_report(
    "The tubing is a single-use part. It has no valve. Keep all pre- and post-market data. "
      + "Do not discard them. The pouch was ster-\nilized before the biocompatibility tests.\n",
    "The tubing is a single-\nuse part. It has no valve. Keep all pre-\nand post-market "
      + "data. Do not discard them. The pouch was steril- \r\n   ized before the bio-\n"
      + "compatibility tests.\n",
    """
      # 3 respaced

      1. respaced: old line 1 (byte 0) new line 1 (byte 0)
        - "The tubing is a single-use part. "
        + "The tubing is a single-\\nuse part. "

      2. respaced: old line 1 (byte 50) new line 2 (byte 51)
        - "Keep all pre- and post-market data. "
        + "Keep all pre-\\nand post-market data. "

      3. respaced: old line 1 (byte 107) new line 3 (byte 108)
        - "The pouch was ster-\\nilized before the biocompatibility tests.\\n"
        + "The pouch was steril- \\r\\n   ized before the bio-\\ncompatibility tests.\\n"

      """,
  )
}

test "a hyphen within a line is still an edit, and so is any other change beside a break"
    with scenarios {
  expect_report(
    "Do not re-use the tubing after a test. It is clear. Flush the line with a hypo-\n"
      + "tonic solution before use. It is clamped. Stop the pump -\nif it is running now. It "
      + "is then safe. The validated shelf life of the set is 3 years.\n",
    "Do not reuse the tubing after a test. It is clear. Flush the line with a hypertonic "
      + "solution before use. It is clamped. Stop the pump if it is running now. It is then "
      + "safe. The vali-\ndated shelf life of the set is 2 years.\n",
    """
      # 1 edited, number changed
      # 3 edited

      1. edited: old line 1 (byte 0) new line 1 (byte 0)
        - "Do not re-use the tubing after a test. "
        + "Do not reuse the tubing after a test. "

      2. edited: old line 1 (byte 52) new line 1 (byte 51)
        - "Flush the line with a hypo-\\ntonic solution before use. "
        + "Flush the line with a hypertonic solution before use. "

      3. edited: old line 2 (byte 122) new line 1 (byte 120)
        - "Stop the pump -\\nif it is running now. "
        + "Stop the pump if it is running now. "

      4. edited, number changed: old line 3 (byte 177) new line 1 (byte 173)
        # numbers: "3" -> "2"
        - "The validated shelf life of the set is 3 years.\\n"
        + "The vali-\\ndated shelf life of the set is 2 years.\\n"

      """,
  )
}

test "a short sentence that differs only in breaks is respaced" with scenarios {
  expect_report(
    "The vial holds the drug. Keep refrigerated. Avoid contam-\nination. The label gives "
      + "the lot.\n",
    "The vial holds the drug. Keep refrig-\nerated. Avoid contamination. The label gives "
      + "the lot.\n",
    """
      # 1 respaced

      1. respaced: old line 1 (byte 25) new line 1 (byte 25)
        - "Keep refrigerated. "
        + "Keep refrig-\\nerated. "
        - "Avoid contam-\\nination. "
        + "Avoid contamination. "

      """,
  )
}

test "breaks don't split a moved passage, or part it from its boilerplate" with scenarios {
  expect_report(
    "Technical file\n\nThe pump is for adults. It runs on a battery. The housing is "
      + "sealed. The display is backlit. The alarm is audible. This section was reviewed.\n\n"
      + "The set is sterile. Its packaging was validated by accelerated aging. The pouch has a "
      + "seal. This section was reviewed.\n\nEnd of file\n",
    "Technical file\n\nThe set is sterile. Its packaging was vali-\ndated by accelerated "
      + "aging. The pouch has a seal. This section was re-\nviewed.\n\nThe pump is for adults. "
      + "It runs on a battery. The housing is sealed. The display is backlit. The alarm is "
      + "audible. This section was reviewed.\n\nEnd of file\n",
    """
      # 1 moved

      1. moved: old line 5 (byte 159) new line 3 (byte 16)
        = "The set is sterile. "
        - "Its packaging was validated by accelerated aging. "
        + "Its packaging was vali-\\ndated by accelerated aging. "
        = "The pouch has a seal. "
        - "This section was reviewed.\\n\\n"
        + "This section was re-\\nviewed.\\n\\n"

      """,
  )
}

test "a sentence that has a break may also be renumbered" with scenarios {
  expect_report(
    "## 1. Scope\n\n1.1 The pump is for adults. It runs on a battery. The housing is "
      + "sealed. For the packaging see Section 2.1 below.\n\n## 2. Packaging\n\n2.1 The pouch "
      + "was validated by aging.\n\n## 3. Labels\n\n3.1 Labels are printed in English.\n",
    "## 1. Packaging\n\n1.1 The pouch was vali-\ndated by aging.\n\n## 2. Scope\n\n2.1 The "
      + "pump is for adults. It runs on a battery. The housing is sealed. For the pack-\naging "
      + "see Section 1.1 below.\n\n## 3. Labels\n\n3.1 Labels are printed in Eng-\nlish.\n",
    """
      # 1 moved and renumbered
      # 3 renumbered
      # 1 respaced

      1. moved and renumbered: old line 5 (byte 128) new line 1 (byte 0)
        # clause: "2" -> "1"
        - "## 2. Packaging\\n\\n"
        + "## 1. Packaging\\n\\n"
        - "2.1 The pouch was validated by aging.\\n\\n"
        + "1.1 The pouch was vali-\\ndated by aging.\\n\\n"

      2. renumbered: old line 1 (byte 0) new line 6 (byte 58)
        # clause: "1" -> "2"
        - "## 1. Scope\\n\\n"
        + "## 2. Scope\\n\\n"

      3. renumbered: old line 3 (byte 13) new line 8 (byte 71)
        # clause: "1.1" -> "2.1"
        - "1.1 The pump is for adults. "
        + "2.1 The pump is for adults. "

      4. renumbered: old line 3 (byte 86) new line 8 (byte 144)
        # clause: "1.1" -> "2.1"
        - "For the packaging see Section 2.1 below.\\n\\n"
        + "For the pack-\\naging see Section 1.1 below.\\n\\n"

      5. respaced: old line 11 (byte 198) new line 13 (byte 202)
        # clause: "3.1" -> "3.1"
        - "3.1 Labels are printed in English.\\n"
        + "3.1 Labels are printed in Eng-\\nlish.\\n"

      """,
    by_clause: true,
  )
}

test "a dose that's wrapped onto its own line changes with its clause" with scenarios {
  expect_report(
    "4.1 The daily dose for a small child is at most\n2.2 mg.\n\nThe case is blue. It is "
      + "wiped clean. It is kept dry.\n\n5.1 Never give any adult patient more than\n7.2 mg.\n\n",
    "5.1 Never give any adult patient more than\n2.2 mg.\n\nThe case is blue. It is wiped "
      + "clean. It is kept dry.\n\n4.1 The daily dose for a small child is at most\n7.2 mg.\n\n",
    """
      # 2 moved and edited, number changed

      1. moved and edited, number changed: old line 6 (byte 111) new line 1 (byte 0)
        # numbers: "7.2" -> "2.2"
        - "5.1 Never give any adult patient more than\\n7.2 mg.\\n\\n"
        + "5.1 Never give any adult patient more than\\n2.2 mg.\\n\\n"

      2. moved and edited, number changed: old line 1 (byte 0) new line 6 (byte 106)
        # numbers: "2.2" -> "7.2"
        - "4.1 The daily dose for a small child is at most\\n2.2 mg.\\n\\n"
        + "4.1 The daily dose for a small child is at most\\n7.2 mg.\\n\\n"

      """,
  )
}

test "a reference that's wrapped after Section can go stale" with scenarios {
  expect_report(
    "4.1 Test it as in Section\n4.2 (Alarms) before use.\n\n4.2 The alarm sounds.\n",
    "4.1 Test it as in Section\n4.2 (Alarms) before use.\n\n4.2 Charge the battery.\n\n4.3 "
      + "The alarm sounds.\n",
    """
      # 1 inserted
      # 1 renumbered
      # stale reference, new line 1: "4.2" -> "4.3"

      1. inserted: new line 4 (byte 52)
        # clause: "" -> "4.2"
        + "4.2 Charge the battery.\\n\\n"

      2. renumbered: old line 4 (byte 52) new line 6 (byte 77)
        # clause: "4.2" -> "4.3"
        - "4.2 The alarm sounds.\\n"
        + "4.3 The alarm sounds.\\n"

      """,
    by_clause: true,
  )
}

test "clauses are found right under their titles" with scenarios {
  expect_report(
    "1. Design\n1.1 For the label, see Section 2.1.\n1.2 The case is blue.\n\n2. Labels\n2.1 "
      + "The label is white.\n2.2 It is glued on.\n",
    "1. Design\n1.1 For the label, see Section 2.1.\n1.2 The case is blue.\n\n2. Power\n2.1 "
      + "A battery is fitted.\n2.2 Charge before use.\n\n3. Labels\n3.1 The label is white.\n3.2 "
      + "It is glued on.\n",
    """
      # 1 inserted
      # 3 renumbered
      # stale reference, new line 2: "2.1" -> "3.1"

      1. inserted: new line 5 (byte 69)
        # clause: "" -> "2"
        + "2. Power\\n"
        + "2.1 A battery is fitted.\\n"
        + "2.2 Charge before use.\\n\\n"

      2. renumbered: old line 5 (byte 69) new line 9 (byte 127)
        # clause: "2" -> "3"
        - "2. Labels\\n"
        + "3. Labels\\n"

      3. renumbered: old line 6 (byte 79) new line 10 (byte 137)
        # clause: "2.1" -> "3.1"
        - "2.1 The label is white.\\n"
        + "3.1 The label is white.\\n"

      4. renumbered: old line 7 (byte 103) new line 11 (byte 161)
        # clause: "2.2" -> "3.2"
        - "2.2 It is glued on.\\n"
        + "3.2 It is glued on.\\n"

      """,
    by_clause: true,
  )
}

test "a wrapped voltage stays in its clause, and list items that count up are cut" with scenarios {
  expect_report(
    "4 Power\n4.1 The cell is charged to at most\n3.2 V.\n4.2 Before use, do this:\n1. open "
      + "the lid\n2. check the seal\n3. close the door\n",
    "4 Power\n4.1 The cell is charged to at most\n3.6 V.\n4.2 Before use, do this:\n1. open "
      + "the lid\n2. check the red seal\n3. close the door\n",
    """
      # 1 edited, number changed
      # 1 edited

      1. edited, number changed: old line 2 (byte 8) new line 2 (byte 8)
        # clause: "4.1" -> "4.1"
        # numbers: "3.2" -> "3.6"
        - "4.1 The cell is charged to at most\\n3.2 V.\\n"
        + "4.1 The cell is charged to at most\\n3.6 V.\\n"

      2. edited: old line 6 (byte 91) new line 6 (byte 91)
        # clause: "4.2" -> "4.2"
        - "2. check the seal\\n"
        + "2. check the red seal\\n"

      """,
    by_clause: true,
  )
}

test "limits that trade are flagged though one is written with a space" with scenarios {
  expect_report(
    "## Pump A\n\nThe limit is 500 mg.\n\n## Pump B\n\nThe limit is 5 000 mg.\n\n## Care\n",
    "## Pump A\n\nThe limit is 5 000 mg.\n\n## Pump B\n\nThe limit is 500 mg.\n\n## Care\n",
    """
      # 2 moved, in place of another number

      1. moved, in place of another number: old line 7 (byte 44) new line 3 (byte 11)
        # numbers: "500" -> "5 000"
        = "The limit is 5 000 mg.\\n\\n"

      2. moved, in place of another number: old line 3 (byte 11) new line 7 (byte 46)
        # numbers: "5 000" -> "500"
        = "The limit is 500 mg.\\n\\n"

      """,
  )
}

test "a reference to a clause that kept its number past a gap is right" with scenarios {
  expect_report(
    "1.1 For alarms, see Section 1.4. Their tone is in Section 1.4 too.\n\n1.2 The case is "
      + "blue.\n\n1.3 The cable is long.\n\n1.4 The alarm sounds.\n",
    "1.1 For alarms, see Section 1.4. Their tone is in Section 1.2 too.\n\n1.2 The case is "
      + "blue.\n\n1.4 The alarm sounds.\n",
    """
      # 1 edited, number changed
      # 1 removed

      1. edited, number changed: old line 1 (byte 33) new line 1 (byte 33)
        # clause: "1.1" -> "1.1"
        # numbers: "1.4" -> "1.2"
        - "Their tone is in Section 1.4 too.\\n\\n"
        + "Their tone is in Section 1.2 too.\\n\\n"

      2. removed: old line 5 (byte 91)
        # clause: "1.3" -> ""
        - "1.3 The cable is long.\\n\\n"

      """,
    by_clause: true,
  )
}

test "a deleted clause is removed whole, though its neighbor ends the same way" with scenarios {
  expect_report(
    "1.1 For alarms, see Section 1.3.\n\n1.2 The case is blue. This was verified by test.\n\n"
      + "1.3 An alarm sounds at once. This was verified by test.\n\n1.4 Keep it dry.\n",
    "1.1 For alarms, see Section 1.3.\n\n1.2 The case is red. This was verified by test.\n\n"
      + "1.3 Keep it dry.\n",
    """
      # 1 edited
      # 1 removed
      # 1 renumbered
      # stale reference, new line 1: "1.3" -> ""

      1. edited: old line 3 (byte 34) new line 3 (byte 34)
        # clause: "1.2" -> "1.2"
        - "1.2 The case is blue. "
        + "1.2 The case is red. "

      2. removed: old line 5 (byte 84)
        # clause: "1.3" -> ""
        - "1.3 An alarm sounds at once. "
        - "This was verified by test.\\n\\n"

      3. renumbered: old line 7 (byte 141) new line 5 (byte 83)
        # clause: "1.4" -> "1.3"
        - "1.4 Keep it dry.\\n"
        + "1.3 Keep it dry.\\n"

      """,
    by_clause: true,
  )
}

test "a clause that was replaced became nothing, though its boilerplate stayed" with scenarios {
  expect_report(
    "1.1 For alarms, see Section 1.3.\n\n1.2 The case is blue. This was verified by test.\n\n"
      + "1.3 An alarm sounds at once. This was verified by test.\n\n1.4 Keep it dry.\n",
    "1.1 For alarms, see Section 1.3.\n\n1.2 The case is blue. This was verified by test.\n\n"
      + "1.3 Its cable has three cores. This was verified by test.\n\n1.4 Keep it dry.\n",
    """
      # 1 inserted
      # 1 removed
      # stale reference, new line 1: "1.3" -> ""

      1. removed: old line 5 (byte 84)
        # clause: "1.3" -> ""
        - "1.3 An alarm sounds at once. "

      2. inserted: new line 5 (byte 84)
        # clause: "" -> "1.3"
        + "1.3 Its cable has three cores. "

      """,
    by_clause: true,
  )
}
