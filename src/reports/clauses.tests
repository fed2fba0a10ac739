// Whole reports on clauses that were renumbered, inserted or removed.
import server/scenarios
import ../main { expect_report }

test "renumbering doesn't split a moved section, and each clause that stayed is one change"
    with scenarios {
  expect_report(
    "## 1. Scope\n\n"
      + "1.1 The pump is for adults. It is used in hospitals. Nurses operate it.\n\n"
      + "1.2 The housing is plastic. This was reviewed.\n\n## 2. Safety\n\n"
      + "2.1 Keep the battery dry. See Section 1.2 for materials. This was reviewed.\n\n",
    "## 1. Safety\n\n"
      + "1.1 Keep the battery dry. See Section 2.2 for materials. This was reviewed.\n\n"
      + "## 2. Scope\n\n"
      + "2.1 The pump is for adults. It is used in hospitals. Nurses operate it.\n\n"
      + "2.2 The housing is plastic. This was reviewed.\n\n",
    """
      # 1 moved and renumbered
      # 3 renumbered

      1. moved and renumbered: old line 7 (byte 134) new line 1 (byte 0)
        # clause: "2" -> "1"
        - "## 2. Safety\\n\\n"
        + "## 1. Safety\\n\\n"
        - "2.1 Keep the battery dry. "
        + "1.1 Keep the battery dry. "
        - "See Section 1.2 for materials. "
        + "See Section 2.2 for materials. "
        = "This was reviewed.\\n\\n"

      2. renumbered: old line 1 (byte 0) new line 5 (byte 91)
        # clause: "1" -> "2"
        - "## 1. Scope\\n\\n"
        + "## 2. Scope\\n\\n"

      3. renumbered: old line 3 (byte 13) new line 7 (byte 104)
        # clause: "1.1" -> "2.1"
        - "1.1 The pump is for adults. "
        + "2.1 The pump is for adults. "

      4. renumbered: old line 5 (byte 86) new line 9 (byte 177)
        # clause: "1.2" -> "2.2"
        - "1.2 The housing is plastic. "
        + "2.2 The housing is plastic. "

      """,
    by_clause: true,
  )
}

test "an edit's numbers leave out its clause number" with scenarios {
  expect_report(
    "1. Dosing\n\n1.1 The flow is at most 5 mL/h.\n\n"
      + "1.2 The pump is not MR safe. Prepare it thus:\n\n1. Prime the line.\n\n"
      + "2. Close the door.\n\n2. Storage\n\n2.1 Keep it dry. Never freeze it.\n",
    "1. Dosing\n\n1.1 Weigh each patient first.\n\n1.2 The flow is at most 8 mL/h.\n\n"
      + "1.3 The pump is MR safe. Prepare it thus:\n\n1. Prime the line.\n\n"
      + "2. Close the front door.\n\n2. Storage\n\n2.1 Keep it dry. Never\nfreeze it.\n",
    """
      # 1 edited, number changed
      # 2 edited
      # 1 inserted
      # 1 respaced

      1. inserted: new line 3 (byte 11)
        # clause: "" -> "1.1"
        + "1.1 Weigh each patient first.\\n\\n"

      2. edited, number changed: old line 3 (byte 11) new line 5 (byte 42)
        # clause: "1.1" -> "1.2"
        # numbers: "5" -> "8"
        - "1.1 The flow is at most 5 mL/h.\\n\\n"
        + "1.2 The flow is at most 8 mL/h.\\n\\n"

      3. edited: old line 5 (byte 44) new line 7 (byte 75)
        # clause: "1.2" -> "1.3"
        - "1.2 The pump is not MR safe. "
        + "1.3 The pump is MR safe. "

      4. edited: old line 9 (byte 111) new line 11 (byte 138)
        # clause: "1.2" -> "1.3"
        - "2. Close the door.\\n\\n"
        + "2. Close the front door.\\n\\n"

      5. respaced: old line 13 (byte 160) new line 15 (byte 193)
        # clause: "2.1" -> "2.1"
        - "Never freeze it.\\n"
        + "Never\\nfreeze it.\\n"

      """,
    by_clause: true,
  )
}

test "a quantity that opens a sentence isn't a clause number" with scenarios {
  expect_report(
    "## 1. Power\n\n1.1 The cell is sealed.\n\n1.2 Its limits are these.\n\n"
      + "3.6 V is the highest charge.\n\n1.3 mA is the idle drain.\n\n## 2. Labels\n\n"
      + "2.1 Each is printed.\n",
    "## 1. Power\n\n1.1 The cell is sealed.\n\n1.2 Its limits are these.\n\n"
      + "4.2 V is the highest charge.\n\n1.4 mA is the idle drain.\n\n## 2. Labels\n\n"
      + "2.1 Each is printed.\n",
    """
      # 2 edited, number changed

      1. edited, number changed: old line 7 (byte 65) new line 7 (byte 65)
        # clause: "1.2" -> "1.2"
        # numbers: "3.6" -> "4.2"
        - "3.6 V is the highest charge.\\n\\n"
        + "4.2 V is the highest charge.\\n\\n"

      2. edited, number changed: old line 9 (byte 95) new line 9 (byte 95)
        # clause: "1.2" -> "1.2"
        # numbers: "1.3" -> "1.4"
        - "1.3 mA is the idle drain.\\n\\n"
        + "1.4 mA is the idle drain.\\n\\n"

      """,
    by_clause: true,
  )
}

test "a heading isn't listed because it became a clause" with scenarios {
  expect_report(
    "## 1. Scope\n\nThe pump is for adults.\n\n",
    "## 1. Scope\n\nThe pump is for adults.\n\n## 2. Safety\n\nKeep it dry.\n",
    """
      # 1 inserted

      1. inserted: new line 5 (byte 38)
        # clause: "" -> "2"
        + "## 2. Safety\\n\\n"
        + "Keep it dry.\\n"

      """,
    by_clause: true,
  )
}

test "a deleted clause is removed whole, though its neighbor ends the same way" with scenarios {
  expect_report(
    "1.1 For alarms, see Section 1.3.\n\n1.2 The case is blue. This was verified by test.\n\n"
      + "1.3 An alarm sounds at once. This was verified by test.\n\n1.4 Keep it dry.\n",
    "1.1 For alarms, see Section 1.3.\n\n1.2 The case is red. This was verified by test.\n\n"
      + "1.3 Keep it dry.\n",
    """
      # 1 edited
      # 1 removed
      # 1 renumbered
      # stale reference, new line 1: "1.3" -> ""

      1. edited: old line 3 (byte 34) new line 3 (byte 34)
        # clause: "1.2" -> "1.2"
        - "1.2 The case is blue. "
        + "1.2 The case is red. "

      2. removed: old line 5 (byte 84)
        # clause: "1.3" -> ""
        - "1.3 An alarm sounds at once. "
        - "This was verified by test.\\n\\n"

      3. renumbered: old line 7 (byte 141) new line 5 (byte 83)
        # clause: "1.4" -> "1.3"
        - "1.4 Keep it dry.\\n"
        + "1.3 Keep it dry.\\n"

      """,
    by_clause: true,
  )
}
