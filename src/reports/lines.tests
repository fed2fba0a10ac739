// Whole reports on lines that open with a numbering, which may start a clause or go on with one.
import server/scenarios
import ../main { expect_report }

test "a dose that's wrapped onto its own line changes with its clause" with scenarios {
  expect_report(
    "4.1 The daily dose for a small child is at most\n2.2 mg.\n\nThe case is blue. It is "
      + "wiped clean. It is kept dry.\n\n5.1 Never give any adult patient more than\n7.2 mg.\n\n",
    "5.1 Never give any adult patient more than\n2.2 mg.\n\nThe case is blue. It is wiped "
      + "clean. It is kept dry.\n\n4.1 The daily dose for a small child is at most\n7.2 mg.\n\n",
    """
      # 2 moved and edited, number changed

      1. moved and edited, number changed: old line 6 (byte 111) new line 1 (byte 0)
        # numbers: "7.2" -> "2.2"
        - "5.1 Never give any adult patient more than\\n7.2 mg.\\n\\n"
        + "5.1 Never give any adult patient more than\\n2.2 mg.\\n\\n"

      2. moved and edited, number changed: old line 1 (byte 0) new line 6 (byte 106)
        # numbers: "2.2" -> "7.2"
        - "4.1 The daily dose for a small child is at most\\n2.2 mg.\\n\\n"
        + "4.1 The daily dose for a small child is at most\\n7.2 mg.\\n\\n"

      """,
  )
}

test "a reference that's wrapped after Section can go stale" with scenarios {
  expect_report(
    "4.1 Test it as in Section\n4.2 (Alarms) before use.\n\n4.2 The alarm sounds.\n",
    "4.1 Test it as in Section\n4.2 (Alarms) before use.\n\n4.2 Charge the battery.\n\n4.3 "
      + "The alarm sounds.\n",
    """
      # 1 inserted
      # 1 renumbered
      # stale reference, new line 1: "4.2" -> "4.3"

      1. inserted: new line 4 (byte 52)
        # clause: "" -> "4.2"
        + "4.2 Charge the battery.\\n\\n"

      2. renumbered: old line 4 (byte 52) new line 6 (byte 77)
        # clause: "4.2" -> "4.3"
        - "4.2 The alarm sounds.\\n"
        + "4.3 The alarm sounds.\\n"

      """,
    by_clause: true,
  )
}

test "clauses are found right under their titles" with scenarios {
  expect_report(
    "1. Design\n1.1 For the label, see Section 2.1.\n1.2 The case is blue.\n\n2. Labels\n2.1 "
      + "The label is white.\n2.2 It is glued on.\n",
    "1. Design\n1.1 For the label, see Section 2.1.\n1.2 The case is blue.\n\n2. Power\n2.1 "
      + "A battery is fitted.\n2.2 Charge before use.\n\n3. Labels\n3.1 The label is white.\n3.2 "
      + "It is glued on.\n",
    """
      # 1 inserted
      # 3 renumbered
      # stale reference, new line 2: "2.1" -> "3.1"

      1. inserted: new line 5 (byte 69)
        # clause: "" -> "2"
        + "2. Power\\n"
        + "2.1 A battery is fitted.\\n"
        + "2.2 Charge before use.\\n\\n"

      2. renumbered: old line 5 (byte 69) new line 9 (byte 127)
        # clause: "2" -> "3"
        - "2. Labels\\n"
        + "3. Labels\\n"

      3. renumbered: old line 6 (byte 79) new line 10 (byte 137)
        # clause: "2.1" -> "3.1"
        - "2.1 The label is white.\\n"
        + "3.1 The label is white.\\n"

      4. renumbered: old line 7 (byte 103) new line 11 (byte 161)
        # clause: "2.2" -> "3.2"
        - "2.2 It is glued on.\\n"
        + "3.2 It is glued on.\\n"

      """,
    by_clause: true,
  )
}

test "a wrapped voltage stays in its clause, and list items that count up are cut" with scenarios {
  expect_report(
    "4 Power\n4.1 The cell is charged to at most\n3.2 V.\n4.2 Before use, do this:\n1. open "
      + "the lid\n2. check the seal\n3. close the door\n",
    "4 Power\n4.1 The cell is charged to at most\n3.6 V.\n4.2 Before use, do this:\n1. open "
      + "the lid\n2. check the red seal\n3. close the door\n",
    """
      # 1 edited, number changed
      # 1 edited

      1. edited, number changed: old line 2 (byte 8) new line 2 (byte 8)
        # clause: "4.1" -> "4.1"
        # numbers: "3.2" -> "3.6"
        - "4.1 The cell is charged to at most\\n3.2 V.\\n"
        + "4.1 The cell is charged to at most\\n3.6 V.\\n"

      2. edited: old line 6 (byte 91) new line 6 (byte 91)
        # clause: "4.2" -> "4.2"
        - "2. check the seal\\n"
        + "2. check the red seal\\n"

      """,
    by_clause: true,
  )
}

test "no capital comes next beyond a blank line, and an item counts up after Section"
    with scenarios {
  expect_report(
    "4.1 The count of alarms is at most\n5.\n\nPrepare it thus:\n1. Open the front "
      + "section\n2. Fill it with water\n",
    "4.1 The count of alarms is at most\n6.\n\nPrepare it thus:\n1. Open the front "
      + "section\n2. Fill it with saline\n",
    """
      # 1 edited, number changed
      # 1 edited

      1. edited, number changed: old line 1 (byte 0) new line 1 (byte 0)
        # numbers: "5" -> "6"
        - "4.1 The count of alarms is at most\\n5.\\n\\n"
        + "4.1 The count of alarms is at most\\n6.\\n\\n"

      2. edited: old line 6 (byte 82) new line 6 (byte 82)
        - "2. Fill it with water\\n"
        + "2. Fill it with saline\\n"

      """,
  )
}
