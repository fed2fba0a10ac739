// Whole reports on references to clauses, which keep up or go stale.
import server/scenarios
import ../main { expect_report }

test "references keep up, go stale or are changed" with scenarios {
  expect_report(
    "## 1. Tests\n\n1.1 Leakage was measured.\n\n1.2 Alarms were triggered.\n\n"
      + "## 2. Claims\n\n"
      + "2.1 It is safe (see section 1.1). Warnings are loud, as Clause 1.2 shows. "
      + "Currents are low, by Section 1.1.\n\n"
      + "2.2 Risks follow Clause 1.1 of the standard. Section 1.2 gives 45 dB at most.\n",
    "## 1. Tests\n\n1.1 Three samples got dropped.\n\n1.2 Leakage was measured.\n\n"
      + "1.3 Alarms were triggered.\n\n## 2. Claims\n\n"
      + "2.1 It is safe (see section 1.2). Warnings are loud, as Clause 1.2 shows. "
      + "Currents are low, by Section 1.3.\n\n"
      + "2.2 Risks follow Clause 1.2 of the standard. Section 1.3 gives 65 dB at most.\n",
    """
      # 3 edited, number changed
      # 1 inserted
      # 3 renumbered
      # stale reference, new line 11: "1.2" -> "1.3"

      1. inserted: new line 3 (byte 13)
        # clause: "" -> "1.1"
        + "1.1 Three samples got dropped.\\n\\n"

      2. edited, number changed: old line 9 (byte 156) new line 11 (byte 188)
        # clause: "2.1" -> "2.1"
        # numbers: "1.1" -> "1.3"
        - "Currents are low, by Section 1.1.\\n\\n"
        + "Currents are low, by Section 1.3.\\n\\n"

      3. edited, number changed: old line 11 (byte 191) new line 13 (byte 223)
        # clause: "2.2" -> "2.2"
        # numbers: "1.1" -> "1.2"
        - "2.2 Risks follow Clause 1.1 of the standard. "
        + "2.2 Risks follow Clause 1.2 of the standard. "

      4. edited, number changed: old line 11 (byte 236) new line 13 (byte 268)
        # clause: "2.2" -> "2.2"
        # numbers: "45" -> "65"
        - "Section 1.2 gives 45 dB at most.\\n"
        + "Section 1.3 gives 65 dB at most.\\n"

      5. renumbered: old line 3 (byte 13) new line 5 (byte 45)
        # clause: "1.1" -> "1.2"
        - "1.1 Leakage was measured.\\n\\n"
        + "1.2 Leakage was measured.\\n\\n"

      6. renumbered: old line 5 (byte 40) new line 7 (byte 72)
        # clause: "1.2" -> "1.3"
        - "1.2 Alarms were triggered.\\n\\n"
        + "1.3 Alarms were triggered.\\n\\n"

      7. renumbered: old line 9 (byte 82) new line 11 (byte 114)
        # clause: "2.1" -> "2.1"
        - "2.1 It is safe (see section 1.1). "
        + "2.1 It is safe (see section 1.2). "

      """,
    by_clause: true,
  )
}

test "a reference to a clause that was removed is stale" with scenarios {
  expect_report(
    "Revision C\n\n1.1 The tubing is sterile.\n\n1.2 No latex was found.\n\n"
      + "1.3 Shelf life is 3 years.\n\n1.4 For allergies see Section 1.2.\n",
    "Revision D\n\n1.1 Open each pouch by hand. The tubing is sterile.\n\n"
      + "1.2 Shelf life is 3 years.\n\n1.3 For allergies see Section 1.2.\n",
    """
      # 1 edited
      # 1 inserted
      # 1 removed
      # 3 renumbered
      # stale reference, new line 7: "1.2" -> ""

      1. edited: old line 1 (byte 0) new line 1 (byte 0)
        - "Revision C\\n\\n"
        + "Revision D\\n\\n"

      2. inserted: new line 3 (byte 12)
        # clause: "" -> "1.1"
        + "1.1 Open each pouch by hand. "

      3. removed: old line 5 (byte 40)
        # clause: "1.2" -> ""
        - "1.2 No latex was found.\\n\\n"

      4. renumbered: old line 3 (byte 12) new line 3 (byte 41)
        # clause: "1.1" -> "1.1"
        - "1.1 The tubing is sterile.\\n\\n"
        + "The tubing is sterile.\\n\\n"

      5. renumbered: old line 7 (byte 65) new line 5 (byte 65)
        # clause: "1.3" -> "1.2"
        - "1.3 Shelf life is 3 years.\\n\\n"
        + "1.2 Shelf life is 3 years.\\n\\n"

      6. renumbered: old line 9 (byte 93) new line 7 (byte 93)
        # clause: "1.4" -> "1.3"
        - "1.4 For allergies see Section 1.2.\\n"
        + "1.3 For allergies see Section 1.2.\\n"

      """,
    by_clause: true,
  )
}

test "a reference to a clause that kept its number past a gap is right" with scenarios {
  expect_report(
    "1.1 For alarms, see Section 1.4. Their tone is in Section 1.4 too.\n\n1.2 The case is "
      + "blue.\n\n1.3 The cable is long.\n\n1.4 The alarm sounds.\n",
    "1.1 For alarms, see Section 1.4. Their tone is in Section 1.2 too.\n\n1.2 The case is "
      + "blue.\n\n1.4 The alarm sounds.\n",
    """
      # 1 edited, number changed
      # 1 removed

      1. edited, number changed: old line 1 (byte 33) new line 1 (byte 33)
        # clause: "1.1" -> "1.1"
        # numbers: "1.4" -> "1.2"
        - "Their tone is in Section 1.4 too.\\n\\n"
        + "Their tone is in Section 1.2 too.\\n\\n"

      2. removed: old line 5 (byte 91)
        # clause: "1.3" -> ""
        - "1.3 The cable is long.\\n\\n"

      """,
    by_clause: true,
  )
}

test "a clause that was replaced became nothing, though its boilerplate stayed" with scenarios {
  expect_report(
    "1.1 For alarms, see Section 1.3.\n\n1.2 The case is blue. This was verified by test.\n\n"
      + "1.3 An alarm sounds at once. This was verified by test.\n\n1.4 Keep it dry.\n",
    "1.1 For alarms, see Section 1.3.\n\n1.2 The case is blue. This was verified by test.\n\n"
      + "1.3 Its cable has three cores. This was verified by test.\n\n1.4 Keep it dry.\n",
    """
      # 1 inserted
      # 1 removed
      # stale reference, new line 1: "1.3" -> ""

      1. removed: old line 5 (byte 84)
        # clause: "1.3" -> ""
        - "1.3 An alarm sounds at once. "

      2. inserted: new line 5 (byte 84)
        # clause: "" -> "1.3"
        + "1.3 Its cable has three cores. "

      """,
    by_clause: true,
  )
}

test "a quantity after a sentence that ends with section is an ordinary number" with scenarios {
  expect_report(
    "## 1. Dosing\n\n1.1 Follow the schedule in this section. 2 tablets are given each "
      + "day.\n\n## 2. Storage\n\n2.1 Keep the bottle closed.\n",
    "## 1. Dosing\n\n1.1 Follow the schedule in this section. 3 tablets are given each "
      + "day.\n\n## 2. Warnings\n\n2.1 Never drive after a dose.\n\n## 3. Storage\n\n3.1 Keep "
      + "the bottle closed.\n",
    """
      # 1 edited, number changed
      # 1 inserted
      # 2 renumbered

      1. edited, number changed: old line 3 (byte 14) new line 3 (byte 14)
        # clause: "1.1" -> "1.1"
        # numbers: "2" -> "3"
        - "1.1 Follow the schedule in this section. 2 tablets are given each day.\\n\\n"
        + "1.1 Follow the schedule in this section. 3 tablets are given each day.\\n\\n"

      2. inserted: new line 5 (byte 86)
        # clause: "" -> "2"
        + "## 2. Warnings\\n\\n"
        + "2.1 Never drive after a dose.\\n\\n"

      3. renumbered: old line 5 (byte 86) new line 9 (byte 133)
        # clause: "2" -> "3"
        - "## 2. Storage\\n\\n"
        + "## 3. Storage\\n\\n"

      4. renumbered: old line 7 (byte 101) new line 11 (byte 148)
        # clause: "2.1" -> "3.1"
        - "2.1 Keep the bottle closed.\\n"
        + "3.1 Keep the bottle closed.\\n"

      """,
    by_clause: true,
  )
}

test "a reference goes stale though the inserted clause has its clause's title" with scenarios {
  expect_report(
    "The leakage is in Section 4.2.\n\n## 4.1 Test report\n\nThe drop test was "
      + "passed.\n\n## 4.2 Test report\n\nThe leakage was low.\n",
    "The leakage is in Section 4.2.\n\n## 4.1 Test report\n\nThe drop test was "
      + "passed.\n\n## 4.2 Test report\n\nThe alarm was heard across the ward.\n\n## 4.3 Test "
      + "report\n\nThe leakage was low.\n",
    """
      # 1 inserted
      # 1 renumbered
      # stale reference, new line 1: "4.2" -> "4.3"

      1. inserted: new line 7 (byte 79)
        # clause: "" -> "4.2"
        + "## 4.2 Test report\\n\\n"
        + "The alarm was heard across the ward.\\n\\n"

      2. renumbered: old line 7 (byte 79) new line 11 (byte 137)
        # clause: "4.2" -> "4.3"
        - "## 4.2 Test report\\n\\n"
        + "## 4.3 Test report\\n\\n"

      """,
    by_clause: true,
  )
}
