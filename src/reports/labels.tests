// Whole reports on headings, labels and rows, which keep their numbers.
import server/scenarios
import ../main { expect_report }

test "swapped headings are reported with their new numbers" with scenarios {
  expect_report(
    "## 1. Sterile barrier system\n\n"
      + "The set is sterilized by gas. It is packed in a pouch. The pouch is sealed by heat.\n\n"
      + "## 2. Basic electrical safety\n\nThe pump is double insulated.\n\n",
    "## 1. Basic electrical safety\n\nThe pump is double insulated.\n\n"
      + "## 2. Sterile barrier system\n\n"
      + "The set is sterilized by gas. It is packed in a pouch. The pouch is sealed by heat.\n\n",
    """
      # 1 moved and edited, number changed
      # 1 edited, number changed
      # 1 moved

      1. moved and edited, number changed: old line 5 (byte 115) new line 1 (byte 0)
        # numbers: "2" -> "1"
        - "## 2. Basic electrical safety\\n\\n"
        + "## 1. Basic electrical safety\\n\\n"

      2. moved: old line 7 (byte 146) new line 3 (byte 31)
        = "The pump is double insulated.\\n\\n"

      3. edited, number changed: old line 1 (byte 0) new line 5 (byte 62)
        # numbers: "1" -> "2"
        - "## 1. Sterile barrier system\\n\\n"
        + "## 2. Sterile barrier system\\n\\n"

      """,
  )
}

test "a heading that an insertion renumbers is edited" with scenarios {
  expect_report(
    "## 1. Scope\nIt pumps.\n## 2. Intended use\nIt is used on wards.\n",
    "## 1. Scope\nIt pumps.\n## 2. Residual risks\nFew exist.\n## 3. Intended use\n"
      + "It is used on wards.\n",
    """
      # 1 edited, number changed
      # 1 inserted

      1. inserted: new line 3 (byte 22)
        + "## 2. Residual risks\\n"
        + "Few exist.\\n"

      2. edited, number changed: old line 3 (byte 22) new line 5 (byte 54)
        # numbers: "2" -> "3"
        - "## 2. Intended use\\n"
        + "## 3. Intended use\\n"

      """,
  )
}

test "a caption and a lettered clause keep their numbers" with scenarios {
  expect_report(
    "Table 3. Leakage currents\n\nThe pump is double insulated. The lid is red.\n\n"
      + "A.2. Labels are printed in English.\n\n",
    "A.1. Labels are printed in English.\n\nThe pump is double insulated. The lid is red.\n\n"
      + "Table 4. Leakage currents\n\n",
    """
      # 2 moved and edited, number changed

      1. moved and edited, number changed: old line 5 (byte 74) new line 1 (byte 0)
        # numbers: "A.2" -> "A.1"
        - "A.2. Labels are printed in English.\\n\\n"
        + "A.1. Labels are printed in English.\\n\\n"

      2. moved and edited, number changed: old line 1 (byte 0) new line 5 (byte 84)
        # numbers: "3" -> "4"
        - "Table 3. Leakage currents\\n\\n"
        + "Table 4. Leakage currents\\n\\n"

      """,
  )
}

test "a heading with another Roman numeral is a plain edit" with scenarios {
  expect_report(
    "I. Sterile barrier system\n\n"
      + "The set is sterilized by gas. It is packed in a pouch. The pouch is sealed by heat.\n\n"
      + "II. Basic electrical safety\n\nThe pump is double insulated.\n\n",
    "I. Basic electrical safety\n\nThe pump is double insulated.\n\n"
      + "II. Sterile barrier system\n\n"
      + "The set is sterilized by gas. It is packed in a pouch. The pouch is sealed by heat.\n\n",
    """
      # 1 moved and edited
      # 1 edited
      # 1 moved

      1. moved and edited: old line 5 (byte 112) new line 1 (byte 0)
        - "II. Basic electrical safety\\n\\n"
        + "I. Basic electrical safety\\n\\n"

      2. moved: old line 7 (byte 141) new line 3 (byte 28)
        = "The pump is double insulated.\\n\\n"

      3. edited: old line 1 (byte 0) new line 5 (byte 59)
        - "I. Sterile barrier system\\n\\n"
        + "II. Sterile barrier system\\n\\n"

      """,
  )
}

test "a number later in a sentence still ends it" with scenarios {
  expect_report(
    "The pump meets ISO 11135. The lid is red. The door is blue. It has a handle. ",
    "The pump meets ISO 11135. The door is blue. It has a handle. The lid is red. ",
    """
      # 1 moved

      1. moved: old line 1 (byte 26) new line 1 (byte 61)
        = "The lid is red. "

      """,
  )
}

test "a row that's moved and edited is one change" with scenarios {
  expect_report(
    "| ID | Hazard | Severity |\n|---|---|---|\n"
      + "| R1 | Air enters the line. The patient is harmed. | 4 |\n"
      + "| R2 | Battery runs flat. Therapy stops. | 2 |\n"
      + "| R3 | Door opens in use. Fluid runs freely. | 3 |\n",
    "| ID | Hazard | Severity |\n|---|---|---|\n"
      + "| R2 | Battery runs flat. Therapy stops. | 2 |\n"
      + "| R3 | Door opens in use. Fluid runs freely. | 3 |\n"
      + "| R1 | Air enters the line. The patient is harmed. | 2 |\n",
    """
      # 1 moved and edited, number changed

      1. moved and edited, number changed: old line 3 (byte 41) new line 5 (byte 139)
        # numbers: "4" -> "2"
        - "| R1 | Air enters the line. The patient is harmed. | 4 |\\n"
        + "| R1 | Air enters the line. The patient is harmed. | 2 |\\n"

      """,
  )
}
