// Whole reports on words that are hyphenated at the end of a line.
import server/scenarios
import ../main { expect_report }

test "a word that's hyphenated at the end of a line is respaced" with scenarios {
  expect_report(
    "The set is sterilized by ethylene oxide. It is latex-free. The housing is made of "
      + "poly-\ncarbonate.\n",
    "The set is steril-\nized by ethylene oxide. It is latex-free. The housing is made of "
      + "polycarbonate.\n",
    """
      # 2 respaced

      1. respaced: old line 1 (byte 0) new line 1 (byte 0)
        - "The set is sterilized by ethylene oxide. "
        + "The set is steril-\\nized by ethylene oxide. "

      2. respaced: old line 1 (byte 59) new line 2 (byte 61)
        - "The housing is made of poly-\\ncarbonate.\\n"
        + "The housing is made of polycarbonate.\\n"

      """,
  )
}

test "a break matches a hyphen with or without spacing, and a break elsewhere" with scenarios {
  expect_report(
    "The tubing is a single-use part. It has no valve. Keep all pre- and post-market data. "
      + "Do not discard them. The pouch was ster-\nilized before the biocompatibility tests.\n",
    "The tubing is a single-\nuse part. It has no valve. Keep all pre-\nand post-market "
      + "data. Do not discard them. The pouch was steril- \r\n   ized before the bio-\n"
      + "compatibility tests.\n",
    """
      # 3 respaced

      1. respaced: old line 1 (byte 0) new line 1 (byte 0)
        - "The tubing is a single-use part. "
        + "The tubing is a single-\\nuse part. "

      2. respaced: old line 1 (byte 50) new line 2 (byte 51)
        - "Keep all pre- and post-market data. "
        + "Keep all pre-\\nand post-market data. "

      3. respaced: old line 1 (byte 107) new line 3 (byte 108)
        - "The pouch was ster-\\nilized before the biocompatibility tests.\\n"
        + "The pouch was steril- \\r\\n   ized before the bio-\\ncompatibility tests.\\n"

      """,
  )
}

test "a hyphen within a line is still an edit, and so is any other change beside a break"
    with scenarios {
  expect_report(
    "Do not re-use the tubing after a test. It is clear. Flush the line with a hypo-\n"
      + "tonic solution before use. It is clamped. Stop the pump -\nif it is running now. It "
      + "is then safe. The validated shelf life of the set is 3 years.\n",
    "Do not reuse the tubing after a test. It is clear. Flush the line with a hypertonic "
      + "solution before use. It is clamped. Stop the pump if it is running now. It is then "
      + "safe. The vali-\ndated shelf life of the set is 2 years.\n",
    """
      # 1 edited, number changed
      # 3 edited

      1. edited: old line 1 (byte 0) new line 1 (byte 0)
        - "Do not re-use the tubing after a test. "
        + "Do not reuse the tubing after a test. "

      2. edited: old line 1 (byte 52) new line 1 (byte 51)
        - "Flush the line with a hypo-\\ntonic solution before use. "
        + "Flush the line with a hypertonic solution before use. "

      3. edited: old line 2 (byte 122) new line 1 (byte 120)
        - "Stop the pump -\\nif it is running now. "
        + "Stop the pump if it is running now. "

      4. edited, number changed: old line 3 (byte 177) new line 1 (byte 173)
        # numbers: "3" -> "2"
        - "The validated shelf life of the set is 3 years.\\n"
        + "The vali-\\ndated shelf life of the set is 2 years.\\n"

      """,
  )
}

test "a short sentence that differs only in breaks is respaced" with scenarios {
  expect_report(
    "The vial holds the drug. Keep refrigerated. Avoid contam-\nination. The label gives "
      + "the lot.\n",
    "The vial holds the drug. Keep refrig-\nerated. Avoid contamination. The label gives "
      + "the lot.\n",
    """
      # 1 respaced

      1. respaced: old line 1 (byte 25) new line 1 (byte 25)
        - "Keep refrigerated. "
        + "Keep refrig-\\nerated. "
        - "Avoid contam-\\nination. "
        + "Avoid contamination. "

      """,
  )
}

test "breaks don't split a moved passage, or part it from its boilerplate" with scenarios {
  expect_report(
    "Technical file\n\nThe pump is for adults. It runs on a battery. The housing is "
      + "sealed. The display is backlit. The alarm is audible. This section was reviewed.\n\n"
      + "The set is sterile. Its packaging was validated by accelerated aging. The pouch has a "
      + "seal. This section was reviewed.\n\nEnd of file\n",
    "Technical file\n\nThe set is sterile. Its packaging was vali-\ndated by accelerated "
      + "aging. The pouch has a seal. This section was re-\nviewed.\n\nThe pump is for adults. "
      + "It runs on a battery. The housing is sealed. The display is backlit. The alarm is "
      + "audible. This section was reviewed.\n\nEnd of file\n",
    """
      # 1 moved

      1. moved: old line 5 (byte 159) new line 3 (byte 16)
        = "The set is sterile. "
        - "Its packaging was validated by accelerated aging. "
        + "Its packaging was vali-\\ndated by accelerated aging. "
        = "The pouch has a seal. "
        - "This section was reviewed.\\n\\n"
        + "This section was re-\\nviewed.\\n\\n"

      """,
  )
}

test "a sentence that has a break may also be renumbered" with scenarios {
  expect_report(
    "## 1. Scope\n\n1.1 The pump is for adults. It runs on a battery. The housing is "
      + "sealed. For the packaging see Section 2.1 below.\n\n## 2. Packaging\n\n2.1 The pouch "
      + "was validated by aging.\n\n## 3. Labels\n\n3.1 Labels are printed in English.\n",
    "## 1. Packaging\n\n1.1 The pouch was vali-\ndated by aging.\n\n## 2. Scope\n\n2.1 The "
      + "pump is for adults. It runs on a battery. The housing is sealed. For the pack-\naging "
      + "see Section 1.1 below.\n\n## 3. Labels\n\n3.1 Labels are printed in Eng-\nlish.\n",
    """
      # 1 moved and renumbered
      # 3 renumbered
      # 1 respaced

      1. moved and renumbered: old line 5 (byte 128) new line 1 (byte 0)
        # clause: "2" -> "1"
        - "## 2. Packaging\\n\\n"
        + "## 1. Packaging\\n\\n"
        - "2.1 The pouch was validated by aging.\\n\\n"
        + "1.1 The pouch was vali-\\ndated by aging.\\n\\n"

      2. renumbered: old line 1 (byte 0) new line 6 (byte 58)
        # clause: "1" -> "2"
        - "## 1. Scope\\n\\n"
        + "## 2. Scope\\n\\n"

      3. renumbered: old line 3 (byte 13) new line 8 (byte 71)
        # clause: "1.1" -> "2.1"
        - "1.1 The pump is for adults. "
        + "2.1 The pump is for adults. "

      4. renumbered: old line 3 (byte 86) new line 8 (byte 144)
        # clause: "1.1" -> "2.1"
        - "For the packaging see Section 2.1 below.\\n\\n"
        + "For the pack-\\naging see Section 1.1 below.\\n\\n"

      5. respaced: old line 11 (byte 198) new line 13 (byte 202)
        # clause: "3.1" -> "3.1"
        - "3.1 Labels are printed in English.\\n"
        + "3.1 Labels are printed in Eng-\\nlish.\\n"

      """,
    by_clause: true,
  )
}

test "a broken range that's closed up is a changed number" with scenarios {
  expect_report(
    "Give the adult 10-\n20 mg a day. The vial is clear. It has a cap. The label is white. ",
    "The vial is clear. It has a cap. The label is white. Give the adult 1020 mg a day. ",
    """
      # 1 moved and edited, number changed

      1. moved and edited, number changed: old line 1 (byte 0) new line 1 (byte 53)
        # numbers: "10- 20" -> "1020"
        - "Give the adult 10-\\n20 mg a day. "
        + "Give the adult 1020 mg a day. "

      """,
  )
}
