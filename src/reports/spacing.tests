// Whole reports on text that was only rewrapped or spaced differently.
import server/scenarios
import ../main { expect_report }

test "a line break before a clause's number is only a respacing" with scenarios {
  expect_report(
    "The battery lasts long. The alarms are listed in Section 4.2. "
      + "The pump stops on a fault. The lid is red.\n",
    "The battery lasts long. The alarms are listed in Section\n"
      + "4.2. The pump stops on a fault. The lid is red.\n",
    """
      # 1 respaced

      1. respaced: old line 1 (byte 24) new line 1 (byte 24)
        - "The alarms are listed in Section 4.2. The pump stops on a fault. "
        + "The alarms are listed in Section\\n4.2. The pump stops on a fault. "

      """,
  )
}

test "a page break inside a sentence is only a respacing" with scenarios {
  expect_report(
    "The battery lasts 8 hours. The lid is red. The set is sterilized by gas\n\n"
      + "in a sealed chamber. The door is blue.\n",
    "The battery lasts 6 hours. The lid is red. "
      + "The set is sterilized by gas in a sealed chamber. The door is blue.\n",
    """
      # 1 edited, number changed
      # 1 respaced

      1. edited, number changed: old line 1 (byte 0) new line 1 (byte 0)
        # numbers: "8" -> "6"
        - "The battery lasts 8 hours. "
        + "The battery lasts 6 hours. "

      2. respaced: old line 1 (byte 43) new line 1 (byte 43)
        - "The set is sterilized by gas\\n\\nin a sealed chamber. "
        + "The set is sterilized by gas in a sealed chamber. "

      """,
  )
}

test "a blank line at the start is a respacing" with scenarios {
  expect_report(
    "The pump is red.\n",
    "\nThe pump is red.\n",
    """
      # 1 respaced

      1. respaced: old line 1 (byte 0) new line 1 (byte 0)
        + "\\n"

      """,
  )
}

test "space at the start is a respacing, even where another change starts" with scenarios {
  expect_report(
    "  The flow is at most 5 mL/h. The lid is red.\n",
    "The flow is at most 8 mL/h. The lid is red.\n",
    """
      # 1 edited, number changed
      # 1 respaced

      1. edited, number changed: old line 1 (byte 2) new line 1 (byte 0)
        # numbers: "5" -> "8"
        - "The flow is at most 5 mL/h. "
        + "The flow is at most 8 mL/h. "

      2. respaced: old line 1 (byte 0) new line 1 (byte 0)
        - "  "

      """,
  )
}

test "a no-break space isn't spacing, and the report escapes it" with scenarios {
  expect_report(
    "Press the \"Stop\" key to end the run.\n",
    "Press the \"Stop\" key\tto end the\u{a0}run.\n",
    """
      # 1 edited

      1. edited: old line 1 (byte 0) new line 1 (byte 0)
        - "Press the \\"Stop\\" key to end the run.\\n"
        + "Press the \\"Stop\\" key\\tto end the\\xc2\\xa0run.\\n"

      """,
  )
}
