// Whole reports on boilerplate, which goes with the passage that carries it.
import server/scenarios
import ../main { expect_report }

test "a section that goes last takes the boilerplate that opens it" with scenarios {
  pump = "Confidential. The pump is red. It is large.\n\n"
  rest = "Confidential. The dock is blue. It is small.\n\n"
    + "Confidential. The set is clear. It is long.\n\n"
  expect_report(pump + rest, rest + pump, """
    # 1 moved

    1. moved: old line 1 (byte 0) new line 5 (byte 91)
      = "Confidential. "
      = "The pump is red. "
      = "It is large.\\n\\n"

    """)
}

test "a section takes its boilerplate along when another section is edited" with scenarios {
  opening = "Confidential. Do not copy.\n\n"
  pump = "{opening}## Pump\n\nIt is large. The battery lasts 8 hours. The lid is red.\n\n"
  (dock, set) = ("{opening}## Dock\n\nIt is small.\n\n", "{opening}## Set\n\nIt is long.\n\n")
  expect_report(pump + dock + set, set + pump.replace("8", "6") + dock, """
    # 1 edited, number changed
    # 1 moved

    1. moved: old line 13 (byte 145) new line 1 (byte 0)
      = "Confidential. "
      = "Do not copy.\\n\\n"
      = "## Set\\n\\n"
      = "It is long.\\n\\n"

    2. edited, number changed: old line 5 (byte 50) new line 11 (byte 99)
      # numbers: "8" -> "6"
      - "The battery lasts 8 hours. "
      + "The battery lasts 6 hours. "

    """)
}

test "boilerplate that no passage carries is removed and inserted" with scenarios {
  expect_report(
    "The pump is red. Not applicable. The dock is blue. The set is clear. "
      + "The lid is round. Not applicable.\n",
    "The pump is red. The dock is blue. The set is clear. Not applicable. "
      + "The lid is round. Not applicable.\n",
    """
      # 1 inserted
      # 1 removed

      1. removed: old line 1 (byte 17)
        - "Not applicable. "

      2. inserted: new line 1 (byte 53)
        + "Not applicable. "

      """,
  )
}
