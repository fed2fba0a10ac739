// Whole reports on limits that trade their numbers.
import server/scenarios
import ../main { expect_report }

const limits = "## Adults\n\n"
  + "Adults are dosed by weight. The limit is 10 mg. Watch the adult closely.\n\n"
  + "## Children\n\nChildren are dosed by age. The limit is 5 mg. Watch the child closely.\n"

test "traded limits are both listed when their neighbors are edited" with scenarios {
  expect_report(
    limits,
    "## Adults\n\nAdults are dosed by body weight. The limit is 5 mg. "
      + "Watch the adult very closely.\n\n"
      + "## Children\n\nChildren are dosed by their age. The limit is 10 mg. "
      + "Watch the child very closely.\n",
    """
      # 2 moved, in place of another number
      # 4 edited

      1. edited: old line 3 (byte 11) new line 3 (byte 11)
        - "Adults are dosed by weight. "
        + "Adults are dosed by body weight. "

      2. moved, in place of another number: old line 7 (byte 125) new line 3 (byte 44)
        # numbers: "10" -> "5"
        = "The limit is 5 mg. "

      3. edited: old line 3 (byte 59) new line 3 (byte 63)
        - "Watch the adult closely.\\n\\n"
        + "Watch the adult very closely.\\n\\n"

      4. edited: old line 7 (byte 98) new line 7 (byte 107)
        - "Children are dosed by age. "
        + "Children are dosed by their age. "

      5. moved, in place of another number: old line 3 (byte 39) new line 7 (byte 140)
        # numbers: "5" -> "10"
        = "The limit is 10 mg. "

      6. edited: old line 7 (byte 144) new line 7 (byte 160)
        - "Watch the child closely.\\n"
        + "Watch the child very closely.\\n"

      """,
  )
}

test "traded limits are both listed when their neighbors are removed" with scenarios {
  expect_report(
    limits,
    "## Adults\n\nThe limit is 5 mg.\n\n## Children\n\nThe limit is 10 mg.\n",
    """
      # 2 moved, in place of another number
      # 4 removed

      1. removed: old line 3 (byte 11)
        - "Adults are dosed by weight. "

      2. removed: old line 3 (byte 59)
        - "Watch the adult closely.\\n\\n"

      3. moved, in place of another number: old line 7 (byte 125) new line 3 (byte 11)
        # numbers: "10" -> "5"
        = "The limit is 5 mg."
        - " "
        + "\\n\\n"

      4. removed: old line 7 (byte 98)
        - "Children are dosed by age. "

      5. removed: old line 7 (byte 144)
        - "Watch the child closely.\\n"

      6. moved, in place of another number: old line 3 (byte 39) new line 7 (byte 44)
        # numbers: "5" -> "10"
        = "The limit is 10 mg."
        - " "
        + "\\n"

      """,
  )
}

test "sections that change places with their limits are a plain move" with scenarios {
  adults = "## Adults\n\nThe limit is 10 mg. Weigh them first.\n\n"
  children = "## Children\n\nThe limit is 5 mg.\n\n"
  expect_report(adults + children, children + adults, """
    # 1 moved

    1. moved: old line 5 (byte 50) new line 1 (byte 0)
      = "## Children\\n\\n"
      = "The limit is 5 mg.\\n\\n"

    """)
}

test "limits that trade are flagged though one is written with a space" with scenarios {
  expect_report(
    "## Pump A\n\nThe limit is 500 mg.\n\n## Pump B\n\nThe limit is 5 000 mg.\n\n## Care\n",
    "## Pump A\n\nThe limit is 5 000 mg.\n\n## Pump B\n\nThe limit is 500 mg.\n\n## Care\n",
    """
      # 2 moved, in place of another number

      1. moved, in place of another number: old line 7 (byte 44) new line 3 (byte 11)
        # numbers: "500" -> "5 000"
        = "The limit is 5 000 mg.\\n\\n"

      2. moved, in place of another number: old line 3 (byte 11) new line 7 (byte 46)
        # numbers: "5 000" -> "500"
        = "The limit is 500 mg.\\n\\n"

      """,
  )
}

test "a traded dose is flagged though it's renumbered" with scenarios {
  expect_report(
    "## 1. Adults\n\n1.1 The limit is 10 mg.\n\n1.2 Give it with food.\n\n## 2. Children\n\n"
      + "2.1 The limit is 5 mg.\n\n2.2 Weigh the child first.\n",
    "## 1. Adults\n\n1.1 The limit is 5 mg.\n\n1.2 Give it with food.\n\n## 2. Children\n\n"
      + "2.1 The limit is 10 mg.\n\n2.2 Weigh the child first.\n",
    """
      # 2 moved and renumbered, in place of another number

      1. moved and renumbered, in place of another number: old line 9 (byte 79) new line 3 (byte 14)
        # clause: "2.1" -> "1.1"
        # numbers: "10" -> "5"
        - "2.1 The limit is 5 mg.\\n\\n"
        + "1.1 The limit is 5 mg.\\n\\n"

      2. moved and renumbered, in place of another number: old line 3 (byte 14) new line 9 (byte 78)
        # clause: "1.1" -> "2.1"
        # numbers: "5" -> "10"
        - "1.1 The limit is 10 mg.\\n\\n"
        + "2.1 The limit is 10 mg.\\n\\n"

      """,
    by_clause: true,
  )
}

test "a limit that takes another's place is flagged, though they didn't trade" with scenarios {
  expect_report(
    "## Adults\n\nThe limit is 5 mg. Weigh them first.\n\n## Children\n\nAsk a parent. The "
      + "limit is 9 mg. Watch them closely.\n",
    "## Adults\n\nThe limit is 9 mg. Weigh them first.\n\n## Children\n\nAsk a parent. "
      + "Watch them closely.\n",
    """
      # 1 moved, in place of another number
      # 1 removed

      1. removed: old line 3 (byte 11)
        - "The limit is 5 mg. "

      2. moved, in place of another number: old line 7 (byte 76) new line 3 (byte 11)
        # numbers: "5" -> "9"
        = "The limit is 9 mg. "

      """,
  )
}
