// The example in README.md, step by step. test/paper.py counts the town hall's printed pages.
import test_tabs { css, open_tab, wait }
import ./page_helpers { click_seat, read_text }

with test_tabs

test "the town hall is planned and printed as README.md says" {
  tab = open_tab("/")
  expect read_text(tab, "#outcome, #tally")
    == "7 short: 1 of 8 seats reserved|1 of 60 seats recommended"
  wait(1s)
  expect read_text(tab, "#spot-1 > *") == "12 seats|no shortfall|4.50 m from left|0.50 m from front"

  tab.click("Stand at spot 1")
  expect read_text(tab, "#outcome, #tally") == "8 seats reserved|12 of 60 seats recommended"
  expect read_text(tab, "#reserved li") == "A3|A4|A5|A6|A7|A8|A9|C7"

  click_seat(tab, "B5")
  expect read_text(tab, "#seat .verdict, #reasons li")
    == "Rejected|The speaker’s face is hidden by the person in A5."

  click_seat(tab, "A10")
  expect read_text(tab, "#seat .verdict") == "Recommended"
  tab.click("Keep this seat")
  expect read_text(tab, "#reserved li") == "A3|A4|A5|A6|A7|A8|A10 kept|C7"

  tab.click("Print plan")
  expect tab.texts(css("#sheet .summary > *")) == [
    "8 seats reserved",
    "A3, A4, A5, A6, A7, A8, A10 and C7",
    "Kept at an attendee’s request: A10. Please don’t swap it for another seat.",
  ]
  expect tab.texts(css("#sheet dd"))[0]
    == "4.50 m from the left wall, 0.50 m from the front, on a 40 cm riser."
  expect tab.count(css("#signs li")) == 8 and tab.is_visible("Print")
}
