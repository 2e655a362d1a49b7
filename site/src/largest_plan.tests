// A plan with as many chairs as there can be. test/speed.py times one.
import test_tabs { css, wait }
import ./page_helpers { drag, open_with, read_text }
import ./rules/examples { Example }
import ./rules/room { Block, Room }
import ./rules/samples { at }

with test_tabs

test "the largest plan can be searched and dragged over" {
  set_time_limit(3m)
  crowd = Block { at: at(1500, 600), rows: 25, per_row: 40, is_staggered: true }
  tab = open_with(Room {
    ..Example.ballroom.room(),
    width: 3000,
    depth: 3000,
    pillars: [],
    blocks: [crowd],
  })

  expect read_text(tab, "#tally").ends_with("of 1,000 seats recommended")
  wait(1s)
  expect tab.count(css("#spots button")) == 3
  drag(tab, [(1300, 250), (1200, 100), (1100, 100), (1000, 100), (900, 100)])
  expect tab.value("From left wall") == "9.00"
}
