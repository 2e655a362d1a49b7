// Pinches, swipes and taps on the plan.
import test_tabs { BrowserTab, css, role, wait }
import ./pages { open_on_touch_screen, read_text, saved_room }
import ./rules/measures { Point }
import ./rules/samples { at, the_hall }

with test_tabs

// These are between rows B and C, in the hall's two blocks.
const in_first_block = at(440, 595)
const in_second_block = at(750, 595)

// Pixels from the page's top left corner, which stay the same as the plan zooms.
data Pixel { x: F64, y: F64 }

fn pixel_at(tab: BrowserTab, place: Point) -> Pixel {
  (floor, page) = (tab.bounding_box(css("#plan .floor")), tab.bounding_box(css(".app")))
  scale = floor.width / F64(the_hall().width)
  Pixel { x: floor.x - page.x + F64(place.x) * scale, y: floor.y - page.y + F64(place.y) * scale }
}

fn plan_width(tab: BrowserTab) -> F64 { tab.bounding_box(css("#plan")).width }

// Moves each finger 50 pixels away from the other.
fn spread(tab: BrowserTab, first: Pixel, second: Pixel) {
  (across, down) = (second.x - first.x, second.y - first.y)
  share = 50.0 / across.hypot(down)
  tab.finger_move(css(".app"), first.x - across * share, first.y - down * share)
  tab.finger_move(css(".app"), second.x + across * share, second.y + down * share, finger: 2)
}

fn pinch(tab: BrowserTab, first: Pixel, second: Pixel) {
  tab.finger_down(css(".app"), first.x, first.y)
  tab.finger_down(css(".app"), second.x, second.y, finger: 2)
  spread(tab, first, second)
  tab.finger_up()
  tab.finger_up(finger: 2)
}

fn tap_at(tab: BrowserTab, place: Point) {
  tab.finger_down(css("#plan"), F64(place.x), F64(place.y))
  tab.finger_up()
  wait(1s)
}

fn swipe_up(tab: BrowserTab, place: Point) {
  from = pixel_at(tab, place)
  tab.finger_down(css(".app"), from.x, from.y)
  tab.finger_move(css(".app"), from.x, from.y - 80.0)
  tab.finger_up()
}

fn has_scrolled(tab: BrowserTab) -> Bool { tab.bounding_box(css(".app")).y < 0.0 }

test "a pinch between the rows zooms, and moves no chairs, even if their block was picked" {
  (width, height) = each((820, 1180), (430, 900))
  tab = open_on_touch_screen(the_hall(), width, height)
  if each(false, true) { tap_at(tab, in_first_block) }
  before = plan_width(tab)
  pinch(tab, pixel_at(tab, in_first_block), pixel_at(tab, in_second_block))
  expect saved_room(tab) == the_hall() and plan_width(tab) > 1.5 * before
  expect read_text(tab, "#reserved li") == "A3|A4|A5|A6|A7|A8|A9|C7"
}

test "a swipe between the rows scrolls the page" {
  tab = open_on_touch_screen(the_hall(), 390, 844)
  swipe_up(tab, in_first_block)
  expect saved_room(tab) == the_hall() and has_scrolled(tab)
  expect tab.count(css(".selected .block")) == 0
}

test "a swipe drags a block once it's been picked, by a tap or in the list" {
  tab = open_on_touch_screen(the_hall(), 390, 844)
  if each(false, true) {
    tab.tap(role(:button, "Chair block 1"))
    tab.tap("Floor plan")
  } else {
    tap_at(tab, in_first_block)
  }

  swipe_up(tab, in_first_block)
  expect saved_room(tab).blocks[0].at.x == 350 and saved_room(tab).blocks[0].at.y < 250
}
