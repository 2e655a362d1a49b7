// Pinches, swipes and taps on the plan.
import test_tabs { BrowserTab, css, role, wait }
import ./page_helpers { open_on_touch_screen, read_text, saved_room }
import ./rules/measures { Point }
import ./rules/samples { at, the_hall }

with test_tabs

// These are between rows B and C, in the hall's two blocks.
const in_first_block = at(440, 595)
const in_second_block = at(750, 595)

// Pixels from the page's top left corner, which stay the same as the plan zooms.
data Pixel { x: F64, y: F64 }

fn pixel_at(tab: BrowserTab, place: Point) -> Pixel {
  (floor, page) = (tab.bounding_box(css("#plan .floor")), tab.bounding_box(css(".app")))
  scale = floor.width / F64(the_hall().width)
  Pixel { x: floor.x - page.x + F64(place.x) * scale, y: floor.y - page.y + F64(place.y) * scale }
}

fn plan_width(tab: BrowserTab) -> F64 { tab.bounding_box(css("#plan")).width }

// Moves each finger 50 pixels away from the other.
fn spread(tab: BrowserTab, first: Pixel, second: Pixel) {
  (across, down) = (second.x - first.x, second.y - first.y)
  share = 50.0 / across.hypot(down)
  tab.finger_move(css(".app"), first.x - across * share, first.y - down * share)
  tab.finger_move(css(".app"), second.x + across * share, second.y + down * share, finger: 2)
}

fn pinch(tab: BrowserTab, first: Pixel, second: Pixel) {
  tab.finger_down(css(".app"), first.x, first.y)
  tab.finger_down(css(".app"), second.x, second.y, finger: 2)
  spread(tab, first, second)
  tab.finger_up()
  tab.finger_up(finger: 2)
}

fn tap_at(tab: BrowserTab, place: Point) {
  tab.finger_down(css("#plan"), F64(place.x), F64(place.y))
  tab.finger_up()
  wait(1s)
}

fn swipe_up(tab: BrowserTab, place: Point) {
  from = pixel_at(tab, place)
  tab.finger_down(css(".app"), from.x, from.y)
  tab.finger_move(css(".app"), from.x, from.y - 80.0)
  tab.finger_up()
}

fn has_scrolled(tab: BrowserTab) -> Bool { tab.bounding_box(css(".app")).y < 0.0 }

test "a pinch between the rows zooms, and moves no chairs, even if their block was picked" {
  (width, height) = each((820, 1180), (430, 900))
  tab = open_on_touch_screen(the_hall(), width, height)
  if each(false, true) { tap_at(tab, in_first_block) }
  before = plan_width(tab)
  pinch(tab, pixel_at(tab, in_first_block), pixel_at(tab, in_second_block))
  expect saved_room(tab) == the_hall() and plan_width(tab) > 1.5 * before
  expect read_text(tab, "#reserved li") == "A3|A4|A5|A6|A7|A8|A9|C7"
}

test "a swipe between the rows scrolls the page" {
  tab = open_on_touch_screen(the_hall(), 390, 844)
  swipe_up(tab, in_first_block)
  expect saved_room(tab) == the_hall() and has_scrolled(tab)
  expect tab.count(css(".selected .block")) == 0
}

test "a swipe drags a block once it's been picked, by a tap or in the list" {
  tab = open_on_touch_screen(the_hall(), 390, 844)
  if each(false, true) {
    tab.tap(role(:button, "Chair block 1"))
    tab.tap("Floor plan")
  } else {
    tap_at(tab, in_first_block)
  }

  swipe_up(tab, in_first_block)
  expect saved_room(tab).blocks[0].at.x == 350 and saved_room(tab).blocks[0].at.y < 250
}

// There's one of everything that a finger can land on. The last is spot 2's pin.
const landings = [
  at(100, 800), at(380, 450), in_first_block, in_second_block, at(450, 50), at(375, 125),
  at(1200, 340), at(700, 0), at(1090, 400), at(300, 75),
]

// The hall with its pins drawn, and its first block picked.
fn open_busy_hall() -> BrowserTab {
  tab = open_on_touch_screen(the_hall(), 820, 1180)
  tab.set_frame_rate(4)
  tap_at(tab, in_first_block)
  expect tab.count(css(".spot-pin[transform='translate(300 75)'], .selected .block")) == 2
  tab
}

test "a pinch zooms and leaves the room alone, wherever the fingers land" {
  set_time_limit(3m)
  first = landings[each(0..landings.size)]
  tab = open_busy_hall()
  before = plan_width(tab)
  for second in landings {
    if second == first { continue }
    pinch(tab, pixel_at(tab, first), pixel_at(tab, second))
    wait(1s)
    expect saved_room(tab) == the_hall() and plan_width(tab) > 1.1 * before
    tab.press_in(role(:group, "Floor plan"), "0")
    tap_at(tab, in_first_block)
    expect plan_width(tab) == before
  }
}

test "a second finger abandons a drag that the first has begun, and neither takes it up again" {
  tab = open_busy_hall()
  before = plan_width(tab)
  first = pixel_at(tab, each(in_first_block, at(450, 50), at(700, 0)))
  second = pixel_at(tab, at(1090, 400))
  tab.finger_down(css(".app"), first.x, first.y)
  tab.finger_move(css(".app"), first.x - 20.0, first.y)
  tab.finger_down(css(".app"), second.x, second.y, finger: 2)
  spread(tab, first, second)
  expect plan_width(tab) > 1.1 * before
  (lifted, left) = each((1, 2), (2, 1))
  tab.finger_up(finger: lifted)
  tab.finger_move(css(".app"), 200.0, 400.0, finger: left)
  tab.finger_up(finger: left)
  expect saved_room(tab) == the_hall()
}

test "a pinch with one finger off the plan leaves the room alone too" {
  tab = open_busy_hall()
  (on_plan, off_plan) = (pixel_at(tab, in_first_block), pixel_at(tab, at(100, 1800)))
  if each(false, true) { pinch(tab, on_plan, off_plan) } else { pinch(tab, off_plan, on_plan) }
  expect saved_room(tab) == the_hall()
}

test "in a plan that's zoomed in, one finger drags a picked block, and pans from any other" {
  tab = open_on_touch_screen(the_hall(), 430, 900)
  tap_at(tab, in_first_block)
  tab.tap("Zoom in")
  wait(1s)
  before = tab.bounding_box(css("#plan"))
  swipe_up(tab, in_first_block)
  dragged = saved_room(tab)
  expect dragged.blocks[0].at.y < 400 and tab.bounding_box(css("#plan")) == before
  swipe_up(tab, in_second_block)
  expect saved_room(tab) == dragged and tab.bounding_box(css("#plan")).y < before.y
}

test "a tap on a pin moves the interpreter, and one on a chair shows it without picking its block" {
  tab = open_on_touch_screen(the_hall(), 820, 1180)
  tap_at(tab, at(380, 450))
  expect read_text(tab, "#seat h2") == "Seat A4" and tab.count(css(".selected .block")) == 0
  tap_at(tab, at(300, 75))
  expect saved_room(tab).interpreter == at(300, 75)
}
