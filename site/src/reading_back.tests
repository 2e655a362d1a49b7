// Reads a full auditorium back from wherever the page shows it, and compares it with the plan.
import test_tabs { BrowserTab, css, wait }
import ./page_helpers { click_seat, open_with, read_text }
import ./rules/plan { Plan, Status }
import ./rules/room { Block, Limits, Pillar, Room, RoomWindow, Screen, Span }
import ./rules/samples { at }
import ./rules/verdict { Concern }
import ./rules/wording
import ./rules/spots

with test_tabs

// It has 126 chairs, and between them they have every reason but a lack of standing room.
fn auditorium(requested: Int) -> Plan {
  side = Block { at: at(380, 450), rows: 7, per_row: 9, angle: 5, is_staggered: true }
  Plan(Room {
    width: 1400,
    depth: 1200,
    lectern: at(560, 140),
    interpreter: at(450, 150),
    stage_height: 60,
    has_riser: true,
    riser_height: 70,
    screen: Screen { span: Span { wall: :front, start: 650, width: 300 }, bottom: 200 },
    windows: [100, 250].map(start => RoomWindow { span: Span { wall: :front, start, width: 100 } }),
    pillars: [Pillar { at: at(700, 600) }],
    blocks: [side, Block { ..side, at: at(1020, 450), angle: -5 }],
    limits: Limits {
      speaker_swing: 17,
      screen_swing: 45,
      turn: 50,
      distance: 900,
      round_interpreter: 65,
      round_screen: 45,
    },
    requested,
  })
}

fn names_where(plan: Plan, is_wanted: fn(Size) -> Bool) -> List<Text> {
  var names = List<Text>()
  for index, seat in plan.seats {
    if is_wanted(index) { names.push(seat.name) }
  }

  names
}

test "the auditorium has seats of every kind" {
  plan = auditorium(4)
  expect plan.seats.size == 126 and plan.shortfall == 0 and plan.available_count() > 4
  expect auditorium(126).shortfall > 0
  reasons = plan.verdicts.flat_map(verdict => verdict.reasons)
  expect reasons.any(it => it is :signing_blocked(_)) and reasons.any(it => it is :glare([_, _]))
  expect reasons.any(it => it is :speaker_hidden(_)) and reasons.any(it => it is :screen_hidden(_))
  expect reasons.any(it => it is :speaker_swing(_)) and reasons.any(it => it is :screen_swing(_))
  expect reasons.any(it => it is :turn(_)) and reasons.any(it => it is :too_far(_))
  expect reasons.any(it => it is :round_interpreter(_))
    and reasons.any(it => it is :round_screen(_))
}

test "the floor plan and the printout draw every chair in its place, with its verdict" {
  plan = auditorium(4)
  tab = open_with(plan.room)
  for concern in Concern.all {
    expect tab.texts(css("#plan .chair:has(.{concern.name})"))
      == names_where(plan, index => plan.verdicts[index].reasons.any(it => it.concern() == concern))
  }

  expect_chairs(tab, "#plan", plan)
  tab.click("Print plan")
  expect_chairs(tab, "#sheet", plan)
}

fn expect_chairs(tab: BrowserTab, drawing: Str, plan: Plan) {
  for status in Status.all {
    expect tab.texts(css("{drawing} .chair.{status.name}"))
      == names_where(plan, index => plan.status_of(index) == status)
  }

  for seat in plan.seats {
    expect read_text(tab, "{drawing} .chair[transform='translate({seat.at.x} {seat.at.y})']")
      == seat.name
  }
}

test "the card, the printout and the signs name every reserved seat, and give any shortfall" {
  plan = auditorium(each(4, 126))
  names = plan.reserved_names()
  tab = open_with(plan.room)
  expect read_text(tab, "#outcome") == wording.outcome(plan)
  expect tab.texts(css("#reserved li")) == names
  tab.click("Print plan")
  expect read_text(tab, "#sheet .summary strong") == wording.outcome(plan)
  expect read_text(tab, "#sheet .names").replace(" and ", ", ") == names.join(", ")
  expect tab.texts(css("#signs b")) == names.map(name => "Seat {name}")
}

test "each seat's card gives all of its reasons, and only a clear view is called clear" {
  set_time_limit(120s)
  plan = auditorium(4)
  tab = open_with(plan.room)
  click_seat(tab, plan.seats[0].name)
  for index, verdict in plan.verdicts {
    expect read_text(tab, "#seat h2, #seat .verdict")
      == "Seat {verdict.seat.name}|{plan.status_of(index).label}"
    expect tab.texts(css("#reasons li:not(.clear, .caution)")) == wording.reasons_for(plan, index)
    expect tab.count(css("#reasons .clear")) == if verdict.reasons.is_empty() { 1 } else { 0 }
    expect tab.texts(css("#reasons .caution"))
      == verdict.flags.map(flag => wording.caution(flag, verdict.seat))
    tab.click("Next seat")
  }
}

test "the table's pages give each seat once, with its angles and all of its reasons" {
  plan = auditorium(4)
  tab = open_with(plan.room)
  tab.click("Every seat")
  var rows = List<Text>()
  loop {
    rows.extend(tab.texts(css("tbody tr > *")).chunks(5).map(cells => cells.join("|")))
    if tab.is_disabled("Next page") { break }
    tab.click("Next page")
  }

  expected = List.filled_by(plan.seats.size, index => {
    angles = plan.verdicts[index].glance
    reasons = wording.reasons_for(plan, index).join(" ")
    "{plan.seats[index].name}|{plan.status_of(index).label}|{angles.to_speaker}°|{angles.to_screen else 0}°|{reasons}"
  })

  expect rows.sorted() == expected.sorted()
}

// With this many chairs the search takes many turns, and mustn't lose a place between two of them.
test "the search tries every place, and suggests the best" {
  set_time_limit(120s)
  plan = auditorium(4)
  tried =
    spots.candidates(plan.room, plan.seats).map(at => spots.try_spot(plan.room, plan.seats, [], at))
  most = tried.map(spot => spot.available_count()).max() else 0
  tab = open_with(plan.room)
  wait(1s)
  expect tab.count(css(".spot-map circle")) == tried.count(spot => spot.available_count() > 0)
  expect read_text(tab, "#spot-1 strong") == "{most} seats"
  tab.click("Stand at spot 1")
  expect read_text(tab, "#tally") == "{most} of 126 seats recommended"
}
