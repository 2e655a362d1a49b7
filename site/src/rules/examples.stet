// Rooms to start from.
import ./measures { Point }
import ./room { Block, Pillar, Room, RoomWindow, Screen, Span, Wall }

pub table Example | label: Str {
  empty           | "Empty room"
  town_hall       | "Example: town hall"
  seminar         | "Example: seminar room"
  ballroom        | "Example: hotel ballroom"
}

pub fn Example.room(self) -> Room {
  match self {
    :town_hall => town_hall()
    :seminar => seminar()
    :ballroom => ballroom()
    :empty => Room { width: 1000, depth: 800, lectern: at(600, 150), interpreter: at(475, 125) }
  }
}

fn town_hall() -> Room {
  side = Block { at: at(350, 450), rows: 5, per_row: 6, is_staggered: true }
  Room {
    name: "Residents’ meeting, Albion Hall",
    width: 1200,
    depth: 950,
    lectern: at(375, 125),
    interpreter: at(270, 150),
    has_riser: true,
    screen: Screen { span: Span { wall: :front, start: 500, width: 280 }, bottom: 170 },
    windows: [
      window(:front, 60, 130), window(:front, 980, 160), window(:right, 250, 180),
      window(:right, 600, 180),
    ],
    pillars: [Pillar { at: at(590, 560) }, Pillar { at: at(1090, 400) }],
    blocks: [side, Block { ..side, at: at(840, 450) }],
    requested: 8,
  }
}

fn seminar() -> Room {
  Room {
    name: "Staff training, Room 2",
    width: 750,
    depth: 750,
    lectern: at(560, 130),
    interpreter: at(150, 125),
    screen: Screen {
      span: Span { wall: :front, start: 250, width: 200 },
      bottom: 140,
      height: 115,
    },
    windows: [window(:left, 80, 200), window(:left, 420, 200)],
    blocks: [Block { at: at(375, 400), rows: 3, per_row: 7, seat_pitch: 75, row_pitch: 110 }],
    requested: 3,
  }
}

fn ballroom() -> Room {
  wing = Block { at: at(430, 590), rows: 7, per_row: 6, angle: 15, is_staggered: true }
  Room {
    name: "Annual conference, Grand Ballroom",
    width: 2000,
    depth: 1450,
    lectern: at(720, 200),
    stage_height: 60,
    interpreter: at(1300, 250),
    has_riser: true,
    riser_height: 60,
    screen: Screen {
      span: Span { wall: :front, start: 800, width: 400 },
      bottom: 220,
      height: 225,
    },
    windows: [window(:front, 150, 300), window(:front, 1550, 300)],
    pillars: [
      Pillar { at: at(640, 880), diameter: 70 },
      Pillar { at: at(1360, 880), diameter: 70 },
    ],
    blocks: [
      wing,
      Block { at: at(985, 640), rows: 8, per_row: 9, is_staggered: true },
      Block { ..wing, at: at(1570, 590), angle: -15 },
    ],
    requested: 12,
  }
}

fn at(x: Int, y: Int) -> Point { Point { x, y } }

fn window(wall: Wall, start: Int, width: Int) -> RoomWindow {
  RoomWindow { span: Span { wall, start, width } }
}
