// Every length is a whole number of centimetres, so that sight lines can be worked out exactly.
import json { Json }

pub const longest_wall = 5000

// Pillars reach this high, which is above anything that anyone has to see.
pub const ceiling = 1000

pub type Coordinate = Int where 0 <= it <= longest_wall
pub type Height = Int where 0 <= it <= ceiling
pub type Radius = Int where 0 <= it <= 200

// A place on the floor. x is measured from the left wall, as the audience sees it, and y from the
// front wall.
pub data Point { x: Coordinate, y: Coordinate }
Point is Json

pub fn Point.squared_distance(self, other: Point) -> Int {
  (@x - other.x) * (@x - other.x) + (@y - other.y) * (@y - other.y)
}

pub fn Point.distance(self, other: Point) -> F64 { F64(@squared_distance(other)).sqrt() }
