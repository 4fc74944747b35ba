// Pots, and what they're filled with. Lengths are in millimeters, so volumes are in microliters.
import json { Json }
import math { pi }
import ./grid { Cell, Row, column_count, row_count }
import ./point { Point }

// The radius and depth are those of the small size.
pub table Shape | label: Str  | radius: F64 | depth: F64 {
  classic       | "Classic"   | 50.0        | 85.0
  long_tom      | "Long tom"  | 40.0        | 118.0
  bowl          | "Bowl"      | 62.0        | 54.0
  jar           | "Belly jar" | 52.0        | 76.0
  hourglass     | "Hourglass" | 52.0        | 92.0
}

// `room` is how many lengths of root the pot takes before they stop growing, and `stride` is how
// long each one is.
pub table Girth | label: Str | scale: F64 | room: Int | stride: F64 {
  small         | "Small"    | 1.0        | 1900      | 5.2
  medium        | "Medium"   | 1.45       | 4600      | 6.8
  large         | "Large"    | 1.95       | 8000      | 8.6
}

pub table Finish | label: Str | note: Str {
  clay           | "Clay"     | "Breathes through its wall, and dries fast."
  glazed         | "Glazed"   | "Keeps the damp in, and the air out."
}

// `pores`, `catches` and `holds` are percentages of the medium's volume: the space between its
// grains, what a passing stream leaves there, and what stays once it has drained. In each tick,
// `seeps` percent of the rest sinks, and `wicks` percent of a difference in dampness evens out.
// Water climbs `rise` millimeters from a saucer.
pub table Medium | label: Str | pores: Int | catches: Int | holds: Int | seeps: Int | wicks: Int
    | rise: F64 {
  soil | "Soil" | 60 | 57 | 44 | 45 | 20 | 190.0
  bark | "Bark" | 62 | 31 | 25 | 70 | 8  | 70.0
  grit | "Grit" | 40 | 11 | 9  | 95 | 3  | 22.0
}

pub const layer_count = 4

// The layers run from the top down.
pub data Pot { shape: Shape, girth: Girth, finish: Finish, layers: [Medium; layer_count] }
pub Pot is Json

// The shape's width as a share of its widest, where `down` is 0 at the surface and 1 at the floor.
pub fn Shape.outline(self, down: F64) -> F64 {
  match self {
    :classic => 1.0 - 0.3 * down
    :long_tom => 1.0 - 0.24 * down
    :bowl => (1.0 - 0.8 * down * down).sqrt()
    :jar => 0.6 + 0.4 * (pi * (0.08 + 0.92 * down)).sin()
    :hourglass => 0.79 + 0.21 * (2.0 * pi * down * 0.94).cos()
  }
}

pub fn Pot.depth(self) -> F64 { @shape.depth * @girth.scale }
pub fn Pot.widest(self) -> F64 { @shape.radius * @girth.scale }
pub fn Pot.row_height(self) -> F64 { @depth() / F64(row_count) }

pub fn Pot.radius_at(self, depth: F64) -> F64 {
  @widest() * @shape.outline((depth / @depth()).clamp(0.0, 1.0))
}

pub fn Pot.contains(self, point: Point) -> Bool {
  0.0 <= point.y <= @depth() and point.radius() <= @radius_at(point.y)
}

// The cell that a point is in, or the nearest one if it's outside the pot.
pub fn Pot.cell_at(self, point: Point) -> Cell {
  row = (point.y / @row_height()).floor().to_int_clamped(0, row_count - 1)
  grid.cell(row, grid.column_at(point.radius() / @radius_at(point.y), point.angle()))
}

pub fn Pot.medium_in(self, row: Row) -> Medium { @layers[row * layer_count / row_count] }
pub fn Pot.radius_of(self, row: Row) -> F64 { @radius_at((F64(row) + 0.5) * @row_height()) }

// The volume of each cell in a row.
pub fn Pot.cell_volume(self, row: Row) -> Int {
  radius = @radius_of(row)
  (pi * radius * radius * @row_height() / F64(column_count)).to_int_clamped(100, 1_000_000)
}

pub fn Pot.volume(self) -> Int {
  var total = 0
  for row in 0..row_count { total += @cell_volume(row) * column_count }
  total
}

// How much water the mix keeps once it has drained.
pub fn Pot.keeps(self) -> Int {
  var total = 0
  for row in 0..row_count {
    total += @cell_volume(row) * @medium_in(row).holds / 100 * column_count
  }

  total
}

pub fn Pot.is_filled_by(self, lengths: Int) -> Bool { lengths * 100 >= @girth.room * 97 }

pub fn Pot.saucer_volume(self) -> Int { @volume() * 3 / 10 }

pub fn Pot.next_size_up(self) -> Pot {
  Pot { ..self, girth: Girth.all.get(Int(@girth) + 1) else @girth }
}

// Such as "small clay long tom".
pub fn Pot.description(self) -> Text {
  noun = if @shape == :classic { "pot" } else { @shape.label }
  "{@girth.label} {@finish.label} {noun}".lower_ascii()
}
