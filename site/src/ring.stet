// The map's geometry. Stations stand in a ring, with their labels outside it, so that no line
// crosses a label and no station moves when a tick changes.

pub const dot_radius = 15.0

// A label starts this far from the center of its dot.
pub const label_offset = dot_radius + 8.0

// A call sign's letters are widest on a phone, where net_map.css makes them 21 high.
const letter_width = 0.62 * 21.0

pub data Point { x: F64, y: F64 }

// The ring's center is at (0, 0).
pub data Ring { size: Int }

// Level labels would overlap in a crowded ring, so there they point outward.
pub fn Ring.is_crowded(self) -> Bool { @size > 14 }

fn Ring.radius(self) -> F64 {
  if @is_crowded() { max(190.0, F64(@size) * 6.5) } else { 165.0 }
}

// The top left corner of the drawing, which leaves room for a location, or for a call sign with
// this many letters.
pub fn Ring.corner(self, letters: Int) -> Point {
  margin = max(150.0, label_offset + F64(letters) * letter_width + 6.0)
  Point { x: -@radius() - margin, y: -@radius() - (if @is_crowded() { margin } else { 66.0 }) }
}

// Station 0 is at the top, and the rest follow clockwise. An angle of 0 points to the right.
pub fn Ring.degrees(self, id: Int) -> F64 { 360.0 * F64(id) / F64(@size) - 90.0 }

pub fn Ring.place(self, id: Int, outside_by: F64 = 0.0) -> Point {
  (angle, distance) = (@degrees(id).to_radians(), @radius() + outside_by)
  Point { x: distance * angle.cos(), y: distance * angle.sin() }
}

// A line between two stations, which stops just short of their dots, and bends toward `pull`.
pub data Curve { start: Point, pull: Point, end: Point }

// In a large ring, a straight line between near neighbors would hide under the dots between them.
// So there it bows toward the center.
pub fn Ring.curve(self, from: Int, to: Int) -> Curve {
  (first, last, center) = (@place(from), @place(to), Point { x: 0.0, y: 0.0 })
  middle = Point { x: (first.x + last.x) / 2.0, y: (first.y + last.y) / 2.0 }
  bow = min(20.0 + 0.4 * first.distance_to(last), middle.distance_to(center) / 2.0)
  pull = if @size > 12 and bow > 1.0 { middle.toward(center, bow) } else { middle }
  Curve {
    start: first.toward(pull, dot_radius + 3.0),
    pull,
    end: last.toward(pull, dot_radius + 3.0),
  }
}

fn Point.distance_to(self, other: Point) -> F64 { (other.x - @x).hypot(other.y - @y) }

fn Point.toward(self, other: Point, distance: F64) -> Point {
  share = distance / @distance_to(other)
  Point { x: @x + (other.x - @x) * share, y: @y + (other.y - @y) * share }
}

test "stations never touch, and all of them are inside the drawing" {
  for size in 2..=100 {
    ring = Ring { size }
    for id in 0..size {
      place = ring.place(id)
      expect place.distance_to(ring.place((id + 1) % size)) > 2.0 * dot_radius + 6.0
      expect place.x.abs() + dot_radius < -ring.corner(letters: 2).x
      expect place.y.abs() + dot_radius < -ring.corner(letters: 2).y
    }
  }
}

test "a line never passes under another station's dot" {
  ring = Ring { size: each(3, 12, 13, 15, 30, 100) }
  for to in 1..ring.size {
    Curve { start, pull, end } = ring.curve(0, to)
    for step in 0..=20 {
      share = F64(step) / 20.0
      (a, b, c) = ((1.0 - share) * (1.0 - share), 2.0 * share * (1.0 - share), share * share)
      on_line = Point {
        x: a * start.x + b * pull.x + c * end.x,
        y: a * start.y + b * pull.y + c * end.y,
      }

      for id in 0..ring.size { expect on_line.distance_to(ring.place(id)) > dot_radius }
    }
  }
}
