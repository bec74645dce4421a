// A line as those in one court meet it, and how near they can get to a place beyond.
import shading { Vec2 }
import ./lines { Court, Lines, Side, Span }
import ./shapes

// Players stop this far short of a line, which is many times what rounding could add.
const clearance_meters: F32 = 0.002

// `room` is where the line lets them be, and `face` is the part of its edge that they can get to.
pub data Wall { room: Side, face: Span? }

const no_wall = Wall { room: Side { inward: Vec2.zero(), offset: 0 }, face: none }

// The wall that the line in this place of the list makes.
pub fn Wall.of(lines: Lines, court: Court, place: Int) -> Wall {
  rooms = lines.sides_of(court).map(side => Side { ..side, offset: side.offset + clearance_meters })
  room = rooms.get(place) else return no_wall
  var face = room.edge()
  for k, other in rooms {
    if k != place { face = face?.cut_to(other) }
  }

  Wall { room, face }
}

// The nearest place in a court to one that's inside the fence. It's none if the court is too small
// to move in.
pub fn nearest_within(walls: [Wall], at: Vec2) -> Vec2? {
  if walls.all(wall => wall.room.depth_of(at) >= 0) { return at }

  var nearest: Vec2? = none
  for wall in walls {
    face = wall.face else continue
    spot = shapes.nearest_on_segment(at, face.from, face.to)

    // This is the difference of the squared distances, which would be lost in rounding them.
    if nearest is some(best) and (best - spot).dot(best + spot - at * 2) <= 0 { continue }
    nearest = spot
  }

  nearest
}
