// The chalk lines that divide the playground, and which court a place is in.
import shading { Vec2, abs, vec2 }
import ./shapes
import ./yard

pub const most_lines = 3
pub const most_courts = 1 << most_lines

// Each line has a bit, which says which side of it the court is on. The oldest has the lowest.
pub type Court = u32 where it < most_courts

const least_gap_meters: F32 = 2

// Distances that are this close count as a tie, since rounding could have parted them.
const tie_meters: F32 = 0.001

// All of the ground on one side of an endless line. `inward` is a meter long, and the line is
// `offset` meters that way from the playground's center.
pub data Side { inward: Vec2, offset: F32 }

// How far inside a place is. It's negative for one that's outside.
pub fn Side.depth_of(self, at: Vec2) -> F32 { at.dot(@inward) - @offset }

pub data Span { from: Vec2, to: Vec2 }

// The part that's on this side, if any is.
pub fn Span.cut_to(self, side: Side) -> Span? {
  (first, last) = (side.depth_of(@from), side.depth_of(@to))
  if first <= 0 and last <= 0 { return none }
  if first >= 0 and last >= 0 { return self }

  crossing = @from.mix(@to, first / (first - last))
  if first < 0 { Span { from: crossing, to: @to } } else { Span { from: @from, to: crossing } }
}

const fences: [Side; 4] = [
  Side { inward: vec2(1, 0), offset: -yard.half_size.x },
  Side { inward: vec2(-1, 0), offset: -yard.half_size.x },
  Side { inward: vec2(0, 1), offset: -yard.half_size.y },
  Side { inward: vec2(0, -1), offset: -yard.half_size.y },
]

// The side's edge from fence to fence, unless that misses the playground.
pub fn Side.edge(self) -> Span? {
  (middle, out) = (@inward * @offset, @inward.perpendicular() * (yard.half_size.length() + 1))
  var edge = Span { from: middle - out, to: middle + out }
  for fence in fences { edge = try edge.cut_to(fence) }
  edge
}

// `span` is the part that's drawn. Whoever is exactly on the line is on `side`.
pub data Line { side: Side, span: Span }

// It's none if it misses the playground, or if the two places are the same.
pub fn Line.through(one: Vec2, other: Vec2) -> Line? {
  if one == other { return none }
  inward = (other - one).normalize_or_zero().perpendicular()
  side = Side { inward, offset: one.dot(inward) }
  Line { side, span: try side.edge() }
}

fn Line.distance_to(self, at: Vec2) -> F32 { shapes.distance_to_segment(at, @span.from, @span.to) }

fn Line.runs_along(self, other: Line) -> Bool {
  abs(other.side.depth_of(@span.from)) <= least_gap_meters
    and abs(other.side.depth_of(@span.to)) <= least_gap_meters
}

pub type Refusal = too_many | misses | too_close

// They're listed from the oldest to the newest.
pub type Lines { pub readonly all: List<Line> } where all.size <= most_lines

pub fn Lines.new() -> Lines { Lines { all: [] } }

pub fn Lines.draw(edit self, one: Vec2, other: Vec2) {
  claim if fails { identical(self, old self) } else { @all.size == old @all.size + 1 }
  claim every k, line in old @all { identical(@all[k], line) }

  if @all.size == most_lines { fail Refusal.too_many }
  line = Line.through(one, other) else fail Refusal.misses
  if @all.any(older => line.runs_along(older)) { fail Refusal.too_close }
  @all.push(line)
}

// Returns false if there's no line.
pub fn Lines.rub_out_newest(edit self) -> Bool { @all.pop() is not none }

// Rubs out the line that's nearest, or the newest of those that are equally near. Returns false if
// there's none within `reach`.
pub fn Lines.rub_out_near(edit self, at: Vec2, reach: F32) -> Bool {
  claim if result { @all.size == old @all.size - 1 } else { identical(self, old self) }

  least = @all.map(line => line.distance_to(at)).min() else return false
  limit = min(least + tie_meters, reach)
  nearest = @all.find_last_where(line => line.distance_to(at) <= limit) else return false
  _ = @all.remove(nearest)
  true
}

// Every court's number is below this, though some of those may have no ground.
pub fn Lines.court_count(self) -> Int { 1 << @all.size }

// The lines run on beyond the fence, so every place is in a court.
pub fn Lines.court_of(self, at: Vec2) -> Court {
  var court: Court = 0
  for k, line in @all {
    if line.side.depth_of(at) >= 0 { court = court | (u32(1) << k) }
  }

  court
}

// The side of each line that a court is on.
pub fn Lines.sides_of(self, court: Court) -> List<Side> {
  List.filled_by(@all.size, k => {
    side = @all[k].side
    if (court >> k) % 2 == 1 { side } else { Side { inward: -side.inward, offset: -side.offset } }
  })
}
