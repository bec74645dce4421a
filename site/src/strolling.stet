// Where players go when they please themselves. These places depend only on the time, so the crowd
// finds its way back to a cloud from any shape.
import math
import shading { Vec2, direction, exp, sin, sqrt, vec2 }
import ./roster { PlayerId }
import ./seating

// A number from 0.0 to 1.0 that's fixed for a player, with a different one for each `salt`.
pub fn quirk(player: PlayerId, salt: u32) -> F32 {
  F32(roster.dice(player, salt) >> 8) / 16_777_216
}

// A player's desk in the seating plan, from (-1, -1) to (1, 1).
pub fn desk(player: PlayerId) -> Vec2 {
  at = seating.desk_of(player)
  vec2(F32(at.x) * 2 / seating.width - 1, F32(at.y) * 2 / seating.height - 1)
}

pub fn place_in_cloud(player: PlayerId, time: F32) -> Vec2 {
  // Most players keep near their desks, and a few stray far enough to give the cloud a soft edge.
  stray = direction(quirk(player, 1) * math.tau + time * (quirk(player, 2) - 0.5) * 0.5)
    * (0.012 + quirk(player, 3).powi(7) * 0.16)
  var at = (rounded(desk(player)) + stray) * vec2(142, 86)
  for eddy in 0..5 { at = stirred(at, F32(eddy), time) }

  gathered(at, time)
}

// Bends a square most of the way to a disk.
fn rounded(at: Vec2) -> Vec2 {
  vec2(at.x * sqrt(max(1 - at.y * at.y * 0.4, 0)), at.y * sqrt(max(1 - at.x * at.x * 0.4, 0)))
}

// Winds the cloud round one of a few roaming eddies, first one way and then the other.
fn stirred(at: Vec2, eddy: F32, time: F32) -> Vec2 {
  center =
    vec2((eddy - 2) * 48 + sin(time * 0.07 + eddy * 4) * 14, sin(time * 0.05 + eddy * 2.6) * 30)
  twist = sin(time * 0.06 + eddy * 2.2 + 0.9) * 3.6 * exp((at - center).length_squared() / -1500)
  center + (at - center).rotate(direction(twist))
}

// Slow waves of crowding, which give the cloud its folds and clearings.
fn gathered(at: Vec2, time: F32) -> Vec2 {
  across = sin(at.x * 0.075 + sin(at.y * 0.05 + time * 0.11) * 2 + time * 0.17)
  down = sin(at.y * 0.09 + sin(at.x * 0.04 - time * 0.09) * 2 - time * 0.13)
  at + vec2(across * 7, down * 6)
}

// ## The eldest, who set the others going

// A captain loops round and round their class's part of the playground.
pub fn place_in_loops(captain: PlayerId, time: F32) -> Vec2 {
  turning = time * (if captain % 2 == 0 { 0.5 } else { -0.43 }) + quirk(captain, 6) * 60
  loops = direction(turning) * 16 + direction(turning * (-1.4 - quirk(captain, 7))) * 8
  gathered(desk(captain) * vec2(142, 94), time) + loops
}

// The anchors of a web amble in slow circles, and each class's huddle together in a knot.
pub fn place_as_anchor(player: PlayerId, time: F32) -> Vec2 {
  amble = direction(time * (quirk(player, 6) - 0.5) * 0.9 + quirk(player, 7) * math.tau) * 8
  huddled = desk(player).mix(desk(roster.class_of(player)), 0.65)
  gathered(rounded(huddled) * vec2(182, 121), time) + amble
}

// A house's four captains turn slowly in a ring, and neighboring houses turn opposite ways.
pub fn place_in_ring(captain: PlayerId, radius: F32, time: F32) -> Vec2 {
  class = roster.class_of(captain)
  house = seating.house_of(class)
  center = vec2(F32(house % 3) * 106 - 106, F32(house / 3) * 102 - 51)
  turned = time * (if house % 2 == 0 { 0.04 } else { -0.04 })
  center + direction((F32(seating.corner_of(class)) + 2.5) * math.tau / 4 + turned) * radius
}

// Someone with a ribbon heads for a spot that sweeps round the edge of the playground, too fast for
// them to reach it.
pub fn place_in_flight(player: PlayerId, time: F32) -> Vec2 {
  pace = if quirk(player, 6) < 0.5 { F32(0.4) } else { -0.4 }
  direction(time * pace + quirk(player, 7) * math.tau) * vec2(150, 88)
}
