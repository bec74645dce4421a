// Where each rule tells a player to be. Nobody knows what shape the crowd is making, since a player
// looks only at their two partners, and in a chase at the ribbon.
import math
import shading { Vec2, cos, sin, smoothstep }
import ./bodies { Aim }
import ./capes { Cape }
import ./lace
import ./minds { Mind }
import ./roster { PlayerId }
import ./rows
import ./seating
import ./strolling { quirk }
import ./yard

// Where a player's partners are standing, and where the ribbon that they're after is. If the player
// has a ribbon, `held_seconds` is how long they've had it.
pub data Sight { first: Vec2, second: Vec2, ribbon: Vec2, held_seconds: F32? }

// Those who please themselves still lean this far toward what their rule asks.
const heed: F32 = 0.1

// If everyone stood midway, the crowd would shrink to a dot. So this many of each class stay spread
// out, and the web hangs from them.
const web_anchors = 8

pub fn aim_of(mind: Mind, sight: Sight, time: F32) -> Aim {
  match mind.shout.rule() {
    :wander => wander(mind, sight, time)
    :chase => chase(mind, sight, time)
    :hide => hide(mind, sight, time)
    :midway => midway(mind, sight, time)
    :triangle => triangle(mind, sight, time)
  }
}

pub fn led_to(hand: Vec2) -> Aim { Aim { goal: hand, eagerness: 7, top_speed: 90, agility: 28 } }

fn Sight.middle(self) -> Vec2 { @first.mix(@second, 0.5) }

// On the far side of the first partner from the second.
fn Sight.behind_first(self, meters: F32) -> Vec2 {
  @first + (@first - @second).normalize_or_zero() * meters
}

// Equally far from both partners, and `height` times their distance apart from the line between
// them.
fn Sight.apex(self, height: F32) -> Vec2 { @middle() - (@second - @first).perpendicular() * height }

// Without this, a stream would flatten itself against the fence.
fn shy_of_fence(goal: Vec2) -> Vec2 { goal.mix(yard.inside(goal, 22), 0.13) }

fn wander(mind: Mind, sight: Sight, time: F32) -> Aim {
  goal = strolling.place_in_cloud(mind.partners.player, time).mix(sight.middle(), heed)
  Aim { goal, eagerness: 1.5, top_speed: 24, agility: 4 }
}

fn hide(mind: Mind, sight: Sight, time: F32) -> Aim {
  player = mind.partners.player
  spot = shy_of_fence(sight.behind_first(0.6 + quirk(player, 5) * 1.1))
  if roster.seat_of(player) > 0 { return Aim { goal: spot, eagerness: 5, top_speed: 34 } }
  Aim { goal: strolling.place_in_loops(player, time).mix(spot, heed) }
}

fn midway(mind: Mind, sight: Sight, time: F32) -> Aim {
  player = mind.partners.player
  if roster.seat_of(player) >= web_anchors {
    return Aim { goal: sight.middle(), eagerness: 6, agility: 24 }
  }

  Aim { goal: strolling.place_as_anchor(player, time).mix(sight.middle(), heed), eagerness: 1 }
}

fn triangle(mind: Mind, sight: Sight, time: F32) -> Aim {
  player = mind.partners.player
  pattern = lace.of(player, mind.shout)

  // The triangles slowly flatten and sharpen, which makes the whole pattern curl and uncurl.
  spot = sight.apex(F32(pattern.height) / 100 * (0.97 + 0.05 * sin(time * 0.2)))
  if roster.seat_of(player) > 0 { return Aim { goal: spot, eagerness: 7, agility: 28 } }
  Aim { goal: strolling.place_in_ring(player, F32(pattern.radius), time).mix(spot, heed) }
}

// The front row runs at the ribbon. The rest follow their partners, and fan out to cut it off.
fn chase(mind: Mind, sight: Sight, time: F32) -> Aim {
  player = mind.partners.player
  if sight.held_seconds is some(held) {
    return flee(player, min(held, F32(mind.rule_age_ms) / 1000), time)
  }

  cape = capes.of(mind.shout)
  eagerness = F32(cape.eagerness)
  if rows.is_in_front(player) {
    // A house's classes start one behind another, so that their rows fall between each other's.
    lag = 1.0 / 6 + F32(seating.corner_of(roster.class_of(player))) / 4 / eagerness
    return Aim { goal: sight.ribbon, eagerness: 1 / lag, top_speed: 46 }
  }

  sideways = (sight.ribbon - sight.middle()).normalize_or_zero().perpendicular()
  goal = sight.middle() + sideways * step_aside(player, cape)
  Aim { goal, eagerness, top_speed: 46, agility: eagerness * 2 }
}

// How many meters to the side of their partners a chaser runs. The tails spread apart, while each
// swells and narrows about its own middle.
fn step_aside(player: PlayerId, cape: Cape) -> F32 {
  column = rows.column_of(player)
  (first, last) = cape.tail_around(column)
  middle = (F32(first) + F32(last)) / 2

  // This runs from 0.0 at the front of the cape to 1.0 at its end.
  along = F32(rows.row_of(player) * rows.width) * roster.class_count / roster.player_count
  aside = middle + (F32(column) - middle) * cos(along * F32(cape.turns) * math.pi)
  (aside / (rows.width - 1) * 2 - 1) * F32(cape.flare) / 100
}

// Whoever has a ribbon sprints away with it, until they tire and are caught.
fn flee(player: PlayerId, fled_seconds: F32, time: F32) -> Aim {
  top_speed = shading.mix(34, 9, smoothstep(3, 8, fled_seconds))
  Aim { goal: strolling.place_in_flight(player, time), top_speed, agility: 1.6 }
}
