// Where each rule tells a player to be. Nobody knows what shape the crowd is making, since a player
// looks only at their two partners.
import shading { Vec2 }
import ./bodies { Aim }
import ./lace
import ./minds { Mind }
import ./roster
import ./strolling { quirk }
import ./yard

// Where a player's partners are standing.
pub data Sight { first: Vec2, second: Vec2 }

// Those who please themselves still lean this far toward what their rule asks.
const heed: F32 = 0.1

// If everyone stood midway, the crowd would shrink to a dot. So this many of each class stay spread
// out, and the web hangs from them.
const web_anchors = 8

pub fn aim_of(mind: Mind, sight: Sight, time: F32) -> Aim {
  match mind.shout.rule() {
    :wander | :chase => wander(mind, sight, time)
    :hide => hide(mind, sight, time)
    :midway => midway(mind, sight, time)
    :triangle => triangle(mind, sight, time)
  }
}

fn Sight.middle(self) -> Vec2 { @first.mix(@second, 0.5) }

// On the far side of the first partner from the second.
fn Sight.behind_first(self, meters: F32) -> Vec2 {
  @first + (@first - @second).normalize_or_zero() * meters
}

// Equally far from both partners, and `height` times their distance apart from the line between
// them.
fn Sight.apex(self, height: F32) -> Vec2 { @middle() - (@second - @first).perpendicular() * height }

// Without this, a stream would flatten itself against the fence.
fn shy_of_fence(goal: Vec2) -> Vec2 { goal.mix(yard.inside(goal, 22), 0.13) }

fn wander(mind: Mind, sight: Sight, time: F32) -> Aim {
  goal = strolling.place_in_cloud(mind.partners.player, time).mix(sight.middle(), heed)
  Aim { goal, eagerness: 1.5, top_speed: 24, agility: 4 }
}

fn hide(mind: Mind, sight: Sight, time: F32) -> Aim {
  player = mind.partners.player
  spot = shy_of_fence(sight.behind_first(0.6 + quirk(player, 5) * 1.1))
  if roster.seat_of(player) > 0 { return Aim { goal: spot, eagerness: 5, top_speed: 34 } }
  Aim { goal: strolling.place_in_loops(player, time).mix(spot, heed) }
}

fn midway(mind: Mind, sight: Sight, time: F32) -> Aim {
  player = mind.partners.player
  if roster.seat_of(player) >= web_anchors {
    return Aim { goal: sight.middle(), eagerness: 6, agility: 24 }
  }

  Aim { goal: strolling.place_as_anchor(player, time).mix(sight.middle(), heed), eagerness: 1 }
}

fn triangle(mind: Mind, sight: Sight, time: F32) -> Aim {
  player = mind.partners.player
  pattern = lace.of(player, mind.shout)
  spot = sight.apex(F32(pattern.height) / 100)
  if roster.seat_of(player) > 0 { return Aim { goal: spot, eagerness: 7, agility: 28 } }
  Aim { goal: strolling.place_in_ring(player, F32(pattern.radius), time).mix(spot, heed) }
}
