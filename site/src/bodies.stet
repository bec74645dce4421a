// How a player runs.
import shading { Vec2 }
import ./yard

pub data Body { at: Vec2, velocity: Vec2 = Vec2.zero() }

// Where a player wants to be, and how they'll get there. They run at `eagerness` meters a second
// for each meter still to go, up to `top_speed`. With a low `agility` they swing wide at each turn.
pub data Aim { goal: Vec2, eagerness: F32 = 3, top_speed: F32 = 40, agility: F32 = 12 }

pub fn Body.run(self, aim: Aim, seconds: F32) -> Body {
  way = yard.inside(aim.goal, 2) - @at
  wanted = way.normalize_or_zero() * min(way.length() * aim.eagerness, aim.top_speed)
  velocity = @velocity.mix(wanted, min(aim.agility * seconds, 1))
  Body { at: yard.inside(@at + velocity * seconds, 0), velocity }
}
