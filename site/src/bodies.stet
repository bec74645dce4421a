// How a player runs.
import shading { Vec2 }
import ./walls { Wall, nearest_within }
import ./yard

pub data Body { at: Vec2, velocity: Vec2 = Vec2.zero() }

// Where a player wants to be, and how they'll get there. They run at `eagerness` meters a second
// for each meter still to go, up to `top_speed`. With a low `agility` they swing wide at each turn.
pub data Aim { goal: Vec2, eagerness: F32 = 3, top_speed: F32 = 40, agility: F32 = 12 }

// `walls` are those of the player's court. Whoever swings into one slides along it.
pub fn Body.run(self, aim: Aim, seconds: F32, walls: [Wall]) -> Body {
  way = (nearest_within(walls, yard.inside(aim.goal, 2)) else @at) - @at
  wanted = way.normalize_or_zero() * min(way.length() * aim.eagerness, aim.top_speed)
  velocity = @velocity.mix(wanted, min(aim.agility * seconds, 1))
  Body { at: nearest_within(walls, yard.inside(@at + velocity * seconds, 0)) else @at, velocity }
}
