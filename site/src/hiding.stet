// The forms that hiders add up to.
import ./shouts { Shout }

// In ropes a player hides from their first partner's own partner, which twists the rows together.
// In streams they hide from anyone a few rows ahead, which fans the rows out.
pub type Hiding = ropes | streams

pub fn of(shout: Shout) -> Hiding {
  if shout.form() == 1 { :ropes } else { :streams }
}
