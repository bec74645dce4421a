// The patterns that triangles add up to, when each is built on the side of a larger one.
import ./roster { PlayerId }
import ./seating
import ./shouts { Shout }

// `height` is a triangle's height in hundredths of its base, and `radius` is how many meters out a
// house's captains stand to make the pattern fit.
pub table Lace | height: u32 | radius: u32 {
  snowflake    | 29          | 46
  ferns        | 43          | 54
  dragons      | 48          | 46
  clouds       | 38          | 32
  tapestry     | 48          | 44
  brambles     | 40          | 52
}

// No two houses make the same lace, and each form moves the patterns along.
pub fn of(player: PlayerId, shout: Shout) -> Lace {
  match (seating.house_of(roster.class_of(player)) + shout.form()) % seating.house_count {
    0 => :snowflake
    1 => :dragons
    2 => :ferns
    3 => :tapestry
    4 => :brambles
    else => :clouds
  }
}

pub proof fn another_form_is_another_lace(player: PlayerId, one: Shout, other: Shout) {
  claim (of(player, one) == of(player, other)) == (one.form() == other.form())
}

// Whether a player stands on the inner side of their gap.
pub fn Lace.turns_back(self, player: PlayerId) -> Bool {
  (is_odd_year, is_odd_seat) = (seating.year_of(player) % 2 == 1, roster.seat_of(player) % 2 == 1)
  match self {
    :snowflake => is_odd_year
    :ferns => not is_odd_year
    :dragons => is_odd_seat
    :clouds => false
    :tapestry => true
    :brambles => is_odd_seat != is_odd_year
  }
}
