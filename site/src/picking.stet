// How a player picks two partners on hearing a rule. If everyone picked at random, every rule would
// make the same blur. So players pick from those who are older, in a way that suits the rule, and
// the shapes grow outward from the eldest.
import ./partners { Partners }
import ./roster { PlayerId, dice }
import ./seating { Desk, FullYear }
import ./shouts { Shout }

pub fn pick(player: PlayerId, shout: Shout) -> Partners {
  claim result.player == player

  (first, second) = wanted_by(player, shout)
  Partners(player, first, second)
}

fn wanted_by(player: PlayerId, shout: Shout) -> (PlayerId, PlayerId) {
  if roster.seat_of(player) == 0 { return fellow_captains(player) }
  match shout.rule() {
    :wander | :midway => older_deskmates(player, shout)
    :hide | :chase => ahead_in_line(player, shout)
    :triangle => ends_of_gap(player, shout)
  }
}

// Nobody is older than the captains, so they pick each other.
fn fellow_captains(captain: PlayerId) -> (PlayerId, PlayerId) {
  next = seating.next_in_house(roster.class_of(captain))
  (next, seating.next_in_house(next))
}

// ## Deskmates

fn older_deskmates(player: PlayerId, shout: Shout) -> (PlayerId, PlayerId) {
  year = seating.year_of(player)
  if year == 0 {
    return (roster.class_of(player), seating.next_in_house(roster.class_of(player)))
  }

  luck = dice(player, shout.code)
  desk = seating.desk_of(player)
  first = someone_near(desk, year - 1, luck)
  second = someone_near(desk, year - 1, dice(luck, 1))
  if second != first { return (first, second) }
  (first, someone_near(desk, (year - 1) / 2, dice(luck, 2)))
}

fn someone_near(desk: Desk, year: FullYear, luck: u32) -> PlayerId {
  reach = seating.spacing_in(year) * 3 / 4
  across = i32((luck & 0xffff) % (reach * 2 + 1)) - i32(reach)
  down = i32((luck >> 16) % (reach * 2 + 1)) - i32(reach)
  seating.nearest_in(year, Desk { x: desk.x +% across, y: desk.y +% down })
}

// ## Lines

// A class lines up behind its captain in rows of this many.
pub const line_width = 90

// The further ahead the second partner is, the more loosely the line holds together. Shouts take
// turns at ropes, smoke and silk.
fn ahead_in_line(player: PlayerId, shout: Shout) -> (PlayerId, PlayerId) {
  class = roster.class_of(player)
  first = one_row_ahead(player, shout.code)
  if first == class { return (first, seating.next_in_house(class)) }

  second = match shout.number() % 3 {
    0 => one_row_ahead(first, shout.code)
    1 => class
    else => one_row_ahead(one_row_ahead(one_row_ahead(player, 1), 2), 3)
  }

  (first, second)
}

// Someone in the row ahead, either straight ahead or one place to the side.
fn one_row_ahead(player: PlayerId, salt: u32) -> PlayerId {
  (class, seat) = (roster.class_of(player), roster.seat_of(player))
  if seat <= line_width { return class }

  (row, column) = ((seat - 1) / line_width, (seat - 1) % line_width)
  chosen = (column + line_width - 1 + dice(player, salt) % 3) % line_width
  roster.player_in(class, 1 + (row - 1) * line_width + chosen)
}

// ## Gaps

// A class makes a chain from its captain to the next in the house. Seat 1 fills the gap between
// them, seats 2 and 3 fill the two gaps that this leaves, and so on. A player stands to one side of
// their gap, and which side depends on which end they pick first.
fn ends_of_gap(player: PlayerId, shout: Shout) -> (PlayerId, PlayerId) {
  (class, seat) = (roster.class_of(player), roster.seat_of(player))
  start = roster.player_in(class, gap_end(seat, 1))
  end_seat = gap_end(seat, 0)
  end = if end_seat == 0 { seating.next_in_house(class) } else { roster.player_in(class, end_seat) }
  if lace_of(player, shout).turns_back(player) { (end, start) } else { (start, end) }
}

// A seat's bits say which half was taken at each split, so an end of its gap is the seat that made
// the last split to that side.
fn gap_end(seat: u32, side: u32) -> u32 {
  claim result <= seat / 2

  var rest = seat
  for _ in 0..13 {
    if rest % 2 != side { rest /= 2 }
  }

  rest / 2
}

// The pattern that a house's triangles add up to. `height` is a triangle's height, in hundredths of
// its base.
pub table Lace | height: u32 {
  snowflake    | 29
  ferns        | 42
  dragons      | 48
  clouds       | 37
  tapestry     | 46
  brambles     | 40
}

// No two houses make the same lace, and each shout moves the patterns along.
pub fn lace_of(player: PlayerId, shout: Shout) -> Lace {
  match (seating.house_of(roster.class_of(player)) + shout.number()) % seating.house_count {
    0 => :snowflake
    1 => :dragons
    2 => :ferns
    3 => :tapestry
    4 => :brambles
    else => :clouds
  }
}

fn Lace.turns_back(self, player: PlayerId) -> Bool {
  (is_odd_year, is_odd_seat) = (seating.year_of(player) % 2 == 1, roster.seat_of(player) % 2 == 1)
  match self {
    :snowflake => is_odd_year
    :ferns => not is_odd_year
    :dragons => is_odd_seat
    :clouds => false
    :tapestry => true
    :brambles => is_odd_seat != is_odd_year
  }
}
