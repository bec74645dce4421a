// How a player picks two partners on hearing a rule. If everyone picked at random, every rule would
// make the same blur. So players pick from those who are older, in a way that suits the rule, and
// the shapes grow outward from the eldest.
import ./capes { Cape }
import ./lace
import ./partners { Partners }
import ./roster { PlayerId, dice }
import ./seating { Desk, FullYear }
import ./shouts { Shout }

pub fn pick(player: PlayerId, shout: Shout) -> Partners {
  claim result.player == player

  (first, second) = wanted_by(player, shout)
  Partners(player, first, second)
}

fn wanted_by(player: PlayerId, shout: Shout) -> (PlayerId, PlayerId) {
  if roster.seat_of(player) == 0 { return fellow_captains(player) }
  match shout.rule() {
    :wander => older_deskmates(player, shout)
    :midway => on_a_thread(player, shout)
    :hide => ahead_in_line(player, shout)
    :chase => either_side_ahead(player, shout)
    :triangle => ends_of_gap(player, shout)
  }
}

// Nobody is older than the captains, so they pick each other.
fn fellow_captains(captain: PlayerId) -> (PlayerId, PlayerId) {
  next = seating.next_in_house(roster.class_of(captain))
  (next, seating.next_in_house(next))
}

// ## Deskmates

// Players pick from the year above, and lean toward someone much older. That makes a few players
// popular, and the crowd ties itself in knots around them. Some shouts make tighter knots.
fn older_deskmates(player: PlayerId, shout: Shout) -> (PlayerId, PlayerId) {
  year = seating.year_of(player)
  if year == 0 {
    return (roster.class_of(player), seating.next_in_house(roster.class_of(player)))
  }

  own = seating.desk_of(player)
  idol = seating.desk_of(seating.nearest_in(max(year, 4) - 4, own))
  eighths = if year < 4 { i32(0) } else { i32(2 + shout.number() % 3) }
  desk = Desk {
    x: own.x + (idol.x - own.x) * eighths / 8,
    y: own.y + (idol.y - own.y) * eighths / 8,
  }

  luck = dice(player, shout.code)
  first = someone_near(desk, year - 1, luck)
  second = someone_near(desk, year - 1, dice(luck, 1))
  (first, if second != first { second } else { someone_near(desk, year - 1, dice(luck, 2)) })
}

fn someone_near(desk: Desk, year: FullYear, luck: u32) -> PlayerId {
  (across, down) = seating.spacing_in(year)
  x = desk.x +% (i32((luck & 0xffff) % (across * 2 + 1)) - i32(across))
  y = desk.y +% (i32((luck >> 16) % (down * 2 + 1)) - i32(down))
  seating.nearest_in(year, Desk { x, y })
}

// ## Threads

// The eldest in each class stand between older deskmates, and so each makes a thread of a web.
// Everyone else is dealt out among those threads, to fill the gaps along them.
pub const thread_count = 64 * roster.class_count

fn on_a_thread(player: PlayerId, shout: Shout) -> (PlayerId, PlayerId) {
  eldest = player % thread_count
  (start, end) = older_deskmates(eldest, shout)
  (before, after) = gap_filled_on(player / thread_count + 1)
  first = if before == 0 { start } else { eldest + (before - 1) * thread_count }
  second = if after == 0 { end } else { eldest + (after - 1) * thread_count }
  (first, second)
}

// ## Lines

// A class lines up behind its captain in rows of this many.
pub const line_width = 110

type Column = u32 where it < line_width

// A player hides behind someone in the row ahead. The form says whom they hide from: their
// partner's own partner, which twists the line into a rope, or anyone a few rows ahead, which fans
// it out into a stream.
fn ahead_in_line(player: PlayerId, shout: Shout) -> (PlayerId, PlayerId) {
  class = roster.class_of(player)
  first = one_row_ahead(player, shout.code)
  if first == class { return (first, seating.next_in_house(class)) }
  if shout.form() == 1 { return (first, one_row_ahead(first, shout.code)) }
  (first, upstream_of(player, shout.code))
}

// A line trails along its captain's loops. From much further ahead than this it would have doubled
// back, and left the player on the wrong side of their first partner.
const rows_upstream = 4

// Anyone in the row that's `rows_upstream` ahead, or the captain if there's no such row.
fn upstream_of(player: PlayerId, salt: u32) -> PlayerId {
  (class, seat) = (roster.class_of(player), roster.seat_of(player))
  if seat <= rows_upstream * line_width { return class }

  (row, column) = ((seat - 1) / line_width, dice(dice(player, salt), 1) % line_width)
  roster.player_in(class, 1 + (row - rows_upstream) * line_width + column)
}

// Each chaser follows the two who are ahead and to either side, which weaves the line into a sheet.
// How far to the side is a matter of luck at each shout, but they stay within their own tail.
fn either_side_ahead(player: PlayerId, shout: Shout) -> (PlayerId, PlayerId) {
  (class, seat) = (roster.class_of(player), roster.seat_of(player))
  if seat <= line_width { return (class, seating.next_in_house(class)) }

  column = (seat - 1) % line_width
  row_start = seat - column - line_width
  (first, last) = tail_around(column, capes.of(shout))
  reach = 1 + dice(player, shout.code) % 3
  (left, right) = (max(column, first + reach) - reach, min(column + reach, last))
  (roster.player_in(class, row_start + left), roster.player_in(class, row_start + right))
}

// The first and last columns of the tail that a column is in.
pub fn tail_around(column: Column, cape: Cape) -> (Column, Column) {
  width = line_width / cape.tails
  first = column - column % width
  (first, min(first + width, line_width) - 1)
}

// Someone in the row ahead, either straight ahead or one place to the side.
fn one_row_ahead(player: PlayerId, salt: u32) -> PlayerId {
  (class, seat) = (roster.class_of(player), roster.seat_of(player))
  if seat <= line_width { return class }

  (row, column) = ((seat - 1) / line_width, (seat - 1) % line_width)
  chosen = (column + line_width - 1 + dice(player, salt) % 3) % line_width
  roster.player_in(class, 1 + (row - 1) * line_width + chosen)
}

// ## Gaps

// A class makes a chain from its captain to the next in the house. Seat 1 fills the gap between
// them, seats 2 and 3 fill the two gaps that this leaves, and so on. A player stands to one side of
// their gap, and which side depends on which end they pick first.
fn ends_of_gap(player: PlayerId, shout: Shout) -> (PlayerId, PlayerId) {
  (class, seat) = (roster.class_of(player), roster.seat_of(player))
  (start_seat, end_seat) = gap_filled_on(seat)
  start = roster.player_in(class, start_seat)
  end = if end_seat == 0 { seating.next_in_house(class) } else { roster.player_in(class, end_seat) }
  if lace.of(player, shout).turns_back(player) { (end, start) } else { (start, end) }
}

// Turn 1 splits a chain in two, turns 2 and 3 split its halves, and so on. This gives the turns of
// those on each side of the gap that a turn fills, with 0 for an end of the whole chain.
fn gap_filled_on(turn: u32) -> (u32, u32) { (gap_end(turn, 1), gap_end(turn, 0)) }

// A turn's bits say which half was taken at each split, so an end of its gap is the last turn that
// split it to that side.
fn gap_end(turn: u32, side: u32) -> u32 {
  claim result <= turn / 2

  var rest = turn
  for _ in 0..13 {
    if rest % 2 != side { rest /= 2 }
  }

  rest / 2
}
