// How a player chooses two partners on hearing a rule. If everyone chose at random, every rule
// would make the same blur. So players choose from those who are older, in a way that suits the
// rule, and the shapes grow outward from the eldest.
import ./capes
import ./hiding
import ./lace
import ./partners { Partners }
import ./roster { PlayerId, dice }
import ./rows
import ./seating { Desk, FullYear }
import ./shouts { Shout }

pub fn partners_of(player: PlayerId, shout: Shout) -> Partners {
  claim result.player == player

  (first, second) = wanted_by(player, shout)
  Partners(player, first, second)
}

fn wanted_by(player: PlayerId, shout: Shout) -> (PlayerId, PlayerId) {
  if roster.seat_of(player) == 0 { return fellow_captains(player) }
  match shout.rule() {
    :wander => older_deskmates(player, shout)
    :midway => on_a_thread(player, shout)
    :hide => one_behind_another(player, shout)
    :chase => either_side_ahead(player, shout)
    :triangle => ends_of_gap(player, shout)
  }
}

// Nobody is older than the captains, so they choose each other.
fn fellow_captains(captain: PlayerId) -> (PlayerId, PlayerId) {
  next = seating.next_in_house(roster.class_of(captain))
  (next, seating.next_in_house(next))
}

// Those who come straight after their own captain take that one and the next.
fn two_captains(player: PlayerId) -> (PlayerId, PlayerId) {
  class = roster.class_of(player)
  (class, seating.next_in_house(class))
}

// ## Deskmates

// Players choose from the year above, and lean toward someone much older. That makes a few players
// popular, and the crowd ties itself in knots around them. Some shouts make tighter knots.
fn older_deskmates(player: PlayerId, shout: Shout) -> (PlayerId, PlayerId) {
  year = seating.year_of(player)
  if year == 0 { return two_captains(player) }

  own = seating.desk_of(player)
  idol = seating.desk_of(seating.nearest_in(max(year, 4) - 4, own))
  eighths = if year < 4 { i32(0) } else { i32(2 + shout.number() % 3) }
  desk = Desk {
    x: own.x + (idol.x - own.x) * eighths / 8,
    y: own.y + (idol.y - own.y) * eighths / 8,
  }

  luck = dice(player, shout.code)
  first = someone_near(desk, year - 1, luck)
  second = someone_near(desk, year - 1, dice(luck, 1))
  (first, if second != first { second } else { someone_near(desk, year - 1, dice(luck, 2)) })
}

fn someone_near(desk: Desk, year: FullYear, luck: u32) -> PlayerId {
  (across, down) = seating.spacing_in(year)
  x = desk.x +% (i32((luck & 0xffff) % (across * 2 + 1)) - i32(across))
  y = desk.y +% (i32((luck >> 16) % (down * 2 + 1)) - i32(down))
  seating.nearest_in(year, Desk { x, y })
}

// ## Threads

// The eldest in each class stand between older deskmates, and so each makes a thread of a web.
// Everyone else is dealt out among those threads, to fill the gaps along them.
pub const thread_count = 64 * roster.class_count

fn on_a_thread(player: PlayerId, shout: Shout) -> (PlayerId, PlayerId) {
  eldest = player % thread_count
  (start, end) = older_deskmates(eldest, shout)
  (before, after) = gap_filled_on(player / thread_count + 1)
  first = if before == 0 { start } else { eldest + (before - 1) * thread_count }
  second = if after == 0 { end } else { eldest + (after - 1) * thread_count }
  (first, second)
}

// ## Rows

// A player hides behind someone in the row ahead, and the form says whom they hide from.
fn one_behind_another(player: PlayerId, shout: Shout) -> (PlayerId, PlayerId) {
  if rows.is_in_front(player) { return two_captains(player) }

  first = one_row_ahead(player, shout.code)
  match hiding.of(shout) {
    :ropes => (first, one_row_ahead(first, shout.code))
    :streams => (first, upstream_of(player, shout.code))
  }
}

// Someone in the row ahead, either straight ahead or one place to the side. The rows wrap round.
fn one_row_ahead(player: PlayerId, salt: u32) -> PlayerId {
  to_the_left = rows.column_of(player) + rows.width - 1
  rows.ahead_of(player, 1, (to_the_left + dice(player, salt) % 3) % rows.width)
}

// A class trails along its captain's loops. From much further ahead than this it would have doubled
// back, and left the player on the wrong side of their first partner.
const rows_upstream = 4

fn upstream_of(player: PlayerId, salt: u32) -> PlayerId {
  rows.ahead_of(player, rows_upstream, dice(dice(player, salt), 1) % rows.width)
}

// Each chaser follows the two who are ahead and to either side, which weaves the rows into a sheet.
// How far to the side is a matter of luck at each shout, but they stay within their own tail.
fn either_side_ahead(player: PlayerId, shout: Shout) -> (PlayerId, PlayerId) {
  if rows.is_in_front(player) { return two_captains(player) }

  column = rows.column_of(player)
  (first, last) = capes.of(shout).tail_around(column)
  reach = 1 + dice(player, shout.code) % 3
  (left, right) = (max(column, first + reach) - reach, min(column + reach, last))
  (rows.ahead_of(player, 1, left), rows.ahead_of(player, 1, right))
}

// ## Gaps

// A class makes a chain from its captain to the next in the house. Seat 1 fills the gap between
// them, seats 2 and 3 fill the two gaps that this leaves, and so on. A player stands to one side of
// their gap, and which side depends on which end they choose first.
fn ends_of_gap(player: PlayerId, shout: Shout) -> (PlayerId, PlayerId) {
  (class, seat) = (roster.class_of(player), roster.seat_of(player))
  (start_seat, end_seat) = gap_filled_on(seat)
  start = roster.player_in(class, start_seat)
  end = if end_seat == 0 { seating.next_in_house(class) } else { roster.player_in(class, end_seat) }
  if lace.of(player, shout).turns_back(player) { (end, start) } else { (start, end) }
}

// Turn 1 splits a chain in two, turns 2 and 3 split its halves, and so on. This gives the turns of
// those on each side of the gap that a turn fills, with 0 for an end of the whole chain.
fn gap_filled_on(turn: u32) -> (u32, u32) { (gap_end(turn, 1), gap_end(turn, 0)) }

// A turn's bits say which half was taken at each split, so an end of its gap is the last turn that
// split it to that side.
fn gap_end(turn: u32, side: u32) -> u32 {
  claim result <= turn / 2

  var rest = turn
  for _ in 0..13 {
    if rest % 2 != side { rest /= 2 }
  }

  rest / 2
}
