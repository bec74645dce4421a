// For Hide and Chase, a class forms up in rows behind its captain.
import ./roster { PlayerId }

pub const width = 110

pub type Column = u32 where it < width

// The captain has seat 0, so the rows begin at the next.
const first_seat = 1

// How many of the class come before a player, in the rows. The captain counts as the first of them.
fn place_of(player: PlayerId) -> u32 { max(roster.seat_of(player), first_seat) - first_seat }

// The front row is 0.
pub fn row_of(player: PlayerId) -> u32 { place_of(player) / width }

pub fn column_of(player: PlayerId) -> Column { place_of(player) % width }

// The captain is in front too.
pub fn is_in_front(player: PlayerId) -> Bool { row_of(player) == 0 }

// Whoever is in this column, `count` rows ahead of a player. It's the captain if there's no such
// row.
pub fn ahead_of(player: PlayerId, count: u32, column: Column) -> PlayerId {
  require count >= 1

  (class, row) = (roster.class_of(player), row_of(player))
  if row < count { return class }
  roster.player_in(class, first_seat + (row - count) * width + column)
}
