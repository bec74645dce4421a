// Who the players are. They're numbered from the eldest to the youngest, and dealt out into classes
// like cards, so every class has players of every age. Seat 0 in a class is its captain.

pub const player_count = 100_000
pub const class_count = 24

// The last few players don't go all the way round the classes, so they aren't counted here.
pub const seat_count = player_count / class_count

pub type PlayerId = u32 where it < player_count
pub type Class = u32 where it < class_count
pub type Seat = u32 where it < seat_count

pub fn class_of(player: PlayerId) -> Class { player % class_count }

pub fn seat_of(player: PlayerId) -> u32 { player / class_count }

pub fn player_in(class: Class, seat: Seat) -> PlayerId {
  claim class_of(result) == class and seat_of(result) == seat

  seat * class_count + class
}

// The next player on the roster, which wraps round at the end.
pub fn after(player: PlayerId) -> PlayerId { (player + 1) % player_count }

// A number that looks random, and is always the same for the same arguments.
pub fn dice(seed: u32, salt: u32) -> u32 {
  var bits = (seed *% 0x9e3779b1) ^ (salt *% 0x85ebca6b)
  bits = (bits ^ (bits >> 16)) *% 0x7feb352d
  bits = (bits ^ (bits >> 15)) *% 0x846ca68b
  bits ^ (bits >> 16)
}
