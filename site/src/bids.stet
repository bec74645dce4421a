// How the GPU finds one player among the whole crowd. Each makes a bid, and a `scatter` keeps the
// lowest. It can only compare words, so a bid is a score in the high bits of one, and in the low
// bits a turn, which settles ties and says who won. The bidders share out the turns as they like.
import ./roster { player_count }

// A turn takes 17 bits, since 2^17 is the first power of two that's above 100,000.
const bids_per_score = 1 << 17

pub type Turn = u32 where it < player_count

// A score has the other 15 bits.
pub type Score = u32 where it < 1 << 15

// What's left if nobody bids. Its low bits make 131,071, which is nobody's turn, so it has no
// winner and is above every real bid.
pub const no_bid: u32 = 0xffff_ffff

pub fn of(score: Score, turn: Turn) -> u32 {
  claim result < no_bid and turn_of(result) == some(turn)

  score * bids_per_score + turn
}

pub fn turn_of(bid: u32) -> Turn? {
  claim if bid == no_bid { result is none }

  Turn.of(bid % bids_per_score)
}

pub proof fn the_lower_score_wins_and_then_the_earlier_turn(
  a: Score,
  b: Score,
  a_turn: Turn,
  b_turn: Turn,
) {
  claim (of(a, a_turn) < of(b, b_turn)) == (a < b or (a == b and a_turn < b_turn))
}
