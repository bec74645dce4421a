// A player's two partners.
import ./roster { PlayerId }

// Nobody chooses the same partner twice, and nobody chooses themselves. Other modules can only get
// a Partners from `Partners.new`.
pub type Partners {
  pub readonly player: PlayerId,
  pub readonly first: PlayerId,
  pub readonly second: PlayerId,
}
  claim @first != @second
  claim @first != @player and @second != @player

// A player who can't have the partner that they want takes the next one on the roster.
pub fn Partners.new(player: PlayerId, wanted_first: PlayerId, wanted_second: PlayerId) -> Partners {
  claim result.player == player
  claim if wanted_first != player { result.first == wanted_first }
  claim if wanted_second != player and wanted_second != result.first {
    result.second == wanted_second
  }

  first = if wanted_first == player { roster.after(player) } else { wanted_first }
  var second = wanted_second
  if second == player or second == first { second = roster.after(second) }
  if second == player or second == first { second = roster.after(second) }
  Partners { player, first, second }
}
