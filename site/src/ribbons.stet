// Who holds the ribbons. Other modules can only move one by `hand_over`.
import ./roster { PlayerId }

pub const ribbon_count = 6

pub type RibbonId = Int where 0 <= it < ribbon_count

// Each ribbon has one holder, and nobody has two.
pub type Ribbons { pub readonly holders: [PlayerId; ribbon_count] }
  claim every later in 0..ribbon_count {
    every earlier in 0..later { @holders[earlier] != @holders[later] }
  }

// They start with a captain from each house.
pub fn Ribbons.new() -> Ribbons { Ribbons { holders: [7, 2, 10, 13, 21, 16] } }

pub fn Ribbons.is_holding(self, player: PlayerId) -> Bool {
  claim result == @holders.has(player)

  @held_by(player) is not none
}

pub fn Ribbons.held_by(self, player: PlayerId) -> RibbonId? {
  claim if result is some(ribbon) { @holders[ribbon] == player } else { not @holders.has(player) }

  for ribbon in 0..ribbon_count {
    if @holders[ribbon] == player { return ribbon }
  }

  none
}

// Returns false, and changes nothing, if the taker already has a ribbon.
pub fn Ribbons.hand_over(edit self, ribbon: RibbonId, taker: PlayerId) -> Bool {
  spec giver = old @holders[ribbon]
  claim result == not (old @holders).has(taker)
  claim if result { @holders[ribbon] == taker } else { self == old self }
  claim every other in 0..ribbon_count {
    other == ribbon or @holders[other] == (old @holders)[other]
  }

  // The ribbon isn't copied, since the giver is left with nothing. And nobody else loses theirs.
  claim if result { not @holders.has(giver) }
  claim every holder in old @holders { holder == giver or @holders.has(holder) }

  if @is_holding(taker) { return false }
  @holders[ribbon] = taker
  true
}
