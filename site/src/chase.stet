// The game of tag that the ribbons are passed along by, and the teacher's gifts of them.
import gpu
import ./bids { no_bid }
import ./bodies { Body }
import ./lines { Court }
import ./minds { Mind }
import ./ribbons { RibbonId, Ribbons, ribbon_count }
import ./roster { PlayerId, player_count }
import ./spotlight { Spotlight }

pub const reach_meters: F32 = 2.6

// A holder has this long to get away, on getting a ribbon and on changing to Chase.
const head_start_ms = 3000
const longest_hold_ms = 60_000

type HoldTime = u32 where it <= longest_hold_ms

// It's all whole numbers, so that the ribbons' rules are proved on any GPU. `handovers` counts the
// snatches, and leaves out gifts.
pub data Chase { ribbons: Ribbons, held_ms: [HoldTime; ribbon_count], handovers: u32 }

pub fn Chase.new() -> Chase {
  Chase { ribbons: Ribbons(), held_ms: [0; ribbon_count], handovers: 0 }
}

pub fn Chase.held_seconds(self, ribbon: RibbonId) -> F32 { F32(@held_ms[ribbon]) / 1000 }

// The ribbon that a house's front rows run at, in this court. It's the next one along that's there,
// so they all agree, and don't waver as the holders run.
pub fn Chase.quarry(self, house: RibbonId, court: Court, courts: [Court]) -> RibbonId {
  require courts.size == player_count
  spec has_one = any holder in @ribbons.holders { courts[holder] == court }
  claim if has_one { courts[@ribbons.holders[result]] == court } else { result == house }
  claim if courts[@ribbons.holders[house]] == court { result == house }

  for turn in 0..ribbon_count {
    ribbon = (house + turn) % ribbon_count
    if courts[@ribbons.holders[ribbon]] == court { return ribbon }
  }

  house
}

// How many ribbons have another holder than they had.
pub spec fn Chase.moves_since(self, before: Chase) -> Int {
  range_list(0, ribbon_count).count(k => @ribbons.holders[k] != before.ribbons.holders[k])
}

// The count wraps round.
pub spec fn Chase.handovers_since(self, before: Chase) -> Int { @handovers -% before.handovers }

// Whether a holder is following Chase, and three seconds before this step of `ms` began was already
// following it and had the ribbon.
spec fn has_had_start(holder: Mind, held_ms: u32, ms: u8) -> Bool {
  holder.shout.rule() == :chase and holder.rule_age_ms - ms > 3000 and held_ms > 3000
}

// Thousands of players may grab at a ribbon in the same step. The luckiest gets it, and on a tie
// the youngest.
fn bid_of(player: PlayerId, step: u32) -> u32 {
  claim result != no_bid and bidder(result) == some(player)

  bids.of(999 - roster.dice(player, step) % 1000, from_youngest(player))
}

fn bidder(bid: u32) -> PlayerId? { bids.turn_of(bid).map(from_youngest) }

// Counts along the roster from its other end.
fn from_youngest(place: PlayerId) -> PlayerId { player_count - 1 - place }

// `chase` has just one item, so a single thread moves all of the ribbons, one after another.
pub fn play(
  edit chase: gpu.Buffer<Chase>,
  minds: gpu.Buffer<Mind>,
  bodies: gpu.Buffer<Body>,
  courts: gpu.Buffer<Court>,
  step: u32,
  ms: u8,
) {
  require chase.size == 1 and minds.size == player_count and bodies.size == player_count
  require courts.size == player_count
  spec before = (old chase).items()[0]
  claim chase.items()[0].handovers_since(before) == chase.items()[0].moves_since(before)
  claim every ribbon, holder in before.ribbons.holders {
    chase.items()[0].ribbons.holders[ribbon] == holder
      or has_had_start(minds.items()[holder], before.held_ms[ribbon], ms)
  }

  claim every ribbon, holder in before.ribbons.holders {
    courts.items()[chase.items()[0].ribbons.holders[ribbon]] == courts.items()[holder]
  }

  is_fair =
    gpu.Buffer.filled_by(ribbon_count, k => chase.items()[0].is_fair_game(k, minds.items(), ms))
  var best_bids = gpu.Buffer.filled(ribbon_count, no_bid)
  best_bids.scatter(
    player_count,
    (a, b) => min(a, b),
    k => {
      if minds.items()[k].shout.rule() != :chase { return none }
      ribbon = try chase.items()[0]
        .within_reach(PlayerId(k), bodies.items(), courts.items(), is_fair.items())
      (ribbon, bid_of(PlayerId(k), step))
    },
  )

  chase.each(
    (_, edit state) => state.settle_all(best_bids.items(), courts.items(), is_fair.items(), ms)
  )
}

// The head start has to be over as the step begins, and the minds have aged by its `ms` since.
fn Chase.is_fair_game(self, ribbon: RibbonId, minds: [Mind], ms: u8) -> Bool {
  require minds.size == player_count

  holder = minds[@ribbons.holders[ribbon]]
  holder.shout.rule() == :chase
    and holder.rule_age_ms > head_start_ms + u32(ms)
    and @held_ms[ribbon] > head_start_ms
}

fn Chase.within_reach(
  self,
  player: PlayerId,
  bodies: [Body],
  courts: [Court],
  is_fair: [Bool],
) -> RibbonId? {
  require bodies.size == player_count
    and courts.size == player_count
    and is_fair.size == ribbon_count

  if @ribbons.is_holding(player) { return none }
  for ribbon in 0..ribbon_count {
    holder = @ribbons.holders[ribbon]
    distance = (bodies[holder].at - bodies[player].at).length()
    if distance < reach_meters and is_fair[ribbon] and courts[holder] == courts[player] {
      return ribbon
    }
  }

  none
}

fn Chase.settle_all(edit self, best_bids: [u32], courts: [Court], is_fair: [Bool], ms: u8) {
  require best_bids.size == ribbon_count
    and courts.size == player_count
    and is_fair.size == ribbon_count
  claim @handovers_since(old self) == @moves_since(old self)
  claim every k, holder in old @ribbons.holders {
    if @ribbons.holders[k] == holder {
      @held_ms[k] == min((old @held_ms)[k] + ms, longest_hold_ms)
    } else {
      is_fair[k] and @held_ms[k] == 0 and courts[@ribbons.holders[k]] == courts[holder]
    }
  }

  for ribbon in 0..ribbon_count {
    invariant @handovers_since(old self) == @moves_since(old self)

    // A ribbon whose turn hasn't come is where it was, so each moves at most once.
    invariant every k in ribbon..ribbon_count { @ribbons.holders[k] == (old @ribbons).holders[k] }

    // A proof can't see the bids, so the head start and the lines are kept here too.
    winner = bidder(best_bids[ribbon])
    is_allowed = is_fair[ribbon]
      and winner is some(taker)
      and courts[taker] == courts[@ribbons.holders[ribbon]]
    @settle(ribbon, if is_allowed { winner } else { none }, ms)
  }
}

fn Chase.settle(edit self, ribbon: RibbonId, winner: PlayerId?, ms: u8) {
  @held_ms[ribbon] = min(@held_ms[ribbon] + ms, longest_hold_ms)
  taker = winner else return
  if not @ribbons.hand_over(ribbon, taker) { return }
  @held_ms[ribbon] = 0
  @handovers = @handovers +% 1
}

// ## Gifts

// Whether a player has a ribbon, or could be given one, or is cut off from them all by lines.
pub type Prospect = holding | eligible | cut_off

pub fn Chase.prospect_of(self, player: PlayerId, courts: [Court]) -> Prospect {
  require courts.size == player_count
  claim (result == :holding) == @ribbons.holders.has(player)
  claim (result == :cut_off)
    == every holder in @ribbons.holders { courts[holder] != courts[player] }

  if @ribbons.is_holding(player) { return :holding }
  for holder in @ribbons.holders {
    if courts[holder] == courts[player] { return :eligible }
  }

  :cut_off
}

// Gives the picked player a ribbon. Its distance is a matter of floats, so that's measured apart
// from the proved change of hands.
pub fn give(
  edit chase: gpu.Buffer<Chase>,
  light: Spotlight,
  bodies: gpu.Buffer<Body>,
  courts: gpu.Buffer<Court>,
) {
  require chase.size == 1 and bodies.size == player_count and courts.size == player_count

  distances = gpu.Buffer.filled_by(ribbon_count, ribbon => {
    taker = light.picked() else return 0
    microns_between(bodies.items()[taker], bodies.items()[chase.items()[0].ribbons.holders[ribbon]])
  })

  chase.each((_, edit state) => {
    if light.picked() is some(taker) { state.give(taker, distances.items(), courts.items()) }
  })
}

// No two players are as much as 400 meters apart.
fn microns_between(one: Body, other: Body) -> u32 {
  u32(((one.at - other.at).length() * 1_000_000).to_int_clamped(0, 1_000_000_000))
}

// It's the nearest ribbon in the taker's court, since none may cross a line.
fn Chase.give(edit self, taker: PlayerId, distances: [u32], courts: [Court]) {
  require distances.size == ribbon_count and courts.size == player_count
  spec before = old @ribbons.holders
  claim @handovers == old @handovers
  claim @ribbons.holders.has(taker) == any holder in before { courts[holder] == courts[taker] }
  claim every ribbon, giver in before {
    if @ribbons.holders[ribbon] == giver {
      @held_ms[ribbon] == (old @held_ms)[ribbon]
    } else {
      @ribbons.holders[ribbon] == taker
        and not before.has(taker)
        and @held_ms[ribbon] == 0
        and courts[giver] == courts[taker]
        and every other, holder in before {
          courts[holder] != courts[taker] or distances[ribbon] <= distances[other]
        }
    }
  }

  var nearest: RibbonId? = none
  for ribbon in 0..ribbon_count {
    if courts[@ribbons.holders[ribbon]] != courts[taker] { continue }
    if nearest is some(best) and distances[best] <= distances[ribbon] { continue }
    nearest = ribbon
  }

  if nearest is some(gift) and @ribbons.hand_over(gift, taker) { @held_ms[gift] = 0 }
}
