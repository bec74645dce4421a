// These give ribbons to players of the whole crowd, on the CPU. The referee judges each gift and
// every step.
import random
import shading { Vec2, vec2 }
import ../roster { PlayerId }
import ../shouts { Rule }
import ./playing { front_rows, one_of, place_of }
import ./referee { Referee }

// It's this player, unless someone older stands on the very same spot.
fn pick(player: Int, edit game: Referee) -> u32 {
  game.world.pick(place_of(player, game.world), 0.0001)
  game.world.spotlight.picked() else panic("nobody")
}

// Which ribbon is nearest to a player, whatever lines there are.
fn nearest_ribbon(player: Int, game: Referee) -> Int {
  var nearest = 0
  for ribbon, holder in game.holders {
    if game.meters_between(player, holder) < game.meters_between(player, game.holders[nearest]) {
      nearest = ribbon
    }
  }

  nearest
}

test "in the cloud, a player is given the nearest ribbon and keeps it, and a second gift is nothing" {
  set_time_limit(10m)
  var game = Referee(), expected = copy game.holders
  picked = pick(146, edit game)
  game.watch(320ms)
  expected[nearest_ribbon(picked, game)] = picked
  expect game.give_ribbon() is not none and game.holders == expected

  game.watch(10s)
  expect game.give_ribbon() is none and game.holders == expected
}

test "anyone in the cloud who has no ribbon is given the nearest" (player: PlayerId) {
  set_time_limit(10m)
  var game = Referee()
  picked = pick(player, edit game)
  expected = if game.holders.has(picked) { none } else { some(nearest_ribbon(picked, game)) }
  expect game.give_ribbon() == expected
}

test "with nobody picked, nobody is given a ribbon" {
  var game = Referee()
  expect game.give_ribbon() is none

  _ = pick(146, edit game)
  game.world.pick_nobody()
  expect game.give_ribbon() is none
}

fn start_chase(time: Duration) -> Referee {
  var game = Referee()
  game.shout(:chase, Vec2.zero())
  game.watch(time)
  game
}

// How many of a house's front rows are within 40 meters of a place, in a hundred.
fn percent_of_front_rows_near(at: Vec2, house: Int, game: Referee) -> Int {
  players = front_rows(house)
  players.count(k => (place_of(k, game.world) - at).length() < 40) * 100 / players.size
}

test "a chaser who's given a ribbon and held in a corner draws its front rows, who snatch it" {
  set_time_limit(10m)
  var game = start_chase(20s)
  picked = pick(50_000, edit game)
  expect game.world.crowd.minds.items()[picked].shout.rule() == :chase
  gift = game.give_ribbon() else panic("no gift")

  corner = vec2(-165, -105)
  game.world.lead_to(corner)
  game.watch(3s)
  expect game.holders[gift] == picked and percent_of_front_rows_near(corner, gift, game) == 0

  // The referee sees that the snatch is counted.
  for _ in 0..53 {
    if game.holders[gift] == picked { game.watch(320ms) }
  }

  expect not game.holders.has(picked) and percent_of_front_rows_near(corner, gift, game) > 90
}

test "a gift is passed on in its holder's head start, and the next holder has their own" {
  set_time_limit(10m)
  var game = start_chase(8s)
  first = pick(50_000, edit game)
  gift = game.give_ribbon() else panic("no gift")
  game.watch(1s)
  expect game.holders[gift] == first

  beside = List
    .filled_by(50_000, k => k + 1000)
    .first_where(k => not game.holders.has(u32(k)) and nearest_ribbon(k, game) == gift)
  second = pick(beside else panic("nobody's near"), edit game)
  expect game.world.crowd.minds.items()[second].shout.rule() == :chase
  expect game.give_ribbon() == some(gift)

  game.watch(3s)
  expect game.holders[gift] == second
}

// The line runs between the player and the holder who's nearest to them.
test "a nearer ribbon across a line is passed over for one in the player's court" {
  var game = Referee()
  picked = pick(146, edit game)
  nearest = nearest_ribbon(picked, game)
  (at, holder_at) = (place_of(picked, game.world), place_of(game.holders[nearest], game.world))
  middle = at.mix(holder_at, 0.5)
  game.draw(middle, middle + (holder_at - at).perpendicular())
  expect game.give_ribbon() is some(gift) and gift != nearest
}

test "a player whose court has no ribbon is given none, until the line is rubbed out" {
  var game = Referee()
  game.draw(vec2(-110, -105), vec2(-110, 105))
  game.world.pick(vec2(-165, 0), 1)
  expect game.give_ribbon() is none

  game.rub_out(0)
  expect game.give_ribbon() is not none
}

// Some picks are of a holder, and some gifts come in the same step as a pick, a line or another
// gift.
test "no ribbon is copied, lost or taken across a line, whatever is given, drawn and shouted" {
  set_time_limit(20m)
  var game = start_chase(3s), luck = random.new(each(1, 2)), gifts = 0
  for _ in 0..60 {
    (anyone, count) = (luck.below(100_000), game.world.courts.lines.all.size)
    match luck.below(8) {
      0 if count > 0 => game.rub_out(luck.below(count))
      1 | 2 if count < 3 => {
        (spot, way) = (place_of(anyone, game.world), shading.direction(F32(luck.float() * 7)))
        _ = game.draw(spot, spot + way * 40) catch :too_close {}
      }
      3 => game.shout_beside(anyone, Rule.all[luck.below(5)])
      4 | 5 => game.shout_beside(anyone, :chase)
      else => {}
    }

    _ = pick(if luck.below(5) == 0 { game.holders[luck.below(6)] } else { anyone }, edit game)
    if game.give_ribbon() is not none { gifts += 1 }
    game.watch(one_of([0ms, 0ms, 32ms, 200ms, 2s], edit luck))
  }

  expect 20 < gifts < 55 and game.handovers > 3
}
