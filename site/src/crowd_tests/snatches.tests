// How ribbons change hands in a Chase, in the whole crowd. Gifts are in gifts.tests.
import random
import shading { Vec2 }
import ../shouts { Rule }
import ../world { World }
import ./playing { holders_in, one_of, place_of, play, shout_to_all }
import ./referee { Referee }

test "in a chase, ribbons go only to chasers who can reach them, and there are always six" {
  set_time_limit(5m)
  var world = World(), moves = 0
  world.shout(:chase, Vec2.zero())
  for _ in 0..400 {
    (before, bodies) = (world.crowd.chase.read()[0].ribbons.holders, world.crowd.bodies.read())
    world.advance(0.033)
    after = world.crowd.chase.read()[0].ribbons.holders
    expect Set.of(after).size == 6
    for ribbon, taker in after {
      if taker == before[ribbon] { continue }
      expect (bodies[taker].at - bodies[before[ribbon]].at).length() < 2.6
      expect world.crowd.minds.items()[taker].shout.rule() == :chase
      moves += 1
    }
  }

  // Each ribbon has a head start of three seconds, so it can't move more than four times.
  expect 10 <= moves <= 24
}

test "nobody takes a ribbon unless they've been told to chase" {
  set_time_limit(5m)
  var world = World()
  play(edit world, 4)
  expect world.crowd.chase.read()[0].handovers == 0
}

test "a new game's first Chase always has the same snatches" {
  set_time_limit(5m)
  var world = World()
  world.shout(:chase, Vec2.zero())
  play(edit world, 12)
  expect world.crowd.chase.read()[0].handovers == 11
  expect holders_in(world).map(holder => holder + 1)
    == [26_413, 71_929, 88_331, 66_312, 96_355, 33_870]
}

test "ribbons stay where they are when another rule ends a chase, and the next goes on from there" {
  set_time_limit(10m)
  var game = Referee()
  first_holders = copy game.holders
  game.shout_beside(50_000, :chase)
  game.watch(7s)  // The last holder hears after about two seconds.
  expect game.holders.count(holder => not first_holders.has(holder)) >= 4

  game.shout_beside(50_000, each(Rule.wander, Rule.hide, Rule.midway, Rule.triangle))
  game.watch_until_all_have_heard()
  (holders, handovers) = (copy game.holders, game.handovers)
  game.watch(3.5s)  // Every head start runs out in this time.
  expect game.holders == holders

  game.shout_beside(holders[0], :chase)
  game.watch(3s)
  expect game.handovers == handovers

  game.watch(2s)
  expect game.handovers > handovers
}

// ## The head start

// Shouts Chase where the first holder stands, and plays until each has followed it for three
// seconds.
fn expect_head_starts(edit world: World) {
  holders = holders_in(world)
  world.shout(:chase, place_of(holders[0], world))
  var chased_ms = List.filled(6, 0)
  for _ in 0..1000 {
    world.advance(0.025)
    for ribbon, holder in holders {
      if chased_ms[ribbon] > 3000 { continue }
      expect holders_in(world)[ribbon] == holder
      if world.crowd.minds.items()[holder].shout.rule() == :chase { chased_ms[ribbon] += 25 }
    }

    if chased_ms.all(ms => ms > 3000) { return }
  }

  panic("a holder never heard")
}

test "after Midway, each holder has their ribbon for three seconds of a Chase, and then it goes" {
  set_time_limit(10m)
  var world = World()
  shout_to_all(edit world, :midway)
  expect_head_starts(edit world)
  play(edit world, 5)
  expect world.crowd.chase.read()[0].handovers > 0
}

test "those who held the ribbons through a Hide keep them for three seconds of the next Chase" {
  set_time_limit(10m)
  var world = World()
  shout_to_all(edit world, :chase)
  shout_to_all(edit world, :hide)
  expect_head_starts(edit world)
}

// Someone who has just snatched a ribbon runs at up to 34 meters a second, and a tired holder at 9.
test "each holder sprints off on hearing a Chase, however long they've had the ribbon" {
  set_time_limit(10m)
  var world = World(), fastest = List.filled(6, F32(0))
  shout_to_all(edit world, :midway)
  holders = holders_in(world)
  world.shout(:chase, place_of(holders[0], world))
  for _ in 0..150 {
    play(edit world, 0.1)
    for ribbon, holder in holders {
      if holders_in(world)[ribbon] != holder { continue }
      if world.crowd.minds.items()[holder].shout.rule() != :chase { continue }
      fastest[ribbon] = max(fastest[ribbon], world.crowd.bodies.items()[holder].velocity.length())
    }
  }

  for speed in fastest { expect 25 < speed <= 34 }
}

test "a Chase that's shouted every two seconds gives no new start, so ribbons are still snatched" {
  set_time_limit(10m)
  var world = World(), holders = List<u32>()
  for second in 0..30 {
    if second % 2 == 0 { world.shout(:chase, place_of(holders_in(world)[0], world)) }

    play(edit world, 1)
    if second >= 15 { holders.push(holders_in(world)[0]) }
  }

  // Whoever had this ribbon heard every shout.
  expect Set.of(holders).size > 1
}

// The referee judges each handover. Holders hear another rule while chasers are upon them, come
// back to Chase after a moment or a while, and hear Chase when they're already chasing.
test "no ribbon is snatched in its holder's head start, however Chases and other rules alternate" {
  set_time_limit(20m)
  var game = Referee(), luck = random.new(each(1, 2))
  for _ in 0..30 {
    rule = if luck.below(3) > 0 { Rule.chase } else { Rule.all[luck.below(5)] }
    game.shout_beside(game.holders[luck.below(6)], rule)
    game.watch(one_of([32ms, 200ms, 1s, 3s, 4s], edit luck))
  }

  expect game.handovers > 12
}
