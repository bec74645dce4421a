// What the tests of the whole crowd share. They run it on the CPU, and open no page.
import random
import shading { Vec2 }
import ../partners { Partners }
import ../roster
import ../seating
import ../shouts { Rule }
import ../world { World }
import ./referee { latest_shout }

pub fn play(edit world: World, seconds: F64) {
  for _ in 0..(seconds * 10).round().to_int_clamped(0, 1000) { world.advance(0.1) }
}

// Shouts from the middle at first, and later from where a player stands. It waits ten seconds, or
// longer if someone still hasn't heard.
pub fn shout_to_all(edit world: World, rule: Rule) {
  holders = world.crowd.chase.read()[0].ribbons.holders
  is_first = world.latest == shouts.silence
  world.shout(rule, if is_first { Vec2.zero() } else { place_of(50_000, world) })
  expect world.crowd.chase.read()[0].ribbons.holders == holders

  play(edit world, 10)
  for _ in 0..20 {
    if world.crowd.minds.items().all(mind => mind.shout == latest_shout(world)) { return }
    play(edit world, 1)
  }

  panic("someone never heard")
}

pub fn place_of(player: Int, world: World) -> Vec2 { world.crowd.bodies.items()[player].at }

pub fn followers(world: World, rule: Rule) -> Int {
  world.crowd.minds.items().count(mind => mind.shout.rule() == rule)
}

pub fn holders_in(world: World) -> List<u32> {
  world.crowd.chase.read()[0].ribbons.holders.map(holder => u32(holder))
}

pub fn pairs_in(world: World) -> List<Partners> {
  world.crowd.minds.items().map(mind => mind.partners)
}

// The captain and the next 110 seats, in each of a house's classes. It's written out here, and not
// taken from rows.stet, which it checks.
pub fn front_rows(house: Int) -> List<Int> {
  List.filled_by(111 * 24, k => k).filter(k => seating.house_of(roster.class_of(u32(k))) == house)
}

pub fn one_of(times: [Duration], edit luck: random.Rng) -> Duration {
  times[luck.below(times.size)]
}

// How many times the view is zoomed in by two. Five is the closest.
pub type Doublings = Int where 0 <= it <= 5
