// These run the whole crowd on the CPU.
import shading { vec2 }

fn play(edit world: World, seconds: F64) {
  for _ in 0..(seconds * 10).round().to_int_clamped(0, 1000) { world.advance(0.1) }
}

fn followers(world: World, rule: Rule) -> Int {
  world.crowd.minds.items().count(mind => mind.shout.rule() == rule)
}

// How far from `at` the furthest follower of a rule is.
fn spread(world: World, rule: Rule, at: Vec2) -> F32 {
  var furthest: F32 = 0
  for k, mind in world.crowd.minds.items() {
    distance = (world.crowd.bodies.items()[k].at - at).length()
    if mind.shout.rule() == rule { furthest = max(furthest, distance) }
  }

  furthest
}

test "a shout spreads outward from the teacher, until everyone has heard" {
  set_time_limit(5m)
  var world = World()
  world.shout(:midway, vec2(-60, 0))
  play(edit world, 0.3)
  expect followers(world, :midway) > 300 and spread(world, :midway, vec2(-60, 0)) < 20

  play(edit world, 1.7)
  expect 50 < spread(world, :midway, vec2(-60, 0)) < 110

  play(edit world, 7)
  expect followers(world, :midway) == 100_000
}

test "a newer shout overrides an older one that's still spreading" {
  set_time_limit(5m)
  var world = World()
  world.shout(:midway, vec2(-60, 0))
  play(edit world, 1)
  world.shout(:hide, vec2(60, 0))
  play(edit world, 1)
  expect followers(world, :midway) > 10_000 and followers(world, :hide) > 3000

  play(edit world, 8)
  expect followers(world, :hide) == 100_000
}

test "a shout that nobody is near enough to hear changes nothing" {
  set_time_limit(5m)
  var world = World()
  world.shout(:midway, vec2(-165, -105))
  play(edit world, 2)
  expect followers(world, :wander) == 100_000
}
