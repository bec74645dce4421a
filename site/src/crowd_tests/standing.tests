// Whether the whole crowd stands where its rule says.
import shading { Vec2 }
import ../pairing { changed_pairs }
import ../shouts { Rule }
import ../world { World }
import ./playing { pairs_in, place_of, play, shout_to_all }
import ./referee { latest_shout }

// Where a player and their partners stand.
data Trio { player: Vec2, first: Vec2, second: Vec2 }

// How many players stand as `is_right` asks.
fn in_place(world: World, is_right: fn(Trio) -> Bool) -> Int {
  bodies = world.crowd.bodies.items()
  world.crowd.minds.items().count(mind => {
    pair = mind.partners
    is_right(Trio {
      player: bodies[pair.player].at,
      first: bodies[pair.first].at,
      second: bodies[pair.second].at,
    })
  })
}

fn is_hidden(trio: Trio) -> Bool { (trio.player - trio.first).dot(trio.second - trio.first) < 0 }

fn is_midway(trio: Trio) -> Bool {
  (trio.player - trio.first.mix(trio.second, 0.5)).length() < 1
}

fn is_cornered(trio: Trio) -> Bool {
  (to_first, to_second) =
    ((trio.first - trio.player).length(), (trio.second - trio.player).length())
  (to_first - to_second).abs() < 0.6
    and to_first + to_second > (trio.first - trio.second).length() * 1.1
}

fn obeying(rule: Rule, world: World) -> Int {
  match rule {
    :hide => in_place(world, is_hidden)
    :midway => in_place(world, is_midway)
    :triangle => in_place(world, is_cornered)
    :chase | :wander => panic("it doesn't say where to stand")
  }
}

// This has README.md's figures, and tries any form that's added later too. A Triangle's count
// swings as its laces curl, so it has a higher figure for one moment: 12 seconds into the game.
test "in every form of each rule that says where to stand, most of a settled crowd stays in place" {
  set_time_limit(20m)
  (rule, at_first, always) = each(
    (Rule.hide, 90_000, 90_000),
    (Rule.midway, 95_000, 95_000),
    (Rule.triangle, 90_000, 85_000),
  )
  var world = World(), seen = Set<u32>()
  for _ in 0..shouts.form_count(rule) {
    shout_to_all(edit world, rule)
    expect seen.add(latest_shout(world).form())
    play(edit world, 2)
    if seen.size == 1 {
      expect world.time().round() == 12 and obeying(rule, world) > at_first
    }

    play(edit world, 1)
    for _ in 0..8 {
      play(edit world, 1)
      expect obeying(rule, world) > always
    }
  }
}

test "a second Hide gives most players another pair, and they stay hidden, at any frame rate" {
  set_time_limit(20m)
  frame_rate = each(10, 60)
  var world = World()
  world.shout(:hide, Vec2.zero())
  for _ in 0..12 * frame_rate { world.advance(1 / F64(frame_rate)) }
  in_ropes = pairs_in(world)

  world.shout(:hide, Vec2.zero())
  for seconds in [12, 8, 20, 20] {
    for _ in 0..seconds * frame_rate { world.advance(1 / F64(frame_rate)) }
    expect in_place(world, is_hidden) > 90_000
  }

  expect changed_pairs(in_ropes, pairs_in(world)) > 50_000
}

test "after Triangle, each of two Hides leaves over nine in ten hidden" {
  set_time_limit(10m)
  var world = World()
  world.shout(:triangle, Vec2.zero())
  play(edit world, 15)
  for _ in 0..2 {
    world.shout(:hide, place_of(50_000, world))
    play(edit world, 30)
    expect in_place(world, is_hidden) > 90_000
  }
}
