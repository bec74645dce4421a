// What each form looks like in the whole crowd, and which one a shout brings.
import random
import shading { Vec2, vec2 }
import ../capes
import ../lace
import ../pairing { changed_pairs }
import ../roster
import ../rows
import ../shouts { Rule }
import ../world { World }
import ./playing { followers, one_of, pairs_in, place_of, play, shout_to_all }
import ./referee { Referee, Shape, latest_shout }

// ## Ropes and streams

// In ropes everyone hides from their partner's own partner, and in streams only the first two rows
// do.
fn is_in_streams(world: World) -> Bool {
  minds = world.crowd.minds.items()
  roped = minds.count(mind => mind.partners.second == minds[mind.partners.first].partners.first)
  expect followers(world, :hide) == 100_000 and (roped == 100_000 or roped < 6000)
  roped < 6000
}

// How many players stand in each square of this size, of those that have any.
fn crowding(world: World, meters: F32) -> List<Int> {
  var squares = Map<(Int, Int), Int>()
  for body in world.crowd.bodies.items() {
    at = (body.at + vec2(165, 105)) / meters
    squares.get_or_insert((at.x.to_int_clamped(0, 330), at.y.to_int_clamped(0, 210)), 0) += 1
  }

  squares.values()
}

// The playground is 6 squares of 55 meters by almost 4.
test "streams spread over the playground, and cover far more ground than ropes" {
  set_time_limit(10m)
  var world = World()
  shout_to_all(edit world, :hide)
  play(edit world, 4)
  expect not is_in_streams(world)
  under_ropes = crowding(world, 1).size

  shout_to_all(edit world, :hide)
  for _ in 0..3 {
    play(edit world, 4)
    expect crowding(world, 1).size > under_ropes * 2
    expect crowding(world, 55).count(players => players > 500) >= 20
  }
}

// These are the numbers on their cards, which begin at 1.
fn partner_numbers(world: World, numbers: [Int]) -> List<(Int, Int)> {
  numbers.map(number => {
    pair = world.crowd.minds.items()[number - 1].partners
    (Int(pair.first) + 1, Int(pair.second) + 1)
  })
}

test "a new game's first two Hides always give these players the same partners" {
  set_time_limit(5m)
  var world = World()
  for expected in [
    [(5305, 5281), (7945, 5305), (47_337, 44_673)],
    [(5305, 1), (10_561, 361), (47_361, 37_089)],
  ] {
    world.shout(:hide, Vec2.zero())
    play(edit world, 12)
    expect partner_numbers(world, [10_561, 10_585, 50_001]) == expected
  }
}

// ## Laces and capes

test "a second Triangle leaves everyone the same pair, and changes the laces" {
  set_time_limit(10m)
  var world = World()
  shout_to_all(edit world, :triangle)
  var left_alone = copy world
  play(edit left_alone, 10)
  shout_to_all(edit world, :triangle)
  expect changed_pairs(pairs_in(left_alone), pairs_in(world)) == 0

  var moved = 0
  for k, body in world.crowd.bodies.items() {
    if (body.at - left_alone.crowd.bodies.items()[k].at).length() > 5 { moved += 1 }
  }

  expect moved > 80_000
}

// What a cape looks like at a glance, with its sizes in meters. `hem` is the width at its end.
data Outline { length: Int, hem: Int, tails: Int }

// It's measured from where a class's players stand, down the middle and across the last full row.
fn outline_of(world: World, class: roster.Class) -> Outline {
  seats =
    List.filled_by(roster.seat_count, seat => place_of(roster.player_in(class, u32(seat)), world))

  full_rows = seats[1..].chunks(rows.width).filter(row => row.size == rows.width)
  last = full_rows[full_rows.size - 1]
  Outline {
    length: gaps_along(full_rows.map(row => row[50])).sum().to_int_clamped(0, 9999),
    hem: (last.map(at => (at - last[0]).length()).max() else 0).to_int_clamped(0, 9999),
    tails: 1 + gaps_along(last).count(gap => gap > 6),
  }
}

fn gaps_along(places: [Vec2]) -> List<F32> {
  List.filled_by(places.size - 1, k => (places[k + 1] - places[k]).length())
}

// At any moment some capes are doubling back, so this watches them all for a few seconds.
fn watch_capes(edit world: World) -> Outline {
  var all = List<Outline>()
  for _ in 0..12 {
    for class in 0..roster.class_count { all.push(outline_of(world, u32(class))) }
    play(edit world, 0.5)
  }

  Outline {
    length: median(all.map(cape => cape.length)),
    hem: median(all.map(cape => cape.hem)),
    tails: median(all.map(cape => cape.tails)),
  }
}

fn median(measures: [Int]) -> Int { measures.sorted()[measures.size / 2] }

fn is_far_from(a: Int, b: Int) -> Bool { max(a, b) * 10 > min(a, b) * 17 and (a - b).abs() > 10 }

fn Outline.is_plainly_unlike(self, other: Outline) -> Bool {
  is_far_from(@length, other.length) or is_far_from(@hem, other.hem) or @tails != other.tails
}

test "each of seven Chases in a row makes other capes from other pairs, and ribbons are snatched" {
  set_time_limit(20m)
  var world = World()
  shout_to_all(edit world, :chase)
  var last_outline = watch_capes(edit world)
  for _ in 2..=7 {
    (before, snatches) = (pairs_in(world), world.crowd.chase.read()[0].handovers)
    shout_to_all(edit world, :chase)
    expect world.crowd.chase.read()[0].handovers > snatches
    expect Set.of(world.crowd.chase.read()[0].ribbons.holders).size == 6

    outline = watch_capes(edit world)
    expect outline.is_plainly_unlike(last_outline) and outline.length > 30
    last_outline = outline
    expect changed_pairs(before, pairs_in(world)) > 50_000
  }
}

// ## Which form comes next

// The teacher shouts from the corner that's furthest from anyone, and nobody has heard in this
// time.
fn miss_the_crowd(edit world: World, rule: Rule, seconds: F64) {
  (before, bodies) = (world.crowd.minds.read(), world.crowd.bodies.read())
  corners = [vec2(165, 105), vec2(165, -105), vec2(-165, 105), vec2(-165, -105)]
  emptiest = corners.min_by(corner => bodies.count(body => (body.at - corner).length() < 50))
  world.shout(rule, emptiest else panic("no corner"))
  play(edit world, seconds)
  expect world.crowd.minds.items().all(mind => mind.shout == before[mind.partners.player].shout)
}

test "a second Hide makes the other form, after any number of taps that miss the crowd" {
  set_time_limit(10m)
  var world = World()
  shout_to_all(edit world, :hide)
  for misses in 1..=3 {
    was_in_streams = is_in_streams(world)
    for _ in 0..misses { miss_the_crowd(edit world, :hide, 3) }
    shout_to_all(edit world, :hide)
    expect is_in_streams(world) != was_in_streams
  }
}

test "a double click of Hide leaves everyone on its second shout, in the other form" {
  set_time_limit(10m)
  var world = World()
  shout_to_all(edit world, :hide)
  (was_in_streams, spot) = (is_in_streams(world), place_of(50_000, world))
  world.shout(:hide, spot)
  play(edit world, 0.2)
  expect world.crowd.minds.items()[50_000].shout.number() == 2

  world.shout(:hide, spot)
  play(edit world, 15)
  expect world.crowd.minds.items().all(mind => mind.shout.number() == 3)
  expect is_in_streams(world) != was_in_streams
}

test "after five shouts that nobody hears, a Triangle makes other laces, and a Chase other capes" {
  set_time_limit(10m)
  rule = each(Rule.triangle, Rule.chase)
  var world = World()
  shout_to_all(edit world, rule)
  (before, pairs_before) = (world.crowd.minds.read(), pairs_in(world))
  for missed in each(Rule.all, [rule; 5]) { miss_the_crowd(edit world, missed, 0.1) }
  shout_to_all(edit world, rule)

  for k, mind in world.crowd.minds.items() {
    (was, now) = (before[k].shout, mind.shout)
    if rule == :triangle { expect lace.of(u32(k), now) != lace.of(u32(k), was) }
    if rule == :chase { expect capes.of(now) != capes.of(was) }
  }

  expect rule != :chase or changed_pairs(pairs_before, pairs_in(world)) > 50_000
}

// The referee judges each shout's shape. Some shouts are drowned out by the next, some miss the
// crowd, and some come while others are spreading.
test "a shout never brings the shape that most are making, whatever was shouted in between" {
  set_time_limit(20m)
  rule = each(Rule.hide, Rule.triangle, Rule.chase)
  var game = Referee(), luck = random.new(Int(rule))
  for _ in 0..24 {
    for _ in 0..luck.below(7) {
      game.shout(Rule.all[luck.below(5)], vec2(-165, -105))
      game.watch(one_of([0ms, 32ms, 96ms], edit luck))
    }

    game.shout_beside(luck.below(100_000), rule)
    game.watch(one_of([200ms, 1s, 2s, 5s], edit luck))
  }

  expect game.new_shapes > 12
}

// The shape that a player takes up when the teacher shouts beside them. The game goes on until this
// many have heard.
fn shape_from(edit world: World, rule: Rule, hearers: Int) -> Shape? {
  world.shout(rule, place_of(50_000, world))
  shout = latest_shout(world)
  for _ in 0..200 {
    play(edit world, 0.1)
    expect world.crowd.minds.items()[50_000].shout == shout
    if world.crowd.minds.items().count(mind => mind.shout == shout) >= hearers {
      return referee.shape_of(shout)
    }
  }

  panic("after 20 seconds, too few have heard")
}

const shape_counts: List<(Rule, Int)> = [(:hide, 2), (:triangle, 6), (:chase, 6)]

test "repeated shouts bring every form round, whether most take each one up or hardly anyone does" {
  set_time_limit(10m)
  ((rule, count), hearers) = (each(shape_counts), each(1, 50_001))
  var world = World(), seen = Set<Shape?>()
  for _ in 0..count { expect seen.add(shape_from(edit world, rule, hearers)) }
}

// Time is so slow in a close view that one lesson has hardly spread before the next.
test "the lessons' round of rules brings every form round" {
  set_time_limit(10m)
  var world = World(), seen = Set<Shape>()
  hearers = each(1, 50_001)
  for _ in 0..6 {
    for rule in [Rule.hide, :triangle, :chase, :midway, :wander] {
      if shape_from(edit world, rule, hearers) is some(shape) { _ = seen.add(shape) }
    }
  }

  expect seen.size == 2 + 6 + 6
}
