// These run the whole crowd on the CPU, between chalk lines. The referee judges every step.
import random
import shading { Vec2, vec2 }
import ../lines { Lines }
import ../shouts { Rule }
import ../spotlight
import ./playing { front_rows, one_of, place_of }
import ./referee { Referee, Shape }

const left = vec2(-80, 0)
const right = vec2(80, 0)

fn draw_upright(edit game: Referee, x: F32) { game.draw(vec2(x, -105), vec2(x, 105)) }

// How many in a hundred follow a rule, in the court that this place is in.
fn percent_following(rule: Rule, at: Vec2, game: Referee) -> F64 {
  minds = game.minds_around(at)
  F64(minds.count(mind => mind.shout.rule() == rule)) * 100 / F64(minds.size)
}

// ## Running

// Where the player ends up, after two seconds of being led to the hand.
fn lead(player: Int, hand: Vec2, edit game: Referee) -> Vec2 {
  game.world.lead_to(hand)
  game.watch(2s)
  place_of(player, game.world)
}

// The triangle is 100 meters long, and 8 across at its blunt end. Player 75 stands 10 from that.
test "a player who's dragged round a thin triangle slides along its edges, and never leaves it" {
  set_time_limit(10m)
  var game = Referee()
  start = place_of(75, game.world)
  (tip, top, bottom) = (start + vec2(90, 0), start + vec2(-10, -4), start + vec2(-10, 4))
  for (one, other) in [(tip, top), (top, bottom), (bottom, tip)] { game.draw(one, other) }
  game.world.pick(start, 0.0001)
  var undivided = copy game.world
  undivided.set_lines(Lines())
  for _ in 0..20 { undivided.advance(0.1) }

  (upper, lower) = (tip.mix(top, 0.5), tip.mix(bottom, 0.5))
  for (hand, end) in [
    (tip + vec2(60, 0), tip),
    (upper + vec2(1, -25), upper),
    (top + vec2(-20, -20), top),
    (start + vec2(-50, 1), start + vec2(-10, 1)),
    (bottom + vec2(-20, 20), bottom),
    (lower + vec2(1, 25), lower),
    (tip + vec2(900, 5), tip),
  ] {
    expect (lead(75, hand, edit game) - end).length() < 0.1
  }

  links = game.world.spotlight.links.read()
  expect links == undivided.spotlight.links.read()
  lit = List.filled_by(100_000, k => k).filter(k => links[k] != spotlight.unlinked)
  expect Set.of(lit.map(k => game.world.courts.of_players.items()[k])).size >= 4
}

test "a player who's exactly on a line as it's drawn keeps to one side of it" {
  set_time_limit(5m)
  var game = Referee()
  start = place_of(300, game.world)
  game.draw(start, start + each(vec2(0, 1), vec2(0, -1), vec2(3, 7)))
  game.world.pick(start, 0.0001)
  reached = [F32(-20), 20].map(x => start + vec2(x, 0))
  var arrivals = 0
  for hand in reached {
    if (lead(300, hand, edit game) - hand).length() < 0.1 { arrivals += 1 }
  }

  expect arrivals == 1
}

test "once a line is rubbed out, players cross where it was, but not the lines that are left" {
  set_time_limit(5m)
  var game = Referee()
  start = place_of(300, game.world)
  for x in [F32(10), 20, -10] { draw_upright(edit game, start.x + x) }
  game.world.pick(start, 0.0001)
  for end in [F32(10), 20, 30] {
    expect (lead(300, start + vec2(30, 0), edit game) - start - vec2(end, 0)).length() < 0.1
    game.rub_out(0)
  }
}

// ## Hearing

// The referee sees that nobody changes sides, or takes up a shout from the other, and that rubbing
// out changes nobody.
test "each half keeps its own rule until the line is rubbed out, and then the newer spreads" {
  set_time_limit(20m)
  var game = Referee()
  draw_upright(edit game, 0)
  shouts_made = [(Rule.triangle, left), (Rule.hide, right)]
  in_order = if each(true, false) { shouts_made.map(one => one) } else { shouts_made.reversed() }
  game.shout(in_order[0].0, in_order[0].1)
  game.watch(2s)
  game.shout(in_order[1].0, in_order[1].1)
  game.watch(30s)
  expect percent_following(:triangle, left, game) > 99 and percent_following(:hide, left, game) == 0
  expect percent_following(:hide, right, game) > 99
    and percent_following(:triangle, right, game) == 0

  game.rub_out(0)
  game.watch_until_all_have_heard()
  expect percent_following(in_order[1].0, left, game) == 100
}

test "a shout from half a meter beside a slanting line spreads on that side alone" {
  set_time_limit(10m)
  var game = Referee()
  game.draw(vec2(-30, -40), vec2(30, 40))
  beside = vec2(0.4, -0.3)
  game.shout(:midway, beside)
  game.watch(20s)
  expect percent_following(:midway, beside, game) > 99
  expect percent_following(:midway, -beside, game) == 0
}

// From 5 meters, the teacher's own voice was about to cross. The line is drawn either way up, so
// the teacher's court may get a new number.
test "a line stops a shout that's already spreading, which goes on in its own court" {
  set_time_limit(10m)
  (x, delay, time) = each((F32(-100), 512ms, 12s), (F32(-5), 96ms, 3s))
  var game = Referee()
  game.shout(:hide, vec2(x, 0))
  game.watch(delay)
  game.draw(Vec2.zero(), vec2(0, each(F32(1), -1)))
  game.watch(time)
  expect percent_following(:hide, left, game) > 50 and percent_following(:hide, right, game) == 0
}

// Nobody has taken a breath in this time, so they've heard only the teacher.
test "a newer shout next door doesn't cut off the teacher's call, or change its form" {
  set_time_limit(5m)
  var game = Referee()
  draw_upright(edit game, 0)
  game.shout(:hide, vec2(-1, 0))
  first = referee.latest_shout(game.world)
  var alone = copy game
  game.shout(:hide, vec2(1, 0))
  expect referee.latest_shout(game.world).form() != first.form()

  // Another line comes and goes, which gives each court another number.
  game.draw(vec2(0, -90), vec2(1, -90))
  game.watch(64ms)
  game.rub_out(1)
  game.watch(64ms)
  alone.watch(128ms)
  expect game.minds_around(left).any(mind => mind.shout == first)
  expect game.minds_around(left) == alone.minds_around(left)
  expect game.minds_around(right).any(mind => mind.shout == referee.latest_shout(game.world))
}

test "a shout from outside the fence is heard only on its side of a line that runs on" {
  set_time_limit(5m)
  var game = Referee()
  game.draw(vec2(0, -105), vec2(10, -95))
  game.world.pick(vec2(-30, -105), 1)
  led = Int(game.world.spotlight.picked() else panic("nobody"))
  expect (lead(led, vec2(-5, -103), edit game) - vec2(-5, -103)).length() < 0.1

  // The line passes (-5, -110).
  for (x, is_heard) in [(F32(-4), false), (F32(-6), true)] {
    game.shout(:midway, vec2(x, -110))
    game.watch(1s)
    expect (game.world.crowd.minds.items()[led].shout.rule() == :midway) == is_heard
  }
}

// ## Shapes

// The shape that over nine in ten are making, in the court that this place is in.
fn shape_around(at: Vec2, game: Referee) -> Shape {
  shapes = game.minds_around(at).map(mind => referee.shape_of(mind.shout))
  [Shape.ropes, :streams].first_where(
    one => shapes.count(shape => shape == one) * 10 > shapes.size * 9
  ) else panic("they don't agree")
}

fn shout_among(at: Vec2, rule: Rule, edit game: Referee) {
  minds = game.minds_around(at)
  game.shout_beside(minds[minds.size / 2].partners.player, rule)
}

// Over half of the whole crowd is making the large court's form, which was the last to be shouted.
test "a second Hide in a small court brings the other form there, whatever the large one makes" {
  set_time_limit(20m)
  var game = Referee(), shapes = List<Shape>()
  draw_upright(edit game, -55)
  for at in [left, right, left] {
    shout_among(at, :hide, edit game)
    game.watch(15s)
    shapes.push(shape_around(at, game))
  }

  expect shapes[2] != shapes[0] and shapes[1] != shapes[0]
  expect shape_around(right, game) == shapes[1] and game.new_shapes == 1
}

// ## Ribbons

fn is_on_left(player: Int, game: Referee) -> Bool { place_of(player, game.world).x < 0 }

// Whether a holder has a chaser within a step of them, on the other side of the middle line.
fn is_tempting(game: Referee) -> Bool {
  game.holders.any(holder => {
    at = place_of(holder, game.world)
    game.world.crowd.bodies.items()
      .any(body => body.at.x * at.x < 0 and (body.at - at).length() < 1)
  })
}

test "ribbons are snatched only where there's a Chase, and each side keeps its own" {
  set_time_limit(20m)
  var game = Referee(), temptations = 0
  draw_upright(edit game, 0)
  first_holders = copy game.holders
  sides = first_holders.map(holder => is_on_left(holder, game))
  expect sides.has(true) and sides.has(false)

  game.shout(:midway, left)
  game.shout(:chase, right)
  game.watch(30s)
  expect game.handovers > 0
  for ribbon, holder in first_holders { expect not sides[ribbon] or game.holders[ribbon] == holder }

  shout_among(left, :chase, edit game)
  for _ in 0..94 {
    game.watch(320ms)
    expect game.holders.map(holder => is_on_left(holder, game)) == sides
    if is_tempting(game) { temptations += 1 }
  }

  expect temptations > 0
  for ribbon, holder in first_holders { expect game.holders[ribbon] != holder }
}

// Those of a house's front rows who have no ribbon, and are in the court that this place is in.
fn chasers_in_front(house: Int, at: Vec2, game: Referee) -> List<Int> {
  front_rows(house).filter(player => {
    game.court_of(player) == game.court_at(at) and not game.holders.has(u32(player))
  })
}

// How far most of these players are from a place.
fn median_distance(players: [Int], to: Vec2, game: Referee) -> F32 {
  meters =
    players.map(player => ((place_of(player, game.world) - to).length() * 100).to_int() else 0)
  F32(meters.sorted()[meters.size / 2]) / 100
}

// The first house stands in all three courts, and its ribbon is in the middle one. The left one has
// no ribbon. A front row trails its goal by a fraction of a second.
test "a front row goes for a ribbon in its own court, or with none gets as near to its own as it can" {
  set_time_limit(10m)
  var game = Referee()
  for x in [F32(-110), -70] { draw_upright(edit game, x) }
  (west, middle) = (vec2(-120, 0), vec2(-90, 0))
  for at in [west, middle, vec2(-60, 0)] { game.shout(:chase, at) }
  game.watch(10s)
  for _ in 0..10 {
    game.watch(320ms)
    ribbons = game.holders.map(holder => place_of(holder, game.world))
    expect -110 < ribbons[0].x < -70 and ribbons.all(at => at.x > -110)
    expect median_distance(chasers_in_front(0, middle, game), ribbons[0], game) < 12
    expect median_distance(chasers_in_front(0, west, game), vec2(-110, ribbons[0].y), game) < 12
    expect ribbons[1].x > -70
    expect median_distance(chasers_in_front(0, right, game), ribbons[1], game) < 12
  }
}

// ## Everything at once

// Lines come and go while calls ring out, shouts spread and ribbons are chased. Each passes a
// player, and each shout is made beside the last line, where a slip would show.
test "no player, voice or ribbon crosses a line, whatever is drawn, rubbed out and shouted" {
  set_time_limit(20m)
  var game = Referee(), luck = random.new(each(1, 2)), spot = Vec2.zero()
  for _ in 0..45 {
    count = game.world.courts.lines.all.size
    if luck.below(4) < count {
      game.rub_out(luck.below(count))
    } else {
      spot = place_of(luck.below(100_000), game.world)
      _ = game.draw(spot, spot + shading.direction(F32(luck.float() * 7)) * 40) catch :too_close {}
    }

    for _ in 0..luck.below(3) {
      rule = if luck.below(2) == 0 { Rule.chase } else { Rule.all[luck.below(5)] }
      game.shout(rule, spot + shading.direction(F32(luck.float() * 7)) * 3)
    }

    game.watch(one_of([0ms, 32ms, 200ms, 1s, 3s], edit luck))
  }

  expect game.handovers > 3
}
