// These run the whole crowd on the CPU, between chalk lines. The referee judges every step.
import shading { Vec2, vec2 }
import ./referee { Referee }
import ./shouts { Rule }
import ./spotlight

fn draw_upright(edit game: Referee, x: F32) { game.draw(vec2(x, -105), vec2(x, 105)) }

fn place_of(player: Int, game: Referee) -> Vec2 { game.world.crowd.bodies.items()[player].at }

// Where the player ends up, after two seconds of being led to the hand.
fn lead(player: Int, hand: Vec2, edit game: Referee) -> Vec2 {
  game.world.lead_to(hand)
  game.watch(2s)
  place_of(player, game)
}

// The triangle is 100 meters long, and 8 across at its blunt end. Player 75 stands 10 from that.
test "a player who's dragged round a thin triangle slides along its edges, and never leaves it" {
  set_time_limit(10m)
  var game = Referee()
  start = place_of(75, game)
  (tip, top, bottom) = (start + vec2(90, 0), start + vec2(-10, -4), start + vec2(-10, 4))
  for (one, other) in [(tip, top), (top, bottom), (bottom, tip)] { game.draw(one, other) }
  game.world.choose(start, 0.0001)
  var undivided = copy game.world
  undivided.chalk(Lines())
  for _ in 0..20 { undivided.advance(0.1) }

  (upper, lower) = (tip.mix(top, 0.5), tip.mix(bottom, 0.5))
  for (hand, end) in [
    (tip + vec2(60, 0), tip),
    (upper + vec2(1, -25), upper),
    (top + vec2(-20, -20), top),
    (start + vec2(-50, 1), start + vec2(-10, 1)),
    (bottom + vec2(-20, 20), bottom),
    (lower + vec2(1, 25), lower),
    (tip + vec2(900, 5), tip),
  ] {
    expect (lead(75, hand, edit game) - end).length() < 0.1
  }

  links = game.world.spotlight.links.read()
  expect links == undivided.spotlight.links.read()
  lit = List.filled_by(100_000, k => k).filter(k => links[k] != spotlight.unlinked)
  expect Set.of(lit.map(k => game.world.courts.of_players.items()[k])).size >= 4
}

test "a player who's exactly on a line as it's drawn keeps to one side of it" {
  set_time_limit(5m)
  var game = Referee()
  start = place_of(300, game)
  game.draw(start, start + each(vec2(0, 1), vec2(0, -1), vec2(3, 7)))
  game.world.choose(start, 0.0001)
  reached = [F32(-20), 20].map(x => start + vec2(x, 0))
  var arrivals = 0
  for hand in reached {
    if (lead(300, hand, edit game) - hand).length() < 0.1 { arrivals += 1 }
  }

  expect arrivals == 1
}

test "once a line is rubbed out, players cross where it was, but not the lines that are left" {
  set_time_limit(5m)
  var game = Referee()
  start = place_of(300, game)
  for x in [F32(10), 20, -10] { draw_upright(edit game, start.x + x) }
  game.world.choose(start, 0.0001)
  for end in [F32(10), 20, 30] {
    expect (lead(300, start + vec2(30, 0), edit game) - start - vec2(end, 0)).length() < 0.1
    game.rub_out(0)
  }
}
