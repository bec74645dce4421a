import random
import shading { vec2 }
import ./bodies { Aim, Body }

fn walls_around(at: Vec2, lines: Lines) -> List<Wall> {
  List.filled_by(lines.all.size, place => Wall.of(lines, lines.court_of(at), place))
}

fn anywhere(edit luck: random.Rng) -> Vec2 {
  vec2(F32(luck.float() * 330 - 165), F32(luck.float() * 210 - 105))
}

// Some of them cross at a very sharp angle, and some all but meet at one place.
fn random_lines(edit luck: random.Rng) -> Lines {
  var lines = Lines(), at = anywhere(edit luck), angle = F32(luck.float() * 7)
  for _ in 0..3 {
    _ = lines.draw(at, at + shading.direction(angle) * 20) catch _ {}
    at = at.mix(anywhere(edit luck), [F32(0), 0.001, 0.05, 1][luck.below(4)])
    angle += [F32(0.012), 0.05, 1, 2][luck.below(4)]
  }

  lines
}

// A wall's clearance takes under half a meter off the sharpest corner.
test "no place in a court is nearer to a goal than the one that's found" (seed: Int) {
  var luck = random.new(seed)
  (lines, home, goal) = (random_lines(edit luck), anywhere(edit luck), anywhere(edit luck))
  found = nearest_within(walls_around(home, lines), goal) else panic("there's no room")
  expect lines.court_of(found) == lines.court_of(home)
  expect found.x.abs() < 165.001 and found.y.abs() < 105.001
  expect lines.court_of(goal) != lines.court_of(home) or (found - goal).length() < 0.5
  for _ in 0..2000 {
    other = found.mix(anywhere(edit luck), F32(luck.float()))
    if lines.court_of(other) != lines.court_of(home) { continue }
    expect (other - goal).length() > (found - goal).length() - 0.5
  }
}

test "nobody leaves their court, however fast or clumsily they run" (seed: Int) {
  var luck = random.new(seed)
  (lines, home) = (random_lines(edit luck), anywhere(edit luck))
  walls = walls_around(home, lines)
  var body = Body { at: home }
  for _ in 0..20 {
    agility = [F32(1.6), 28][luck.below(2)]
    aim = Aim { goal: anywhere(edit luck) * 2, eagerness: 50, top_speed: 2000, agility }
    for _ in 0..30 {
      body = body.run(aim, 0.034, walls)
      expect lines.court_of(body.at) == lines.court_of(home)
    }
  }
}

test "a player whose goal is across a line slides along it, and stops opposite the goal" {
  var lines = Lines(), body = Body { at: vec2(each(F32(-20), 0), 80) }
  lines.draw(vec2(0, 0), vec2(0, 1))
  walls = walls_around(body.at, lines)
  for _ in 0..600 {
    body = body.run(Aim { goal: vec2(90, -40) }, 1.0 / 60.0, walls)
  }

  expect body.at.x < 0 and (body.at - vec2(0, -40)).length() < 0.01
  expect body.velocity.length() < 0.01
}

test "a player in a court that's too small to move in stays where they are" {
  var lines = Lines()
  for angle in [F32(0), 2.1, 4.2] {
    out = shading.direction(angle)
    lines.draw(out * 0.001, out * 0.001 + out.perpendicular() * 10)
  }

  aim = Aim { goal: vec2(90, -40) }
  expect Body { at: Vec2.zero() }.run(aim, 0.03, walls_around(Vec2.zero(), lines)).at == Vec2.zero()
}
