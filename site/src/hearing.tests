import shading { vec2 }
import ./lines { Lines }

const shout = shouts.numbered(1, :hide)

// A player who heard `heard` this many milliseconds ago.
fn speaker(heard: Shout, known_ms: Int) -> Mind {
  var mind = Mind(7)
  mind.hear(heard)
  for _ in 0..known_ms { mind.wait(1) }
  mind
}

fn voices_of(speakers: [Mind], at: Vec2) -> Voices {
  var voices = Voices()
  voices.gather(gpu.Buffer.of(speakers), gpu.Buffer.filled(speakers.size, Body { at }), one_court())
  voices
}

fn one_court() -> Courts {
  Courts(Lines(), gpu.Buffer.filled(100_000, Body { at: Vec2.zero() }))
}

// The furthest that anyone inside the fence hears one speaker from. Listeners stand every half
// meter, and turn an ear 400 times each.
fn carry_of(mind: Mind, from: Vec2) -> F32 {
  voices = voices_of([mind], from)
  var furthest: F32 = 0
  for k in 0..201 * 201 {
    at = yard.inside(from + vec2(F32(k % 201 - 100), F32(k / 201 - 100)) / 2, 0)
    if (at - from).length() <= furthest { continue }
    for step in 0..400 {
      if voices.heard_by(u32(k), at, 0, u32(step)) == shout { furthest = (at - from).length() }
    }
  }

  furthest
}

// The grid's cells can add almost 3 meters. The places are in a cell's middle and at its corner,
// along the fence, and in the fence's corners, where the grid's rows and layers end.
test "a player tells those within 7.5 meters, and after 1.2 seconds hollers to those within 32" {
  set_time_limit(5m)
  from = each(vec2(0, 0), vec2(41, -19), vec2(165, 3), vec2(-165, -105), vec2(165, 105))
  expect 7 < carry_of(speaker(shout, 1199), from) < 10.4
  expect 31 < carry_of(speaker(shout, 1200), from) < 34.9
}

fn all_heard_at(at: Vec2, voices: Voices, court: Court = 0) -> List<Shout> {
  List.filled_by(20_000, step => voices.heard_by(9, at, court, u32(step)))
}

test "a player says nothing until they've taken a breath" {
  heard = all_heard_at(Vec2.zero(), voices_of([speaker(shout, 100)], Vec2.zero()))
  expect heard.all(caught => caught == shouts.silence)
}

// Hide comes after Wander in the list of rules, so the newer shout has to win by its number.
test "of two players who stand together, only the one with the newer shout is heard" {
  newer = shouts.next_after(shout, :wander)
  known_ms = each(600, 2000)
  (old_hand, new_hand) = (speaker(shout, known_ms), speaker(newer, known_ms))
  speakers = if each(true, false) { [old_hand, new_hand] } else { [new_hand, old_hand] }
  heard = all_heard_at(Vec2.zero(), voices_of(speakers, Vec2.zero()))
  expect heard.has(newer) and not heard.has(shout)
}

test "a voice doesn't linger where its speaker has been" {
  mind = speaker(shout, each(600, 2000))
  var voices = voices_of([mind], Vec2.zero())
  expect all_heard_at(Vec2.zero(), voices).has(shout)

  voices.gather(gpu.Buffer.of([mind]), gpu.Buffer.of([Body { at: vec2(100, 0) }]), one_court())
  expect not all_heard_at(Vec2.zero(), voices).has(shout)
}

// The lines cut one cell of the grid into four courts, and the first is in the last layer there is.
test "in each court, a voice carries as it would with no lines and no others, and then it's gone" {
  var lines = Lines(), heard = shout, speakers = List<Mind>(), voices = Voices()
  lines.draw(vec2(0, -50), vec2(1, -50))
  lines.draw(vec2(0, 0), vec2(1, 0))
  lines.draw(vec2(0, 0), vec2(0, -1))
  places = [vec2(0.1, 0.1), vec2(-0.1, 0.1), vec2(0.1, -0.1), vec2(-0.1, -0.1)]
  known_ms = each(600, 2000)
  for _ in places {
    speakers.push(speaker(heard, known_ms))
    heard = shouts.next_after(heard, :midway)
  }

  bodies = gpu.Buffer.of(List.filled_by(100_000, k => Body { at: places[k % 4] }))
  courts = Courts(lines, bodies)
  voices.gather(gpu.Buffer.of(speakers), gpu.Buffer.of(places.map(at => Body { at })), courts)
  expect lines.court_of(places[0]) == 7
  for k, at in places {
    alone = all_heard_at(at * 30, voices_of([speakers[k]], at))
    expect alone.has(speakers[k].shout)
    expect all_heard_at(at * 30, voices, court: lines.court_of(at)) == alone
  }

  voices.gather(gpu.Buffer.of([Mind(7)]), gpu.Buffer.of([Body { at: vec2(100, 0) }]), courts)
  for at in places {
    expect all_heard_at(at, voices, court: lines.court_of(at)).all(caught => caught.code == 0)
  }
}

fn teacher_reaches(meters: F32, age: F32) -> Bool {
  Call { shout, at: vec2(10, -20), age }.reaches(vec2(10, -20) + vec2(0.6, 0.8) * meters)
}

// The teacher's voice rings out to 26 meters in 0.7 seconds, and is gone after 2.5.
test teacher_reaches {
  12.9, 0.35 => true
  13.1, 0.35 => false
  25.9, 0.7  => true
  25.9, 2.4  => true
  26.1, 2.4  => false
  0, 2.6     => false
}
