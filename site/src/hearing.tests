import shading { vec2 }

const shout = shouts.silence.next(:hide) else panic("the numbers ran out")

// A player who heard `heard` this many milliseconds ago.
fn speaker(heard: Shout, known_ms: Int) -> Mind {
  var mind = Mind(7)
  mind.hear(heard)
  for _ in 0..known_ms { mind.wait(1) }
  mind
}

fn voices_of(speakers: [Mind], at: Vec2) -> Voices {
  var voices = Voices()
  voices.gather(gpu.Buffer.of(speakers), gpu.Buffer.filled(speakers.size, Body { at }))
  voices
}

// The furthest that anyone inside the fence hears one speaker from. Listeners stand every half
// meter, and turn an ear 400 times each.
fn carry_of(mind: Mind, from: Vec2) -> F32 {
  voices = voices_of([mind], from)
  var furthest: F32 = 0
  for k in 0..201 * 201 {
    at = yard.inside(from + vec2(F32(k % 201 - 100), F32(k / 201 - 100)) / 2, 0)
    if (at - from).length() <= furthest { continue }
    for step in 0..400 {
      if voices.heard_by(u32(k), at, u32(step)) == shout { furthest = (at - from).length() }
    }
  }

  furthest
}

// The grid's cells can add almost 3 meters. The places are in a cell's middle and at its corner,
// along the fence, and in the fence's corners, where the grid's rows and layers end.
test "a player tells those within 7.5 meters, and after 1.2 seconds hollers to those within 32" {
  set_time_limit(5m)
  from = each(vec2(0, 0), vec2(41, -19), vec2(165, 3), vec2(-165, -105), vec2(165, 105))
  expect 7 < carry_of(speaker(shout, 1199), from) < 10.4
  expect 31 < carry_of(speaker(shout, 1200), from) < 34.9
}

fn all_heard_at(at: Vec2, voices: Voices) -> List<Shout> {
  List.filled_by(20_000, step => voices.heard_by(9, at, u32(step)))
}

test "a player says nothing until they've taken a breath" {
  heard = all_heard_at(Vec2.zero(), voices_of([speaker(shout, 100)], Vec2.zero()))
  expect heard.all(caught => caught == shouts.silence)
}

// Hide comes after Wander in the list of rules, so the newer shout has to win by its number.
test "of two players who stand together, only the one with the newer shout is heard" {
  newer = shout.next(:wander) else panic("the numbers ran out")
  known_ms = each(600, 2000)
  (old_hand, new_hand) = (speaker(shout, known_ms), speaker(newer, known_ms))
  speakers = if each(true, false) { [old_hand, new_hand] } else { [new_hand, old_hand] }
  heard = all_heard_at(Vec2.zero(), voices_of(speakers, Vec2.zero()))
  expect heard.has(newer) and not heard.has(shout)
}

test "a voice doesn't linger where its speaker has been" {
  mind = speaker(shout, each(600, 2000))
  var voices = voices_of([mind], Vec2.zero())
  expect all_heard_at(Vec2.zero(), voices).has(shout)

  voices.gather(gpu.Buffer.of([mind]), gpu.Buffer.of([Body { at: vec2(100, 0) }]))
  expect not all_heard_at(Vec2.zero(), voices).has(shout)
}

fn teacher_reaches(meters: F32, age: F32) -> Bool {
  Call { shout, at: vec2(10, -20), age }.reaches(vec2(10, -20) + vec2(0.6, 0.8) * meters)
}

// The teacher's voice rings out to 26 meters in 0.7 seconds, and is gone after 2.5.
test teacher_reaches {
  12.9, 0.35 => true
  13.1, 0.35 => false
  25.9, 0.7  => true
  25.9, 2.4  => true
  26.1, 2.4  => false
  0, 2.6     => false
}
