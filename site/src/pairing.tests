import ./shouts { Rule }

type ShoutNumber = u32 where 1 <= it <= 60_000_000

// It has the form that it would if every shout had been of this rule, and had been heard.
fn shout_of(rule: Rule, number: ShoutNumber) -> Shout {
  shout = Shout { code: (number - 1) * 64 }.next(rule) else panic("the numbers ran out")
  shout.in_form(number % shouts.form_count(rule))
}

test "everyone but a captain chooses an older player first, so no chain goes round in a circle" {
  shout = shout_of(each(Rule.all), u32(each(1..=3)))
  for player in roster.class_count..roster.player_count {
    expect partners_of(u32(player), shout).first < player
  }
}

test "a chain of triangles is made by filling each gap in turn" {
  ends = [1, 2, 3, 5, 6].map(seat => {
    pair = partners_of(roster.player_in(0, u32(seat)), shout_of(:triangle, 5))
    (pair.first, pair.second)
  })

  expect ends == [(0, 1), (0, 24), (24, 1), (48, 24), (24, 72)]
}

// The same two in the other order don't count.
fn changing_pair(rule: Rule, earlier: ShoutNumber, later: ShoutNumber) -> Int {
  (one, other) = (shout_of(rule, earlier), shout_of(rule, later))
  var changed = 0
  for player in 0..roster.player_count {
    (was, now) = (partners_of(u32(player), one), partners_of(u32(player), other))
    kept = [was.first, was.second]
    if not (kept.has(now.first) and kept.has(now.second)) { changed += 1 }
  }

  changed
}

// The patterns of choosing repeat every six shouts.
test "a repeated rule changes most pairs, but one in seven for Midway, and none for Triangle" {
  earlier = u32(each(1, 2, 3, 4, 5, 6, 59_999_999))
  for rule in [Rule.hide, :chase, :wander] {
    expect changing_pair(rule, earlier, earlier + 1) > 50_000
  }

  expect 13_000 < changing_pair(:midway, earlier, earlier + 1) < 16_000
  expect changing_pair(:triangle, earlier, earlier + 1) == 0
}

// A tap can miss the crowd, or be overtaken by the next, so the two Chases that the players end up
// obeying needn't be numbered one after the other.
test "a Chase gives most players another pair than any of the dozen before it" {
  expect changing_pair(:chase, u32(each(1..=12)), 13) > 50_000
}

test "any two Chases give most players different pairs" (earlier: ShoutNumber, later: ShoutNumber) {
  set_time_limit(5m)
  expect earlier == later or changing_pair(:chase, earlier, later) > 50_000
}
