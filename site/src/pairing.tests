import ./shouts { Rule }

type ShoutNumber = u32 where 1 <= it <= 60_000_000

// It has the form that it would if every shout had been of this rule, and had been heard.
fn shout_of(rule: Rule, number: ShoutNumber) -> Shout {
  shouts.numbered(number, rule).in_form(number % shouts.form_count(rule))
}

test "everyone but a captain chooses an older player first, so no chain goes round in a circle" {
  shout = shout_of(each(Rule.all), u32(each(1..=3)))
  for player in roster.class_count..roster.player_count {
    expect partners_of(u32(player), shout).first < player
  }
}

test "a chain of triangles is made by filling each gap in turn" {
  ends = [1, 2, 3, 5, 6].map(seat => {
    pair = partners_of(roster.player_in(0, u32(seat)), shout_of(:triangle, 5))
    (pair.first, pair.second)
  })

  expect ends == [(0, 1), (0, 24), (24, 1), (48, 24), (24, 72)]
}

// How many players have another pair. The same two in the other order don't count. The tests of the
// whole crowd use this too.
pub fn changed_pairs(before: [Partners], after: [Partners]) -> Int {
  expect before.size == 100_000 and after.size == 100_000
  var changed = 0
  for k, now in after {
    kept = [before[k].first, before[k].second]
    if not (kept.has(now.first) and kept.has(now.second)) { changed += 1 }
  }

  changed
}

fn pairs_under(shout: Shout) -> List<Partners> {
  List.filled_by(roster.player_count, player => partners_of(u32(player), shout))
}

fn changed_between(rule: Rule, earlier: ShoutNumber, later: ShoutNumber) -> Int {
  changed_pairs(pairs_under(shout_of(rule, earlier)), pairs_under(shout_of(rule, later)))
}

// The patterns of choosing repeat every six shouts.
test "a repeated rule changes most pairs, but one in seven for Midway, and none for Triangle" {
  earlier = u32(each(1, 2, 3, 4, 5, 6, 59_999_999))
  for rule in [Rule.hide, :chase, :wander] {
    expect changed_between(rule, earlier, earlier + 1) > 50_000
  }

  expect 13_000 < changed_between(:midway, earlier, earlier + 1) < 16_000
  expect changed_between(:triangle, earlier, earlier + 1) == 0
}

// A tap can miss the crowd, or be overtaken by the next, so the two Chases that the players end up
// obeying needn't be numbered one after the other.
test "a Chase gives most players another pair than any of the dozen before it" {
  expect changed_between(:chase, u32(each(1..=12)), 13) > 50_000
}

test "any two Chases give most players different pairs" (earlier: ShoutNumber, later: ShoutNumber) {
  set_time_limit(5m)
  expect earlier == later or changed_between(:chase, earlier, later) > 50_000
}
