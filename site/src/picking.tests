import ./shouts { Rule }

fn shout_of(rule: Rule, number: Int) -> Shout {
  var shout = shouts.silence
  for _ in 0..number { shout = shout.next(rule) else panic("the numbers ran out") }
  shout
}

test "everyone but a captain picks an older player first, so no chain goes round in a circle" {
  shout = shout_of(each(Rule.all), each(1..=3))
  for player in roster.class_count..roster.player_count {
    expect pick(u32(player), shout).first < player
  }
}

test "a chain of triangles is made by filling each gap in turn" {
  ends = [1, 2, 3, 5, 6].map(seat => {
    picked = pick(roster.player_in(0, u32(seat)), shout_of(:triangle, 5))
    (picked.first, picked.second)
  })

  expect ends == [(0, 1), (0, 24), (24, 1), (48, 24), (24, 72)]
}

test "shouting a rule again changes whom most players pick" {
  rule = each(Rule.hide, Rule.midway)
  (once, again) = (shout_of(rule, 1), shout_of(rule, 2))
  players = List.filled_by(1000, k => u32(5000 + k))
  expect players.count(player => pick(player, once) != pick(player, again)) > 500
}
