expect [0, 24, 48, 95, 96, 99_999].map(player => year_of(u32(player))) == [0, 0, 1, 1, 2, 12]
expect desk_of(24) == Desk { x: 64, y: 64 }
expect desk_of(roster.player_in(7, 3)) == Desk { x: 224, y: 192 }

test "the nearest player to someone's desk, in their own year, is that player" (player: PlayerId) {
  year = FullYear.of(year_of(player)) else return
  if roster.seat_of(player) > 0 { expect nearest_in(year, desk_of(player)) == player }
}

test "a desk off the edge of the plan is nearest to someone on the edge" {
  expect nearest_in(2, Desk { x: -500, y: -1 }) == roster.player_in(0, 4)
  expect nearest_in(2, Desk { x: 9000, y: 9000 }) == roster.player_in(23, 7)
}
