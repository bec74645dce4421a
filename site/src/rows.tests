// The player is in this seat of class 5.
fn row_and_column(seat: roster.Seat) -> (u32, u32, Bool) {
  player = roster.player_in(5, seat)
  (row_of(player), column_of(player), is_in_front(player))
}

test row_and_column {
  0    => (0, 0, true)
  1    => (0, 0, true)
  110  => (0, 109, true)
  111  => (1, 0, false)
  4165 => (37, 94, false)
}

fn seat_ahead(seat: roster.Seat, count: u32, column: Column) -> u32 {
  ahead = ahead_of(roster.player_in(5, seat), count, column)
  expect roster.class_of(ahead) == 5
  roster.seat_of(ahead)
}

test seat_ahead {
  110, 1, 7   => 0
  111, 1, 0   => 1
  220, 1, 109 => 110
  440, 4, 7   => 0
  441, 4, 7   => 8
}
