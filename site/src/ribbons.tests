// The takers are drawn from a few players, so that they often have a ribbon already.
type Taker = u32 where it < 30

test "counting heads always finds six ribbons" (moves: List<(RibbonId, Taker)>) {
  var ribbons = Ribbons()
  for (ribbon, taker) in moves {
    had_one = ribbons.is_holding(taker)
    expect ribbons.hand_over(ribbon, taker) != had_one
    expect List.filled_by(30, k => u32(k)).count(player => ribbons.is_holding(player)) == 6
  }
}
