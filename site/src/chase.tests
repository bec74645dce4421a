import shading

// Everyone stands on one spot. The first two ribbons' holders are 7 and 2.
test "a ribbon across a line doesn't keep a chaser from one on their own side" {
  bodies = List.filled(player_count, Body { at: shading.Vec2.zero() })
  var courts = List.filled(player_count, Court(0))
  (courts[2], courts[500], courts[501]) = (1, 1, 2)
  reached =
    [u32(499), 500, 501].map(player => Chase().within_reach(player, bodies, courts, [true; 6]))
  expect reached == [some(0), some(1), none]
}
