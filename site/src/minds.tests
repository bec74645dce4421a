test "a player obeys the newest of whatever they hear" (player: PlayerId, heard: List<Shout>) {
  var mind = Mind(player)
  for shout in heard { mind.hear(shout) }

  newest = heard.map(shout => shout.number()).max() else 0
  expect mind.shout.number() == newest
  expect mind.partners == pairing.partners_of(player, mind.shout)
}

test "a player takes a breath before passing a shout on" (player: PlayerId) {
  shout = shouts.numbered(1, :midway)
  var mind = Mind(player)
  mind.hear(shout)
  mind.wait(100)
  expect mind.telling() is none

  mind.wait(200)
  mind.wait(200)
  expect mind.telling() == some(shout)
}
