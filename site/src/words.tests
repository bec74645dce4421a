import ./picking
import ./shouts

// What the card says of a player after a first shout of Triangle.
fn triangle_secret(player: PlayerId) -> Text {
  picked = picking.pick(player, shouts.silence.next(:triangle) else panic("the numbers ran out"))
  secret_of(Chosen {
    player,
    first: picked.first,
    second: picked.second,
    rule: :triangle,
    dependents: 0,
    direct_dependents: 0,
  })
}

test "a partner who shares the player's name is told apart by their number" {
  expect name_of(19_536) == "Finn Z"
  expect triangle_secret(19_536) == "Makes a triangle with Finn Z (no. 4,873) and Noor Z."
}

test "two partners who share a name are told apart by their numbers" {
  expect triangle_secret(39_072)
    == "Makes a triangle with Finn Z (no. 4,873) and Finn Z (no. 19,537)."
}
