import ./pairing
import ./shouts { Shout }

fn card_of(player: PlayerId, shout: Shout) -> Picked {
  pair = pairing.partners_of(player, shout)
  Picked {
    player,
    first: pair.first,
    second: pair.second,
    rule: shout.rule(),
    dependents: 0,
    direct_dependents: 0,
    prospect: :eligible,
  }
}

fn shout_after(last: Shout, rule: Rule) -> Shout {
  shouts.next_after(last, rule).in_form(last.form() + 1)
}

fn triangle_secret(player: PlayerId) -> Text {
  secret_of(card_of(player, shout_after(shouts.silence, :triangle)))
}

test "a partner who shares the player's name is told apart by their number" {
  expect name_of(19_536) == "Finn Z"
  expect triangle_secret(19_536) == "Makes a triangle with Finn Z (no. 4,873) and Noor Z."
}

test "two partners who share a name are told apart by their numbers" {
  expect triangle_secret(39_072)
    == "Makes a triangle with Finn Z (no. 4,873) and Finn Z (no. 19,537)."
}

// If the partners are told apart, the secret reads differently when they change places.
test "no card in the crowd seems to name its own player, or the same partner twice" {
  set_time_limit(5m)
  rule = each(Rule.all)
  first_shout = shout_after(shouts.silence, rule)
  shout = each(first_shout, shout_after(first_shout, rule))
  for player in 0..roster.player_count {
    card = card_of(u32(player), shout)
    (secret, own_name) = (secret_of(card), name_of(card.player))
    expect secret.contains(name_of(card.first)) and secret.contains(name_of(card.second))
    expect not [".", ",", " and"].any(ending => secret.contains(" {own_name}{ending}"))
    expect secret != secret_of(Picked { ..card, first: card.second, second: card.first })
  }
}
