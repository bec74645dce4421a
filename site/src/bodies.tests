fn after_ten_seconds(aim: Aim) -> Body {
  var body = Body { at: Vec2.zero() }
  for _ in 0..600 { body = body.run(aim, 1.0 / 60.0, []) }
  body
}

test "a player runs to their goal, and stops there" {
  body = after_ten_seconds(Aim { goal: shading.vec2(90, -40) })
  expect (body.at - shading.vec2(90, -40)).length() < 0.01 and body.velocity.length() < 0.01
}

test "the fence stops even a clumsy player" {
  body = after_ten_seconds(Aim { goal: shading.vec2(900, 900), agility: 0.3 })
  expect body.at.x <= 165 and body.at.y <= 105
}
