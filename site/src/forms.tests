// The form for a Triangle, which was last shouted in form 4. Some of the court are making form 1.
fn form_after(makers: u32, others: u32) -> u32 {
  next(:triangle, 4, [0, makers, 0, 0, 0, 0, others])
}

test form_after {
  0, 0           => 5
  1, 0           => 2
  3, 3           => 5
  3, 2           => 2
  50_000, 50_000 => 5
  50_001, 49_999 => 2
}
