test "each shout carries its rule, and is newer than the one before" (rules: List<Rule>) {
  var latest = silence
  for rule in rules {
    next = latest.next(rule) else panic("the numbers ran out")
    expect next.rule() == rule
    expect next.is_newer_than(latest) and not latest.is_newer_than(next)
    latest = next
  }
}

test "a newer shout has a greater code, even with the same rule and form, up to the last of all" {
  number = u32(each(1, 10_000_000, 59_999_999))
  (rule, form) = (each(Rule.all), u32(each(0..6)))
  older = Shout { code: (number - 1) * 64 }.next(rule) else panic("the numbers ran out")
  newer = older.next(each(Rule.all)) else panic("the numbers ran out")
  for new_form in 0..6 {
    expect newer.in_form(u32(new_form)).is_newer_than(older.in_form(form))
    expect newer.in_form(u32(new_form)).code > older.in_form(form).code
  }
}

expect silence.rule() == :wander
expect Shout { code: u32.max_value() }.next(:hide) is none
