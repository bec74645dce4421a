// Other files' tests build their shouts with these too.
pub fn next_after(last: Shout, rule: Rule) -> Shout {
  last.next(rule) else panic("the numbers ran out")
}

pub fn numbered(number: u32, rule: Rule) -> Shout {
  next_after(Shout { code: (number - 1) * 64 }, rule)
}

test "each shout carries its rule, and is newer than the one before" (rules: List<Rule>) {
  var latest = silence
  for rule in rules {
    next = next_after(latest, rule)
    expect next.rule() == rule
    expect next.is_newer_than(latest) and not latest.is_newer_than(next)
    latest = next
  }
}

test "a newer shout has a greater code, even with the same rule and form, up to the last of all" {
  number = u32(each(1, 10_000_000, 59_999_999))
  (rule, form) = (each(Rule.all), u32(each(0..6)))
  older = numbered(number, rule)
  newer = next_after(older, each(Rule.all))
  for new_form in 0..6 {
    expect newer.in_form(u32(new_form)).is_newer_than(older.in_form(form))
    expect newer.in_form(u32(new_form)).code > older.in_form(form).code
  }
}

expect silence.rule() == :wander
expect Shout { code: u32.max_value() }.next(:hide) is none
