test "each shout carries its rule, and is newer than the one before" (rules: List<Rule>) {
  var latest = silence
  for rule in rules {
    next = latest.next(rule) else panic("the numbers ran out")
    expect next.rule() == rule
    expect next.is_newer_than(latest) and not latest.is_newer_than(next)
    latest = next
  }
}

expect silence.rule() == :wander
expect Shout { code: u32.max_value() }.next(:hide) is none
