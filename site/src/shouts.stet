// The rules that the teacher can shout, and which of two shouts is the newer.

pub type Rule = wander | hide | midway | triangle | chase

pub const rule_count = 5
pub const most_forms = 6

// Which of its rule's shapes a shout asks for.
pub type Form = u32 where it < most_forms

pub table form_count(rule: Rule) -> u32 {
  :hide               => 2
  :triangle or :chase => 6
  :midway or :wander  => 1
}

const codes_per_form = 8
const codes_per_number = 64
const last_number = 60_000_000

// Shouts are numbered in the order that they're made. The number, the form and the rule share one
// word, with the number on top, so that the GPU finds the newest of many shouts as their maximum.
pub data Shout { code: u32 }

// What everyone is doing before the teacher has said anything.
pub const silence = Shout { code: 0 }

pub fn Shout.number(self) -> u32 { @code / codes_per_number }

pub fn Shout.rule(self) -> Rule {
  match @code % codes_per_form {
    1 => :hide
    2 => :midway
    3 => :triangle
    4 => :chase
    else => :wander
  }
}

pub fn Shout.form(self) -> Form {
  @code % codes_per_number / codes_per_form % form_count(@rule())
}

pub fn Shout.in_form(self, form: Form) -> Shout {
  claim result.number() == @number() and result.rule() == @rule()
  claim if form < form_count(@rule()) { result.form() == form }

  Shout { code: @number() * codes_per_number + form * codes_per_form + @code % codes_per_form }
}

pub fn Shout.is_newer_than(self, other: Shout) -> Bool {
  claim result == (@number() > other.number())

  @code / codes_per_number > other.code / codes_per_number
}

// The shout that follows this one. It's none only when the numbers have run out, which takes over
// two months at ten shouts a second.
pub fn Shout.next(self, rule: Rule) -> Shout? {
  claim (result is none) == (@number() >= last_number)
  claim if result is some(next) { next.rule() == rule and next.number() == @number() + 1 }

  if @number() >= last_number { return none }
  Shout { code: (@number() + 1) * codes_per_number + u32(Int(rule)) }
}

pub proof fn the_greatest_code_is_the_newest(a: Shout, b: Shout) {
  claim Shout { code: max(a.code, b.code) }.number() == max(a.number(), b.number())
}
