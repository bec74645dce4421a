// Chooses each shout's form. That depends on what its court is making, so it's done on the GPU.
import gpu
import ./courts { Courts }
import ./lines { Court }
import ./minds { Mind }
import ./shouts { Form, Rule, Shout, form_count, most_forms, rule_count }

// The form that each rule was last shouted in, whether or not anyone heard.
pub type Forms { latest: gpu.Buffer<Form> } where latest.size == rule_count

pub fn Forms.new() -> Forms { Forms { latest: gpu.Buffer.filled(rule_count, Form(0)) } }

// The teacher's latest shout, as the players hear it. Only code on the GPU can ask this.
pub fn Forms.applied_to(self, shout: Shout) -> Shout {
  shout.in_form(@latest.items()[Int(shout.rule())])
}

// Chooses the form for a new shout of this rule, in this court.
pub fn Forms.move_on(edit self, rule: Rule, court: Court, minds: gpu.Buffer<Mind>, courts: Courts) {
  require minds.size == courts.of_players.size

  var makers = gpu.Buffer.filled(most_forms + 1, u32(0))
  makers.scatter(
    minds.size,
    (a, b) => a +% b,
    k => {
      if courts.of_players.items()[k] != court { return none }
      shout = minds.items()[k].shout
      (if shout.rule() == rule { Int(shout.form()) } else { most_forms }, u32(1))
    },
  )

  @latest.each((k, edit form) => {
    if k == Int(rule) { form = next(rule, form, makers.items()) }
  })
}

// A shout moves on from the form that over half of its court is making, or failing that from the
// `last` that was shouted. `makers` counts those there who make each of the rule's forms, and then
// those who follow other rules.
fn next(rule: Rule, last: Form, makers: [u32]) -> Form {
  require makers.size == most_forms + 1
  spec everyone = makers.sum(count => Int(count))
  claim result < form_count(rule)
  claim if makers[..most_forms].all(count => count * 2 <= everyone) {
    result == (last + 1) % form_count(rule)
  }

  claim if rule is :hide | :triangle | :chase { makers[result] * 2 <= everyone }

  var players = 0
  for count in makers { players += count }
  for form in 0..most_forms {
    if makers[form] > players / 2 { return u32(form + 1) % form_count(rule) }
  }

  (last + 1) % form_count(rule)
}
