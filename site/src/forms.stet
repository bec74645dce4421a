// Chooses each shout's form. That depends on what the crowd is making, so it's done on the GPU.
import gpu
import ./minds { Mind }
import ./roster { player_count }
import ./shouts { Form, Rule, Shout, form_count, most_forms, rule_count }

// The form that each rule was last shouted in, whether or not anyone heard.
pub type Forms { latest: gpu.Buffer<Form> } where latest.size == rule_count

pub fn Forms.new() -> Forms { Forms { latest: gpu.Buffer.filled(rule_count, Form(0)) } }

// The teacher's latest shout, as the players hear it. Only code on the GPU can ask this.
pub fn Forms.applied_to(self, shout: Shout) -> Shout {
  shout.in_form(@latest.items()[Int(shout.rule())])
}

// Chooses the form for a new shout of this rule.
pub fn Forms.move_on(edit self, rule: Rule, minds: gpu.Buffer<Mind>) {
  var makers = gpu.Buffer.filled(most_forms, u32(0))
  makers.scatter(
    minds.size,
    (a, b) => a +% b,
    k => {
      shout = minds.items()[k].shout
      if shout.rule() != rule { return none }
      (Int(shout.form()), u32(1))
    },
  )

  @latest.each((k, edit form) => {
    if k == Int(rule) { form = next(rule, form, makers.items()) }
  })
}

// A shout moves on from the form that over half of the crowd is making, or failing that from the
// `last` that was shouted. `makers` counts those who make each of the rule's forms.
fn next(rule: Rule, last: Form, makers: [u32]) -> Form {
  require makers.size == most_forms
  claim result < form_count(rule)
  claim if makers.all(count => count <= 50_000) { result == (last + 1) % form_count(rule) }
  claim if rule is :hide | :triangle | :chase and makers.sum(count => Int(count)) <= 100_000 {
    makers[result] <= 50_000
  }

  for form in 0..most_forms {
    if makers[form] > player_count / 2 { return u32(form + 1) % form_count(rule) }
  }

  (last + 1) % form_count(rule)
}
