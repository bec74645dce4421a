// What one player knows. It's all whole numbers, so that its rules are proved on any GPU.
import gpu
import ./partners { Partners }
import ./pairing
import ./roster { PlayerId }
import ./shouts { Shout }

// A shout stops being news after this many milliseconds.
pub const news_lasts_ms = 10_000

pub type NewsAge = u32 where it <= news_lasts_ms

const longest_rule_ms = 60_000

pub type RuleAge = u32 where it <= longest_rule_ms

// `shout` is the one that the player obeys. Only `hear` can change it. `rule_age_ms` is how long
// they've followed its rule, under this shout or earlier ones.
pub type Mind {
  pub readonly partners: Partners,
  pub readonly shout: Shout,
  pub readonly news_age_ms: NewsAge,
  pub readonly rule_age_ms: RuleAge,
}

pub fn Mind.new(player: PlayerId) -> Mind {
  claim result.partners.player == player and result.shout == shouts.silence

  partners = pairing.partners_of(player, shouts.silence)
  Mind { partners, shout: shouts.silence, news_age_ms: news_lasts_ms, rule_age_ms: 0 }
}

// A newer shout is adopted, with partners chosen to suit it. Any other changes nothing.
pub fn Mind.hear(edit self, heard: Shout) {
  claim @partners.player == old @partners.player
  claim if heard.number() > old @shout.number() { @shout == heard } else { self == old self }
  claim @rule_age_ms == if @shout.rule() == old @shout.rule() { old @rule_age_ms } else { 0 }

  if not heard.is_newer_than(@shout) { return }
  self = Mind {
    partners: pairing.partners_of(@partners.player, heard),
    shout: heard,
    news_age_ms: 0,
    rule_age_ms: if heard.rule() == @shout.rule() { @rule_age_ms } else { 0 },
  }
}

pub fn Mind.wait(edit self, ms: u8) {
  claim @partners == old @partners and @shout == old @shout
  claim @news_age_ms == min(old @news_age_ms + ms, news_lasts_ms)
  claim @rule_age_ms == min(old @rule_age_ms + ms, longest_rule_ms)

  @news_age_ms = min(@news_age_ms + ms, news_lasts_ms)
  @rule_age_ms = min(@rule_age_ms + ms, longest_rule_ms)
}

// A player takes a breath before passing a shout on, which is what sets its speed. Then they'll
// tell anyone who hasn't heard.
pub fn Mind.telling(self) -> Shout? {
  claim result is none or result == some(@shout)
  claim if @news_age_ms >= 500 { result is not none }

  breath_ms = 120 + roster.dice(@partners.player, @shout.code) % 380
  if @news_age_ms >= breath_ms { @shout } else { none }
}

// One step for the whole crowd, in which each player hears the shout that has their number.
pub fn hear_all(edit everyone: [Mind], heard: [Shout], ms: u8) {
  require heard.size == everyone.size
  claim every k, mind in everyone {
    before = (old everyone)[k]
    if heard[k].number() > before.shout.number() {
      mind.shout == heard[k] and mind.partners.player == before.partners.player
    } else {
      mind.shout == before.shout and mind.partners == before.partners
    }
  }

  claim every k, mind in everyone {
    before = (old everyone)[k]
    aged_ms = min(before.rule_age_ms + ms, longest_rule_ms)
    mind.rule_age_ms == if mind.shout.rule() == before.shout.rule() { aged_ms } else { 0 }
  }

  gpu.each_index(everyone.size, k => {
    everyone[k].wait(ms)
    everyone[k].hear(heard[k])
  })
}

// Two shouts can reach a player in either order, and the stale one must never win.
pub proof fn the_order_of_hearing_makes_no_difference(mind: Mind, older: Shout, newer: Shout) {
  require newer.number() > older.number() and newer.number() > mind.shout.number()
  claim after_hearing(after_hearing(mind, older), newer).shout == newer
  claim after_hearing(after_hearing(mind, newer), older).shout == newer
}

fn after_hearing(take mind: Mind, heard: Shout) -> Mind {
  mind.hear(heard)
  mind
}
