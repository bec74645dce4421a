// Counts the crowd on the GPU, so that only a few numbers have to be read back.
import gpu
import shading { Vec2 }
import ./partners { Partners }
import ./roster { player_count }
import ./shouts { Rule }
import ./spotlight { unlinked }
import ./world { World }

const rule_count = 5

// `dependents` includes the `direct_dependents`, who have this player as a partner.
pub data Chosen { partners: Partners, rule: Rule, dependents: u32, direct_dependents: u32 }

// `busy_spot` is where some player or other is, so a shout from there will be heard.
pub data Census { followers: [u32; rule_count], handovers: u32, chosen: Chosen?, busy_spot: Vec2 }

pub fn Census.following(self, rule: Rule) -> Int { @followers[Int(rule)] }

// The answer is the only item of the buffer.
pub fn of(playground: World) -> gpu.Buffer<Census> {
  (players, light) = (playground.crowd, playground.spotlight)
  var by_rule = gpu.Buffer.filled(rule_count, u32(0))
  by_rule.scatter(
    player_count,
    (a, b) => a +% b,
    k => (Int(players.minds.items()[k].shout.rule()), u32(1)),
  )

  // These are the counts of those who are one link away, and of those who are further.
  var by_links = gpu.Buffer.filled(2, u32(0))
  by_links.scatter(
    player_count,
    (a, b) => a +% b,
    k => {
      links = light.links.items()[k]
      if links == 0 or links == unlinked { return none }
      (if links == 1 { 0 } else { 1 }, u32(1))
    },
  )

  gpu.Buffer.filled_by(1, _ => {
    var followers = [u32(0); rule_count]
    for rule in 0..rule_count { followers[rule] = by_rule.items()[rule] }
    chosen = light.chosen().map(player => {
      (mind, direct) = (players.minds.items()[player], by_links.items()[0])
      Chosen {
        partners: mind.partners,
        rule: mind.shout.rule(),
        dependents: direct +% by_links.items()[1],
        direct_dependents: direct,
      }
    })

    Census {
      followers,
      handovers: players.chase.items()[0].handovers,
      chosen,
      busy_spot: playground.somewhere_in_crowd(),
    }
  })
}
