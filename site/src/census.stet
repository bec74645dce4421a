// Counts the crowd on the GPU, so that only a few numbers have to be read back.
import gpu
import shading { Vec2 }
import ./chase { Prospect }
import ./roster { PlayerId, player_count }
import ./shouts { Rule, rule_count }
import ./spotlight { unlinked }
import ./world { World }

// `dependents` includes the `direct_dependents`, who have this player as a partner.
pub data Picked {
  player: PlayerId,
  first: PlayerId,
  second: PlayerId,
  rule: Rule,
  dependents: u32,
  direct_dependents: u32,
  prospect: Prospect,
}

// `busy_spot` is where some player or other is, so a shout from there will be heard.
pub data Census { followers: [u32; rule_count], handovers: u32, picked: Picked?, busy_spot: Vec2 }

pub fn Census.following(self, rule: Rule) -> Int { @followers[Int(rule)] }

// The answer is the only item of the buffer.
pub fn of(world: World) -> gpu.Buffer<Census> {
  counts = count(world)
  gpu.Buffer.filled_by(1, _ => {
    var followers = [u32(0); rule_count]
    for rule in 0..rule_count { followers[rule] = counts.by_rule.items()[rule] }
    Census {
      followers,
      handovers: world.crowd.chase.items()[0].handovers,
      picked: describe_picked(world, counts),
      busy_spot: world.somewhere_in_crowd(),
    }
  })
}

// `by_links` counts those who are one link from the picked player, and then those who are further.
data Counts { by_rule: gpu.Buffer<u32>, by_links: gpu.Buffer<u32> }
  where by_rule.size == rule_count and by_links.size == 2

fn count(world: World) -> Counts {
  minds = world.crowd.minds
  light = world.spotlight
  var by_rule = gpu.Buffer.filled(rule_count, u32(0)), by_links = gpu.Buffer.filled(2, u32(0))
  by_rule.scatter(player_count, (a, b) => a +% b, k => (Int(minds.items()[k].shout.rule()), u32(1)))
  by_links.scatter(
    player_count,
    (a, b) => a +% b,
    k => {
      links = light.links.items()[k]
      if links == 0 or links == unlinked { return none }
      (if links == 1 { 0 } else { 1 }, u32(1))
    },
  )

  Counts { by_rule, by_links }
}

fn describe_picked(world: World, counts: Counts) -> Picked? {
  player = try world.spotlight.picked()
  (mind, direct) = (world.crowd.minds.items()[player], counts.by_links.items()[0])
  Picked {
    player,
    first: mind.partners.first,
    second: mind.partners.second,
    rule: mind.shout.rule(),
    dependents: direct +% counts.by_links.items()[1],
    direct_dependents: direct,
    prospect: world.crowd.chase.items()[0].prospect_of(player, world.courts.of_players.items()),
  }
}
