// Counts the crowd on the GPU, so that only a few numbers have to be read back.
import gpu
import ./crowd { Crowd }
import ./shouts { Rule }

const rule_count = 5

pub data Census { followers: [u32; rule_count] }

pub fn Census.following(self, rule: Rule) -> Int { @followers[Int(rule)] }

// The answer is the only item of the buffer.
pub fn of(players: Crowd) -> gpu.Buffer<Census> {
  var counts = gpu.Buffer.filled(rule_count, u32(0))
  counts.scatter(
    players.minds.size,
    (a, b) => a +% b,
    k => { (Int(players.minds.items()[k].shout.rule()), u32(1)) },
  )

  gpu.Buffer.filled_by(1, _ => {
    var followers = [u32(0); rule_count]
    for rule in 0..rule_count { followers[rule] = counts.items()[rule] }
    Census { followers }
  })
}
