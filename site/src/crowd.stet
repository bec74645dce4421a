// All of the players, who live on the GPU.
import gpu
import ./aims { Sight }
import ./bodies { Body }
import ./hearing { Call, Voices }
import ./minds { Mind }
import ./roster { PlayerId, player_count }
import ./strolling

// Each step works out the new bodies from the old, so two buffers take turns.
pub type Crowd {
  pub readonly minds: gpu.Buffer<Mind>,
  pub readonly bodies: gpu.Buffer<Body>,
  spare_bodies: gpu.Buffer<Body>,
  voices: Voices,
}
  where minds.size == player_count
    and bodies.size == player_count
    and spare_bodies.size == player_count

pub fn Crowd.new() -> Crowd {
  minds = gpu.Buffer.filled_by(player_count, k => Mind(PlayerId(k)))
  bodies =
    gpu.Buffer.filled_by(player_count, k => Body { at: strolling.place_in_cloud(PlayerId(k), 0) })
  Crowd { minds, bodies, spare_bodies: bodies, voices: Voices() }
}

// Everyone hears what their neighbors knew before this step, so nobody's turn comes first.
pub fn Crowd.listen(edit self, call: Call, step: u32, ms: u8) {
  @voices.gather(@minds, @bodies)
  @minds.each((k, edit mind) => {
    at = @bodies.items()[k].at
    mind.wait(ms)
    mind.hear(if call.reaches(at) { call.shout } else { @voices.heard_by(PlayerId(k), at, step) })
  })
}

pub fn Crowd.run(edit self, time: F32, seconds: F32) {
  @spare_bodies.each((k, edit body) => {
    (mind, everyone) = (@minds.items()[k], @bodies.items())
    sight = Sight {
      first: everyone[mind.partners.first].at,
      second: everyone[mind.partners.second].at,
    }

    body = everyone[k].run(aims.aim_of(mind, sight, time), seconds)
  })

  swap(edit @bodies, edit @spare_bodies)
}
