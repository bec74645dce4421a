// All of the players, who live on the GPU.
import gpu
import shading { Vec2 }
import ./aims { Sight }
import ./bodies { Body }
import ./calls { Calls }
import ./chase { Chase }
import ./courts { Courts }
import ./hearing { Voices }
import ./lines { Court }
import ./minds { Mind }
import ./partners { Partners }
import ./roster { PlayerId, player_count }
import ./rows
import ./seating
import ./shouts { Shout }
import ./spotlight { Spotlight }
import ./strolling

// Each step works out the new bodies from the old, so two buffers take turns.
pub type Crowd {
  pub readonly minds: gpu.Buffer<Mind>,
  pub readonly bodies: gpu.Buffer<Body>,
  spare_bodies: gpu.Buffer<Body>,
  pub readonly chase: gpu.Buffer<Chase>,
  voices: Voices,
  heard: gpu.Buffer<Shout>,
}
  where minds.size == player_count
    and bodies.size == player_count
    and spare_bodies.size == player_count
    and heard.size == player_count
    and chase.size == 1
  // Only listening changes a mind.
  claim every method except [listen] { identical(@minds, old @minds) }
  // Only the game of tag or a gift moves a ribbon.
  claim every method except [tag, give_ribbon] { identical(@chase, old @chase) }

// The mind in each place is that player's own, so the two that it names are other players. A type's
// claim can't read a Buffer, so World claims this of its start and of each change.
pub spec fn Crowd.has_own_minds(self) -> Bool {
  every k, mind in @minds.items() {
    pair = mind.partners
    pair.player == k and pair.first != k and pair.second != k and pair.first != pair.second
  }
}

pub fn Crowd.new() -> Crowd {
  minds = gpu.Buffer.filled_by(player_count, k => Mind(PlayerId(k)))
  bodies =
    gpu.Buffer.filled_by(player_count, k => Body { at: strolling.place_in_cloud(PlayerId(k), 0) })
  Crowd {
    minds,
    bodies,
    spare_bodies: bodies,
    chase: gpu.Buffer.of([Chase()]),
    voices: Voices(),
    heard: gpu.Buffer.filled(player_count, shouts.silence),
  }
}

// Everyone hears what their neighbors knew before this step, so nobody's turn comes first. Who's in
// earshot is a matter of floats, so it's worked out apart from the proved change of mind.
pub fn Crowd.listen(edit self, calls: Calls, courts: Courts, step: u32, ms: u8) {
  claim every k, mind in @minds.items() {
    (known, heard) = ((old @minds).items()[k].shout, @heard.items()[k])
    mind.shout == if heard.number() > known.number() { heard } else { known }
  }

  @voices.gather(@minds, @bodies, courts)
  @heard.each((k, edit shout) => {
    (at, court) = (@bodies.items()[k].at, courts.of_players.items()[k])
    (called, told) = (calls.heard_at(at, court), @voices.heard_by(PlayerId(k), at, court, step))
    shout = if told.is_newer_than(called) { told } else { called }
  })

  @minds.edit_items((edit everyone) => minds.hear_all(edit everyone, @heard.items(), ms))
}

pub fn Crowd.tag(edit self, courts: Courts, step: u32, ms: u8) {
  chase.play(edit @chase, @minds, @bodies, courts.of_players, step, ms)
}

pub fn Crowd.give_ribbon(edit self, light: Spotlight, courts: Courts) {
  chase.give(edit @chase, light, @bodies, courts.of_players)
}

// If there's a `hand`, the picked player goes to it and ignores their rule.
pub fn Crowd.run(
  edit self,
  time: F32,
  seconds: F32,
  courts: Courts,
  light: Spotlight,
  hand: Vec2?,
) {
  @spare_bodies.each((k, edit body) => {
    mind = @minds.items()[k]
    sight = sight_of(mind.partners, @bodies.items(), courts.of_players.items(), @chase.items()[0])
    aim = if hand is some(goal) and light.picked() == some(PlayerId(k)) {
      aims.led_to(goal)
    } else {
      aims.aim_of(mind, sight, time)
    }

    body = @bodies.items()[k].run(aim, seconds, courts.walls_of(courts.of_players.items()[k]))
  })

  swap(edit @bodies, edit @spare_bodies)
}

fn sight_of(pair: Partners, bodies: [Body], courts: [Court], state: Chase) -> Sight {
  require bodies.size == player_count and courts.size == player_count

  house = seating.house_of(roster.class_of(pair.player))
  watched = if rows.is_in_front(pair.player) {
    state.quarry(house, courts[pair.player], courts)
  } else {
    house
  }

  Sight {
    first: bodies[pair.first].at,
    second: bodies[pair.second].at,
    ribbon: bodies[state.ribbons.holders[watched]].at,
    held_seconds: state.ribbons.held_by(pair.player).map(ribbon => state.held_seconds(ribbon)),
  }
}
