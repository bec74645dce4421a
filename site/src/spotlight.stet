// The player who's been picked out, and everyone who depends on them: those who have them as a
// partner, those who have one of those as a partner, and so on.
import gpu
import shading { Vec2 }
import ./bids { no_bid }
import ./bodies { Body }
import ./minds { Mind }
import ./roster { PlayerId, player_count }

// How many links of partners lead from a player to the picked one. No real chain is as long as
// `unlinked`.
pub const unlinked = 100

pub type Links = u32 where it <= unlinked

// A player or nobody, as the only item of a buffer. It stays on the GPU, so the page needn't wait.
pub type Someone = gpu.Buffer<PlayerId?> where it.size == 1

pub type Spotlight {
  pub readonly is_on: Bool = false,
  pub readonly links: gpu.Buffer<Links>,
  spare_links: gpu.Buffer<Links>,
  player: Someone,
} where links.size == player_count and spare_links.size == player_count

pub fn Spotlight.new() -> Spotlight {
  links = gpu.Buffer.filled(player_count, Links(unlinked))
  Spotlight { links, spare_links: links, player: gpu.Buffer.filled(1, none) }
}

// Picks the eldest player within `reach` of a place, since the young have few who depend on them.
// If nobody's that near, it looks twice as far, then three times, and so on.
pub fn Spotlight.at(place: Vec2, reach: F32, bodies: gpu.Buffer<Body>) -> Spotlight {
  require bodies.size == player_count

  var best = gpu.Buffer.filled(1, no_bid)
  best.scatter(
    player_count,
    (a, b) => min(a, b),
    k => {
      reaches_away = ((bodies.items()[k].at - place).length() / reach).to_int_clamped(0, 30_000)
      (0, bids.of(u32(reaches_away), u32(k)))
    },
  )

  var light = Spotlight()
  light.is_on = true
  light.player.each((_, edit player) => { player = bids.turn_of(best.items()[0]) })
  light
}

// The player whom a press at this place is on, if it's on the picked one.
pub fn Spotlight.grip_within(self, meters: F32, place: Vec2, bodies: gpu.Buffer<Body>) -> Someone {
  require bodies.size == player_count

  gpu.Buffer.filled_by(1, _ => {
    player = try @picked()
    if (bodies.items()[player].at - place).length() < meters { some(player) } else { none }
  })
}

// Picks the player in `grip`, or if there's none, as `at` does. If it's the same player as before,
// the light stays on their dependents.
pub fn Spotlight.take_hold(
  edit self,
  grip: Someone,
  place: Vec2,
  reach: F32,
  bodies: gpu.Buffer<Body>,
) {
  require bodies.size == player_count

  var moved = Spotlight.at(place, reach, bodies)
  moved.player.each((_, edit player) => {
    if grip.items()[0] is some(pressed) { player = pressed }
  })

  moved.links.each((k, edit links) => {
    if @picked() == moved.player.items()[0] { links = @links.items()[k] }
  })

  self = moved
}

// Only code on the GPU can ask this.
pub fn Spotlight.picked(self) -> PlayerId? { @player.items()[0] }

// The light passes along one more link. It's worked out afresh each time, so it also leaves those
// who've changed partners.
pub fn Spotlight.spread(edit self, minds: gpu.Buffer<Mind>) {
  require minds.size == player_count

  if not @is_on { return }
  @spare_links.each((k, edit links) => {
    pair = minds.items()[k].partners
    nearest = min(@links.items()[pair.first], @links.items()[pair.second])
    links = if @player.items()[0] == some(PlayerId(k)) { 0 } else { min(nearest + 1, unlinked) }
  })

  swap(edit @links, edit @spare_links)
}
