// Finds a player who's in view, for a key to act on.
import gpu
import shading { Vec2, abs, vec2 }
import ./bids { no_bid }
import ./bodies { Body }
import ./lens { Lens }
import ./roster { PlayerId, player_count }

type BestBid = gpu.Buffer<u32> where it.size == 1

// The edges have buttons over them, and a player there may soon run out of sight. So anyone who's
// within this much of the way out from the middle is as good as any other, and better than the
// rest.
const middle_percent = 50

// The answer is the only item of the buffer. Of those who are equally good, it's where the first
// from `start` on the roster is standing, so with nobody in view it's where `start` is.
pub fn find(lens: Lens, start: PlayerId, bodies: gpu.Buffer<Body>) -> gpu.Buffer<Vec2> {
  require bodies.size == player_count

  var best: BestBid = gpu.Buffer.filled(1, no_bid)
  best.scatter(
    player_count,
    (a, b) => min(a, b),
    k => {
      out = (lens.to_picture(bodies.items()[k].at) / lens.size * 2 - vec2(1, 1)).map(abs)
      percent = (max(out.x, out.y) * 100).to_int_clamped(middle_percent, 100)
      (0, bids.of(u32(percent), (u32(k) + player_count - start) % player_count))
    },
  )

  gpu.Buffer.filled_by(1, _ => {
    turn = bids.turn_of(best.items()[0]) else 0  // Everyone bids, so there's always a winner.
    bodies.items()[(start + turn) % player_count].at
  })
}
