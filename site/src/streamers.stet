// The ribbons as they're seen, streaming out behind their holders.
import gpu
import graphics { RenderPass }
import shading { Quad, Rgb, Vec2, abs, saturate, sin, smoothstep, srgb }
import ./courts { Courts }
import ./crowd { Crowd }
import ./lens { Lens }
import ./lines { Court }
import ./ribbons { ribbon_count }
import ./shapes
import ./walls

const joint_count = 32
const joint_meters: F32 = 0.7

const silk = srgb(0xff2d3d)
const sheen = srgb(0xffd9a0)

// The first joint is in the holder's hand. `unfurled` runs up to 1.0 as the holder gathers speed.
data Streamer { joints: [Vec2; joint_count], held_seconds: F32, unfurled: F32, court: Court }

// A piece of ribbon, in pixels. `twist` is 0.0 where it's seen edge on, and 1.0 where it's flat.
data Strip { from: Vec2, to: Vec2, radius: F32, twist: F32 }

pub type Streamers { all: gpu.Buffer<Streamer> } where all.size == ribbon_count

pub fn Streamers.new() -> Streamers {
  furled = Streamer { joints: [Vec2.zero(); joint_count], held_seconds: 0, unfurled: 0, court: 0 }
  Streamers { all: gpu.Buffer.filled(ribbon_count, furled) }
}

// Each joint is dragged along by the one before it.
pub fn Streamers.follow(edit self, players: Crowd, courts: Courts, seconds: F32) {
  @all.each((ribbon, edit streamer) => {
    state = players.chase.items()[0]
    streamer.held_seconds = state.held_seconds(ribbon)
    streamer.court = courts.of_players.items()[state.ribbons.holders[ribbon]]
    holder = players.bodies.items()[state.ribbons.holders[ribbon]]
    streamer.unfurled =
      shading.mix(streamer.unfurled, saturate(holder.velocity.length() / 20), min(seconds * 2, 1))
    streamer.joints[0] = holder.at
    spacing = joint_meters * (0.4 + streamer.unfurled * 0.6)
    for k in 1..joint_count {
      slack = streamer.joints[k] - streamer.joints[k - 1]
      streamer.joints[k] = streamer.joints[k - 1] + slack.normalize_or_zero() * spacing
    }
  })
}

// The ribbon ripples from side to side, and more so toward its loose end. It never trails over a
// line.
fn Streamer.rippled(self, joint: Int, time: F32, courts: Courts) -> Vec2 {
  require 0 <= joint < joint_count

  sideways = (@joints[joint] - @joints[max(joint - 1, 0)]).perpendicular()
  at = @joints[joint] + sideways * (sin(F32(joint) * 0.42 - time * 7) * F32(joint) * 0.12)
  walls.nearest_within(courts.walls_of(@court), at) else @joints[0]
}

pub fn Streamers.draw(self, edit pass: RenderPass, courts: Courts, lens: Lens, time: F32) {
  strips = gpu.Buffer.filled_by(ribbon_count * (joint_count - 1), k => {
    (streamer, joint) = (@all.items()[k % ribbon_count], joint_count - 1 - k / ribbon_count)
    twist = abs(sin(F32(joint) * 0.26 - time * 3))
    Strip {
      from: lens.to_picture(streamer.rippled(joint - 1, time, courts)),
      to: lens.to_picture(streamer.rippled(joint, time, courts)),
      radius: (lens.mark_pixels() * 2.7 + lens.pixels_per_meter() * 0.05) * (0.15 + twist * 0.85)
        * (0.55 + streamer.unfurled * 0.55),
      twist,
    }
  })

  pass.draw_quads(
    strips,
    :alpha,
    strip => Quad.stroke(strip.from, strip.to, strip.radius + 1),
    (pixel, strip) => {
      inside = strip.radius - shapes.distance_to_segment(pixel.position_2d(), strip.from, strip.to)
      silk.mix(sheen, (1 - strip.twist).powi(2)).with_alpha(saturate(inside + 0.5))
    },
  )
  @draw_halos(edit pass, lens)
}

// A glow marks each holder, and a ring bursts from them as they get the ribbon.
fn Streamers.draw_halos(self, edit pass: RenderPass, lens: Lens) {
  pass.draw_quads(
    @all,
    :add,
    streamer => Quad.square(lens.to_picture(streamer.joints[0]), lens.mark_pixels() * 30),
    (pixel, streamer) => {
      out = (pixel.uv * 2 - shading.vec2(1, 1)).length()
      burst = saturate(streamer.held_seconds * 1.6)
      ring = smoothstep(0.08, 0, abs(out - burst * 0.9)) * (1 - burst)
      sheen.with_alpha(ring + smoothstep(0.3, 0, out).powi(3) * 0.8)
    },
  )
}
