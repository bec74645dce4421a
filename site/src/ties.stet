// The ties that show who the picked player watches, and who watches them.
import gpu
import graphics { RenderPass }
import shading { Quad, Vec2, abs, fract, saturate, smoothstep }
import ./colors
import ./figures { Figures }
import ./lens { Lens }
import ./minds { Mind }
import ./roster { PlayerId, player_count }
import ./shapes
import ./spotlight { Links, unlinked }
import ./world { World }

// It runs from a player to a partner, in pixels.
data Tie { from: Vec2, to: Vec2 }

// Each dependent is joined to whichever partner leads to the picked player sooner. There are far
// more of the distant ones, so their ties are fainter.
pub fn draw_dependents(edit pass: RenderPass, world: World, players: Figures) {
  camera = pass.camera
  pass.draw(
    :lines,
    player_count * 2,
    1,
    :add,
    (vertex, _) => {
      (tie, links) = try tie_of(try PlayerId.of(vertex / 2), world, players)
      (camera.project(if vertex % 2 == 0 { tie.from } else { tie.to }), 0.5 / F32(links).powi(2))
    },
    (_, strength, _) => colors.lamplight.with_alpha(strength),
  )
}

fn tie_of(player: PlayerId, world: World, players: Figures) -> (Tie, Links)? {
  pair = world.crowd.minds.items()[player].partners
  links = world.spotlight.links.items()
  if links[player] == 0 or links[player] == unlinked { return none }

  leader = if links[pair.first] <= links[pair.second] { pair.first } else { pair.second }
  (Tie { from: players.items()[player].at, to: players.items()[leader].at }, links[player])
}

// The picked player has a large ring, with a dashed tie to a small ring round each partner.
pub fn draw_partners(edit pass: RenderPass, world: World, players: Figures, lens: Lens) {
  ties = gpu.Buffer.filled_by(2, k => {
    pair = world.crowd.minds.items()[world.spotlight.picked() else 0].partners
    partner = if k == 0 { pair.first } else { pair.second }
    Tie { from: players.items()[pair.player].at, to: players.items()[partner].at }
  })

  ring = lens.ring_pixels()
  pass.draw_quads(
    ties,
    :alpha,
    tie => Quad.stroke(tie.from, tie.to + shading.vec2(0.01, 0), ring * 1.5),
    (pixel, tie) => {
      outside = tie.distance_to(pixel.position_2d(), ring) - lens.mark_pixels()
      shading.gray(saturate(0.5 - outside)).with_alpha(smoothstep(3, 0, outside))
    },
  )
}

fn Tie.distance_to(self, at: Vec2, ring: F32) -> F32 {
  (from_player, from_partner) = ((at - @from).length(), (at - @to).length())
  rings = min(abs(from_player - ring), abs(from_partner - ring * 0.65))
  is_dash = fract(from_player / ring) < 0.55 and from_player > ring and from_partner > ring * 0.65
  if is_dash { min(rings, shapes.distance_to_segment(at, @from, @to) + 0.3) } else { rings }
}
