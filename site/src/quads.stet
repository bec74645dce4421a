// Draws a quad for each player, as one long list of triangles. `draw_quads` would make each player
// an instance, and so many tiny instances are slow, most of all on a GPU that's run in software.
import graphics { Blend, RenderPass }
import shading { Quad, Rgba, Vec2, vec2 }
import ./figures { Figure, Figures }

const corners_each = 6

// `color` is given a pixel's place in its quad, from (-1, -1) to (1, 1).
pub fn draw(
  edit pass: RenderPass,
  figures: Figures,
  blend: Blend,
  place: pure fn(Figure) -> Quad,
  color: pure fn(Vec2, Figure) -> Rgba,
) {
  camera = pass.camera
  pass.draw(
    :triangles,
    figures.size * corners_each,
    1,
    blend,
    (vertex, _) => {
      figure = try figures.items().get(vertex / corners_each)
      (quad, corner) = (place(figure), corner_of(vertex % corners_each))
      at = quad.center + quad.across * corner.x + quad.down * corner.y
      (camera.project(at), (corner, figure))
    },
    (_, seen, _) => color(seen.0, seen.1),
  )
}

fn corner_of(number: Int) -> Vec2 {
  match number {
    0 => vec2(-1, -1)
    1 | 4 => vec2(1, -1)
    2 | 3 => vec2(-1, 1)
    else => vec2(1, 1)
  }
}
