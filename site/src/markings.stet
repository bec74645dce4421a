// The chalk lines as they're seen. They're drawn over the players, who gather along them, and a
// dark edge parts them from the palest trails.
import gpu
import graphics { RenderPass }
import shading { Quad, Vec2, fract, saturate, smoothstep }
import ./lens { Lens }
import ./lines { Line }
import ./shapes

// A line in pixels.
data Marking { from: Vec2, to: Vec2, is_dashed: Bool }

fn Marking.of(line: Line, lens: Lens, is_dashed: Bool) -> Marking {
  Marking { from: lens.to_picture(line.span.from), to: lens.to_picture(line.span.to), is_dashed }
}

// `preview` is the line that a drag would draw, which is dashed.
pub fn draw(edit pass: RenderPass, lines: [Line], preview: Line?, lens: Lens) {
  var shown = lines.map(line => Marking.of(line, lens, false))
  if preview is some(line) { shown.push(Marking.of(line, lens, true)) }
  if shown.is_empty() { return }

  radius = max(lens.mark_pixels() * 2.2, lens.pixels_per_meter() * 0.06)
  edge = radius + lens.mark_pixels() * 3.5
  pass.draw_quads(
    gpu.Buffer.of(shown),
    :alpha,
    marking => Quad.stroke(marking.from, marking.to, edge),
    (pixel, marking) => {
      at = pixel.position_2d()
      if marking.is_dashed and fract((at - marking.from).length() / (edge * 5)) > 0.6 {
        return none
      }

      out = shapes.distance_to_segment(at, marking.from, marking.to)
      shading.gray(saturate(radius + 0.5 - out) * 0.9).with_alpha(smoothstep(edge, edge - 1.5, out))
    },
  )
}
