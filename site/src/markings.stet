// The chalk lines as they're seen. They're drawn over the players, who gather along them, and a
// dark edge parts them from the palest trails.
import gpu
import graphics { RenderPass }
import shading { Quad, saturate, smoothstep }
import ./lens { Lens }
import ./lines { Line }
import ./shapes

pub fn draw(edit pass: RenderPass, lines: [Line], lens: Lens) {
  if lines.is_empty() { return }

  radius = max(lens.mark_pixels() * 2.2, lens.pixels_per_meter() * 0.06)
  edge = radius + lens.mark_pixels() * 3.5
  ends = lines.map(line => (lens.to_picture(line.chalk.from), lens.to_picture(line.chalk.to)))
  pass.draw_quads(
    gpu.Buffer.of(ends),
    :alpha,
    ((from, to)) => Quad.stroke(from, to, edge),
    (pixel, end) => {
      out = shapes.distance_to_line(pixel.position_2d(), end.0, end.1)
      shading.gray(saturate(radius + 0.5 - out) * 0.9).with_alpha(smoothstep(edge, edge - 1.5, out))
    },
  )
}
