// Lines of light that are drawn over the board, to point things out.
import gpu
import graphics { RenderPass }
import shading { Quad, Rgb, Rgba, Vec2, vec2 }
import ./column { Line }
import ./layout { Layout }
import ./stage { Stage, distance_to_segment, night, on_track }

const pieces_in_a_switch = 6

// A stroke with round ends. If it's `hollow`, it's the outline that's that far from the stroke's
// middle. Its `width` is on the screen, and stays the same at any zoom.
pub data Mark { from: Vec2, to: Vec2, width: F32, color: Rgb, hollow: F32 = 0 }

pub data Overlay { marks: List<Mark>, dims_board: Bool }

pub fn ring(center: Vec2, radius: F32, color: Rgb) -> Mark {
  Mark { from: center, to: center, width: 1.6, color, hollow: radius }
}

pub fn around_jack(layout: Layout, post: u32, line: Line, color: Rgb) -> Mark {
  ring(layout.point(post, line), layout.jack_reach().x + 4, color)
}

pub fn around_switch(layout: Layout, post: u32, line: Line, color: Rgb) -> Mark {
  (center, reach) = (layout.switch_center(post, line), layout.switch_reach())
  end = vec2(0, max(reach.y - reach.x * 0.6, 0))
  Mark { ..ring(center, reach.x * 1.1 + 2.5, color), from: center - end, to: center + end }
}

// Follows a route, which has a line for each gap.
pub fn along_route(layout: Layout, route: [Line], width: F32, color: Rgb) -> List<Mark> {
  var marks = List<Mark>(), reached = layout.point(0, route[0])
  for post, line in route {
    (from, to) = layout.wire(u32(post), line)
    for piece in 0..pieces_in_a_switch {
      marks.push(Mark {
        from: on_track(reached, from, F32(piece) / pieces_in_a_switch),
        to: on_track(reached, from, F32(piece + 1) / pieces_in_a_switch),
        width,
        color,
      })
    }

    marks.push(Mark { from, to, width, color })
    reached = to
  }

  marks
}

pub fn draw(edit pass: RenderPass, overlay: Overlay, stage: Stage) {
  if overlay.dims_board { pass.fill_with_alpha(:alpha, _ => night.with_alpha(0.8)) }
  if overlay.marks.is_empty() { return }

  // Blending by the brighter color keeps the joints of a line from showing.
  pass.draw_quads(
    gpu.Buffer.of(overlay.marks),
    :max,
    mark => Quad.stroke(mark.from, mark.to, mark.hollow + mark.width / stage.zoom + stage.pixel),
    (pixel, mark) => mark.color_at(pixel.position_2d(), stage),
  )
}

fn Mark.color_at(self, at: Vec2, stage: Stage) -> Rgba {
  off_line = (distance_to_segment(at, @from, @to) - @hollow).abs()
  (@color * stage.coverage(off_line - @width / 2 / stage.zoom)).opaque()
}
