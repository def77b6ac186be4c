// Lines of light that are drawn over the board, to point things out.
import gpu
import graphics { RenderPass }
import shading { Quad, Rgb, Rgba, Vec2, fract, transparent, vec2 }
import ./column { Line }
import ./layout { Layout }
import ./plan { SwitchId }
import ./stage { Stage, distance_to_box, distance_to_segment, on_track }

const pieces_in_a_switch = 6
const dash_length: F32 = 6

// A line or dashes run between two points. A box has them as its corners. An outline goes round
// that box, and keeps `margin` away from it.
pub type Shape = line | dashes | box | outline

// Its `width` is measured on the screen, and stays the same at any zoom.
pub data Mark {
  from: Vec2,
  to: Vec2,
  width: F32,
  color: Rgb,
  shape: Shape = :line,
  margin: F32 = 0,
}

// `shades` go under the board, and `marks` over it.
pub data Overlay { marks: List<Mark>, shades: List<Mark> = [], dims_board: Bool = false }

pub fn ring(center: Vec2, radius: F32, color: Rgb) -> Mark {
  Mark { from: center, to: center, width: 1.6, color, shape: :outline, margin: radius }
}

pub fn around_jack(layout: Layout, post: u32, line: Line, color: Rgb) -> Mark {
  (center, reach) = (layout.point(post, line), layout.jack_reach())
  end = vec2(reach.x - reach.y, 0)
  gap = min(layout.row_height() * 0.6, 4)
  Mark { ..ring(center, reach.y + gap, color), from: center - end, to: center + end }
}

pub fn around_switch(layout: Layout, switch: SwitchId, color: Rgb) -> Mark {
  (center, reach) = (layout.center_of(switch), layout.switch_reach())
  corner = layout.switch_corner()
  gap = min(layout.row_height() * 0.5, 3)
  Mark {
    ..ring(center, corner + gap, color),
    from: center - reach + corner,
    to: center + reach - corner,
  }
}

// Follows a route, which has a line for each gap from the first post on.
pub fn along_route(
  layout: Layout,
  route: [Line],
  width: F32,
  color: Rgb,
  first_post: u32 = 0,
) -> List<Mark> {
  var marks = List<Mark>(), reached = layout.wire(first_post, route[0]).0
  for gap, line in route {
    (from, to) = layout.wire(first_post + u32(gap), line)
    for piece in 0..pieces_in_a_switch {
      marks.push(Mark {
        from: on_track(reached, from, F32(piece) / pieces_in_a_switch),
        to: on_track(reached, from, F32(piece + 1) / pieces_in_a_switch),
        width,
        color,
      })
    }

    marks.push(Mark { from, to, width, color })
    reached = to
  }

  marks
}

pub fn draw(edit pass: RenderPass, marks: [Mark], stage: Stage) {
  if marks.is_empty() { return }

  // Blending by the brighter color keeps the joints of a line from showing.
  pass.draw_quads(
    gpu.Buffer.of(marks),
    :max,
    mark => mark.quad(stage),
    (pixel, mark) => mark.color_at(pixel.position_2d(), stage),
  )
}

fn Mark.quad(self, stage: Stage) -> Quad {
  padding = @margin + @width / stage.zoom + stage.pixel
  if @shape is :line | :dashes { return Quad.stroke(@from, @to, padding) }
  Quad.rectangle(@from.mix(@to, 0.5), @to - @from + padding * 2, 0)
}

fn Mark.color_at(self, at: Vec2, stage: Stage) -> Rgba {
  distance = if @shape is :box {
    distance_to_box(at, @from, @to) - stage.pixel / 2
  } else if @shape is :outline {
    (distance_to_box(at, @from, @to) - @margin).abs()
  } else {
    distance_to_segment(at, @from, @to)
  }

  dashes_along = (at - @from).length() * stage.zoom / dash_length
  if @shape is :dashes and fract(dashes_along / 2) > 0.5 { return transparent }
  (@color * stage.coverage(distance - @width / 2 / stage.zoom)).opaque()
}
